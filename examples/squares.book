# Some figures of modern square dancing. The teacher stands at the bottom of each picture.
#
# The beats are typical ones, so change them to suit your class. `hands` lists the hands that are
# given for a turn or a pull by, and not those that are merely held, as in a circle or a promenade.

formation square
  . v v .
  > . . <
  > . . <
  . ^ ^ .

formation ring
  . > < .
  v . . v
  ^ . . ^
  . > < .

formation facing lines
  v v v v
  ^ ^ ^ ^

formation lines facing out
  ^ ^ ^ ^
  v v v v

formation boxes
  > < > <
  > < > <

formation trade by
  < > < >
  < > < >

formation double pass thru
  > > < <
  > > < <

formation completed double pass thru
  < < > >
  < < > >

formation waves
  ^ v ^ v
  ^ v ^ v

formation two-faced lines
  ^ ^ v v
  ^ ^ v v

formation columns
  > > > >
  < < < <

home
  .   F3v L3v .
  L4> .   .   F2<
  F4> .   .   L2<
  .   L1^ F1^ .

# From the square
figure circle left
  beats 16
  hands none
  from square
    .  av bv .   |  .  av bv .
    c> .  .  d<  |  c> .  .  d<
    e> .  .  f<  |  e> .  .  f<
    .  g^ h^ .   |  .  g^ h^ .

figure forward and back
  beats 8
  hands none
  from square
    .  av bv .   |  .  av bv .
    c> .  .  d<  |  c> .  .  d<
    e> .  .  f<  |  e> .  .  f<
    .  g^ h^ .   |  .  g^ h^ .
  from facing lines
    av bv cv dv  |  av bv cv dv
    e^ f^ g^ h^  |  e^ f^ g^ h^

figure heads square thru
  beats 10
  hands right left right left
  from square, heads a b g h
    .  av bv .   |  c> a< b> d<
    c> .  .  d<  |  e> g< h> f<
    e> .  .  f<  |
    .  g^ h^ .   |

figure sides square thru
  beats 10
  hands right left right left
  from square, sides a b g h
    .  av bv .   |  c> a< b> d<
    c> .  .  d<  |  e> g< h> f<
    e> .  .  f<  |
    .  g^ h^ .   |

figure heads lead right
  beats 4
  hands none
  from square, heads a b g h
    .  av bv .   |  c> a< g> d<
    c> .  .  d<  |  e> b< h> f<
    e> .  .  f<  |
    .  g^ h^ .   |

figure sides lead right
  beats 4
  hands none
  from square, sides a b g h
    .  av bv .   |  c> a< g> d<
    c> .  .  d<  |  e> b< h> f<
    e> .  .  f<  |
    .  g^ h^ .   |

figure heads slide thru
  beats 4
  hands none
  from square, heads a b g h, leaders b g, followers a h
    .  av bv .   |  c> g> h< d<
    c> .  .  d<  |  e> a> b< f<
    e> .  .  f<  |
    .  g^ h^ .   |

figure sides slide thru
  beats 4
  hands none
  from square, sides a b g h, leaders b g, followers a h
    .  av bv .   |  c> g> h< d<
    c> .  .  d<  |  e> a> b< f<
    e> .  .  f<  |
    .  g^ h^ .   |

figure heads right and left thru
  beats 6
  hands right left
  from square, heads a b g h, leaders b g, followers a h
    .  av bv .   |  .  hv gv .
    c> .  .  d<  |  c> .  .  d<
    e> .  .  f<  |  e> .  .  f<
    .  g^ h^ .   |  .  b^ a^ .

figure sides right and left thru
  beats 6
  hands right left
  from square, sides a b g h, leaders b g, followers a h
    .  av bv .   |  .  hv gv .
    c> .  .  d<  |  c> .  .  d<
    e> .  .  f<  |  e> .  .  f<
    .  g^ h^ .   |  .  b^ a^ .

figure four followers chain
  beats 8
  hands right left
  from square, leaders b c f g
    .  av bv .   |  .  hv bv .
    c> .  .  d<  |  c> .  .  e<
    e> .  .  f<  |  d> .  .  f<
    .  g^ h^ .   |  .  g^ a^ .

# From facing couples
figure dosado
  beats 6
  hands none
  from facing lines
    av bv cv dv  |  av bv cv dv
    e^ f^ g^ h^  |  e^ f^ g^ h^
  from boxes
    a> b< c> d<  |  a> b< c> d<
    e> f< g> h<  |  e> f< g> h<
  from ring
    .  a> b< .   |  .  a> b< .
    cv .  .  dv  |  cv .  .  dv
    e^ .  .  f^  |  e^ .  .  f^
    .  g> h< .   |  .  g> h< .

figure pass thru
  beats 2
  hands none
  from facing lines
    av bv cv dv  |  e^ f^ g^ h^
    e^ f^ g^ h^  |  av bv cv dv
  from boxes
    a> b< c> d<  |  b< a> d< c>
    e> f< g> h<  |  f< e> h< g>

figure right and left thru
  beats 6
  hands right left
  from facing lines, leaders b d e g
    av bv cv dv  |  fv ev hv gv
    e^ f^ g^ h^  |  b^ a^ d^ c^
  from boxes, leaders a c f h
    a> b< c> d<  |  f> e< h> g<
    e> f< g> h<  |  b> a< d> c<

figure followers chain
  beats 8
  hands right left
  from facing lines, leaders b d e g
    av bv cv dv  |  fv bv hv dv
    e^ f^ g^ h^  |  e^ a^ g^ c^
  from boxes, leaders a c f h
    a> b< c> d<  |  a> e< c> g<
    e> f< g> h<  |  b> f< d> h<

figure slide thru
  beats 4
  hands none
  from facing lines, leaders b d e g
    av bv cv dv  |  e> f< g> h<
    e^ f^ g^ h^  |  a> b< c> d<
  from boxes, leaders a c f h
    a> b< c> d<  |  bv av dv cv
    e> f< g> h<  |  f^ e^ h^ g^

figure square thru
  beats 10
  hands right left right left
  from facing lines
    av bv cv dv  |  a< b> c< d>
    e^ f^ g^ h^  |  e< f> g< h>
  from boxes
    a> b< c> d<  |  a^ b^ c^ d^
    e> f< g> h<  |  ev fv gv hv

figure square thru three
  beats 8
  hands right left right
  from facing lines
    av bv cv dv  |  b^ a^ d^ c^
    e^ f^ g^ h^  |  fv ev hv gv
  from boxes
    a> b< c> d<  |  e< f> g< h>
    e> f< g> h<  |  a< b> c< d>

figure flutterwheel
  beats 8
  hands right
  from facing lines
    av bv cv dv  |  av ev cv gv
    e^ f^ g^ h^  |  b^ f^ d^ h^

figure half sashay
  beats 4
  hands none
  from facing lines
    av bv cv dv  |  bv av dv cv
    e^ f^ g^ h^  |  f^ e^ h^ g^
  from boxes
    a> b< c> d<  |  e> f< g> h<
    e> f< g> h<  |  a> b< c> d<

figure circle to a line
  beats 8
  hands none
  from boxes
    a> b< c> d<  |  f> d<
    e> f< g> h<  |  b> h<
                 |  a> g<
                 |  e> c<

figure dive thru
  beats 4
  hands none
  from boxes
    a> b< c> d<  |  f> a> d< g<
    e> f< g> h<  |  b> e> h< c<

figure veer left
  beats 2
  hands none
  from boxes
    a> b< c> d<  |  a> c>
    e> f< g> h<  |  e> g>
                 |  b< d<
                 |  f< h<

figure touch a quarter
  beats 2
  hands right
  from facing lines
    av bv cv dv  |  e> f> g> h>
    e^ f^ g^ h^  |  a< b< c< d<

figure step to a wave
  beats 2
  hands none
  from boxes
    a> b< c> d<  |  a> c>
    e> f< g> h<  |  b< d<
                 |  e> g>
                 |  f< h<

# From waves, columns and two-faced lines
figure swing thru
  beats 6
  hands right left
  from waves
    a^ bv c^ dv  |  b^ dv a^ cv
    e^ fv g^ hv  |  f^ hv e^ gv
  from boxes
    a> b< c> d<  |  b> d>
    e> f< g> h<  |  f< h<
                 |  a> c>
                 |  e< g<

figure centers trade
  beats 4
  hands left
  from waves
    a^ bv c^ dv  |  a^ cv b^ dv
    e^ fv g^ hv  |  e^ gv f^ hv

figure ends circulate
  beats 4
  hands none
  from waves
    a^ bv c^ dv  |  e^ bv c^ av
    e^ fv g^ hv  |  h^ fv g^ dv

figure recycle
  beats 4
  hands none
  from waves
    a^ bv c^ dv  |  bv av
    e^ fv g^ hv  |  d^ c^
                 |  fv ev
                 |  h^ g^

figure leaders run
  beats 4
  hands none
  from waves, leaders b c f g
    a^ bv c^ dv  |  b^ a^ dv cv
    e^ fv g^ hv  |  f^ e^ hv gv
  from columns, leaders a c f h
    a> b> c> d>  |  e< f> g< h>
    e< f< g< h<  |  a< b> c< d>
  from columns, leaders b d e g
    a> b> c> d>  |  e> f< g> h<
    e< f< g< h<  |  a> b< c> d<

figure column circulate
  beats 4
  hands none
  from columns
    a> b> c> d>  |  e> a> b> c>
    e< f< g< h<  |  f< g< h< d<

figure couples circulate
  beats 4
  hands none
  from two-faced lines
    a^ b^ cv dv  |  e^ f^ bv av
    e^ f^ gv hv  |  h^ g^ cv dv

figure ferris wheel
  beats 6
  hands none
  from two-faced lines
    a^ b^ cv dv  |  bv av
    e^ f^ gv hv  |  fv ev
                 |  d^ c^
                 |  h^ g^

# Turning back in, and passing through the center
figure bend the line
  beats 4
  hands none
  from lines facing out
    a^ b^ c^ d^  |  a> d<
    ev fv gv hv  |  b> c<
                 |  f> g<
                 |  e> h<
  from two-faced lines
    a^ b^ cv dv  |  a> c<
    e^ f^ gv hv  |  b> d<
                 |  e> g<
                 |  f> h<

figure wheel and deal
  beats 4
  hands none
  from lines facing out
    a^ b^ c^ d^  |  bv av
    ev fv gv hv  |  dv cv
                 |  f^ e^
                 |  h^ g^
  from two-faced lines
    a^ b^ cv dv  |  bv av
    e^ f^ gv hv  |  d^ c^
                 |  fv ev
                 |  h^ g^

figure partner trade
  beats 4
  hands none
  from lines facing out
    a^ b^ c^ d^  |  bv av dv cv
    ev fv gv hv  |  f^ e^ h^ g^

figure face in
  beats 2
  hands none
  from columns
    a> b> c> d>  |  av bv cv dv
    e< f< g< h<  |  e^ f^ g^ h^
  from ring
    .  a> b< .   |  .  av bv .
    cv .  .  dv  |  c> .  .  d<
    e^ .  .  f^  |  e> .  .  f<
    .  g> h< .   |  .  g^ h^ .

figure trade by
  beats 4
  hands none
  from trade by
    a< b> c< d>  |  e> c< b> h<
    e< f> g< h>  |  a> g< f> d<

figure centers pass thru
  beats 2
  hands none
  from double pass thru
    a> b> c< d<  |  a> c< b> d<
    e> f> g< h<  |  e> g< f> h<

figure centers square thru three
  beats 8
  hands right left right
  from double pass thru
    a> b> c< d<  |  a> f< g> d<
    e> f> g< h<  |  e> b< c> h<

figure zoom
  beats 4
  hands none
  from double pass thru
    a> b> c< d<  |  b> a> d< c<
    e> f> g< h<  |  f> e> h< g<

figure double pass thru
  beats 4
  hands none
  from double pass thru
    a> b> c< d<  |  c< d< a> b>
    e> f> g< h<  |  g< h< e> f>

figure first left next right
  beats 6
  hands none
  from completed double pass thru
    a< b< c> d>  |  bv fv hv dv
    e< f< g> h>  |  e^ a^ c^ g^

# Endings
figure allemande left
  beats 8
  hands left
  from square, leaders b c f g
    .  av bv .   |  .  a> b< .
    c> .  .  d<  |  cv .  .  dv
    e> .  .  f<  |  e^ .  .  f^
    .  g^ h^ .   |  .  g> h< .
  from boxes, leaders a c f h
    a> b< c> d<  |  .  b> c< .
    e> f< g> h<  |  av .  .  dv
                 |  e^ .  .  h^
                 |  .  f> g< .
  from facing lines, leaders b d e g
    av bv cv dv  |  .  c> d< .
    e^ f^ g^ h^  |  bv .  .  hv
                 |  a^ .  .  g^
                 |  .  e> f< .

figure right and left grand
  beats 10
  hands right left right left
  from ring, leaders b c f g
    .  a> b< .   |  .  h> g< .
    cv .  .  dv  |  fv .  .  ev
    e^ .  .  f^  |  d^ .  .  c^
    .  g> h< .   |  .  b> a< .

figure weave the ring
  beats 10
  hands none
  from ring, leaders b c f g
    .  a> b< .   |  .  h> g< .
    cv .  .  dv  |  fv .  .  ev
    e^ .  .  f^  |  d^ .  .  c^
    .  g> h< .   |  .  b> a< .

figure swing
  beats 8
  hands none
  from ring, leaders b c f g
    .  a> b< .   |  .  av bv .
    cv .  .  dv  |  c> .  .  d<
    e^ .  .  f^  |  e> .  .  f<
    .  g> h< .   |  .  g^ h^ .

figure promenade a quarter
  beats 4
  hands none
  from ring, leaders b c f g
    .  a> b< .   |  .  dv fv .
    cv .  .  dv  |  b> .  .  h<
    e^ .  .  f^  |  a> .  .  g<
    .  g> h< .   |  .  c^ e^ .

figure promenade halfway
  beats 8
  hands none
  from ring, leaders b c f g
    .  a> b< .   |  .  hv gv .
    cv .  .  dv  |  f> .  .  e<
    e^ .  .  f^  |  d> .  .  c<
    .  g> h< .   |  .  b^ a^ .

figure promenade three quarters
  beats 12
  hands none
  from ring, leaders b c f g
    .  a> b< .   |  .  ev cv .
    cv .  .  dv  |  g> .  .  a<
    e^ .  .  f^  |  h> .  .  b<
    .  g> h< .   |  .  f^ d^ .

figure promenade all the way
  beats 16
  hands none
  from ring, leaders b c f g
    .  a> b< .   |  .  av bv .
    cv .  .  dv  |  c> .  .  d<
    e^ .  .  f^  |  e> .  .  f<
    .  g> h< .   |  .  g^ h^ .

# Every figure above treats opposite dancers alike, so it can't mend a set in which two dancers
# have changed places by mistake. These can.
figure L1's couple and opposites lead right
  beats 4
  hands none
  from square, L1 g
    .  av bv .   |  c> a< g> d<
    c> .  .  d<  |  e> b< h> f<
    e> .  .  f<  |
    .  g^ h^ .   |
  from square, L1 h
    .  av bv .   |  c> a< g> d<
    c> .  .  d<  |  e> b< h> f<
    e> .  .  f<  |
    .  g^ h^ .   |

figure L1's couple half sashay
  beats 4
  hands none
  from facing lines, L1 e
    av bv cv dv  |  av bv cv dv
    e^ f^ g^ h^  |  f^ e^ g^ h^
  from facing lines, L1 f
    av bv cv dv  |  av bv cv dv
    e^ f^ g^ h^  |  f^ e^ g^ h^
  from facing lines, L1 g
    av bv cv dv  |  av bv cv dv
    e^ f^ g^ h^  |  e^ f^ h^ g^
  from facing lines, L1 h
    av bv cv dv  |  av bv cv dv
    e^ f^ g^ h^  |  e^ f^ h^ g^
