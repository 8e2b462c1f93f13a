# Every figure in squares.book.
circle left
forward and back
heads square thru
sides square thru
heads lead right
sides lead right
heads slide thru
sides slide thru
heads right and left thru
sides right and left thru
four followers chain
dosado
pass thru
right and left thru
followers chain
slide thru
square thru
square thru three
flutterwheel
half sashay
circle to a line
dive thru
veer left
touch a quarter
step to a wave
swing thru
centers trade
ends circulate
recycle
leaders run
column circulate
couples circulate
ferris wheel
bend the line
wheel and deal
partner trade
face in
trade by
centers pass thru
centers square thru three
zoom
double pass thru
first left next right
allemande left
right and left grand
weave the ring
swing
promenade a quarter
promenade halfway
promenade three quarters
promenade all the way
L1's couple and opposites lead right
L1's couple half sashay
