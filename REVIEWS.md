# Reviews
The five bugs below have been fixed, and a suggested wait now suits the phrase. The owner has settled
the other questions, and those things stay as they are.

## 2027-01-09, at 632f610
This second review looked where the first, below, didn't. I found three small bugs, and no panic or wait
of minutes. The code hasn't changed since the first review, so its two bugs are still open.

### Bugs, worst first
Run these from the project's top, after `stet build`.

**1. A class file whose lines end in a bare carriage return gets a false "no way home".** That's the old
Mac line ending, so it's rare, but nothing warns the teacher.

```sh
tr '\n' '\r' < examples/beginners.class > tmp/mac.class
tmp/main examples/squares.book tmp/mac.class -a "heads lead right"
```

It should offer the 28-beat way in README.md, or refuse the file with exit code 2, as it does a book with
those line endings. Rule 6 in NOTES.md says that I'm told there's no way only when there's none. It prints
"There's no way home with the figures that this class knows." and exits with 1. So it does with U+2028.

**2. A quicker alternative is left out, and a slower one is offered in its place.**

```sh
tmp/main examples/squares.book examples/beginners.class \
  -a "heads lead right, allemande left, promenade three quarters"
```

Way 3 should take 32 beats, as "allemande left, promenade a quarter, heads lead right, allemande left,
swing" does. NOTES.md says that the ways after the first "are the quickest that leave it at one point and
don't go round a useless loop". This one leaves Way 1 at its first figure, is as quick as any from there,
and never repeats a position. Add `--first "allemande left" -b 32 -p` to see it. The program's ways take
16, 26 and 34 beats, and none takes 32 even with `-n 1000`.

Every way that's offered is sound, so the harm is small. Of the 1,150 starts away from home that I tried
for the beginners, 6 had a slower way among the first three than they should, and 865 lacked some such
way with `-n 1000`.

**3. A figure can't be called by the name that's printed for it, if its name has an invisible mark.** This
takes a pasted name. It's like the first review's bug 2, but for figures. Here the mark is U+200E.

```sh
for f in squares.book beginners.class; do sed 's/swing$/&\xe2\x80\x8e/' examples/$f > tmp/$f; done
tmp/main tmp/squares.book tmp/beginners.class -a "allemande left"
tmp/main tmp/squares.book tmp/beginners.class -a "allemande left, swing"
```

The first run offers `swing`, without the mark, so the second should say "Everyone is home.", or else the
book should be refused. It says "the book has no figure called 'swing'", and exits with 2.

Two figures can also be printed alike. With `s/promenade three quarters/swing\xe2\x80\x8e/` as the edit, the
book is accepted, and `-a "heads lead right"` gets a way that ends `17-28  swing  -> home`. A swing there
doesn't get them home. Rule 7 says that a name never leaves the dancers with two different things to do.

### For the owner to decide
- **Should a `#` inside a name be refused, as a comma is?** It begins a comment, as README.md says, but
  callers do write "couple #1". A figure named `couples #1 and #3 lead right` is offered as `couples`. A
  class line `couples #2 and #4 lead right` then counts as teaching it, with no warning.
- **Should an empty class be refused?** A file with no figures in it gets "There's no way home with the
  figures that this class knows.", which is true, but hides the mistake.
- **Should "without regard to spacing" cover a missing or an added space?** NOTES.md could be read that
  way, but `do sa do` isn't taken for `dosado`.

### What I tried
- I read each figure of the example book against the square dance call, as far as I know it, and found no
  slip. I'm not a caller.
- 58,000 questions on 14,500 books with few figures, of up to 255 beats, so that ways run to thousands of
  beats. A separate full table agreed with every quickest length and "no way" that was asked for without
  a phrase or a strain, and on which 55 books are too long for the table. The slowest took 7 s, with `-n 1000`.
- The alternatives from 2,600 starts in the example book, against NOTES.md's words and not the program's
  rule for ties. That found bug 2.
- Times for 46,000 questions on the example book with its beats changed, as its first comment invites. The
  slowest took 3 s and 263 MB, for a phrase of 680. With just one figure made odd, one of 385 took 2.7 s.
- Times for 14,000 questions on books of up to 500 figures and 80 formations that, like real ones, mostly
  treat opposite dancers alike. The slowest took 3.3 s and 842 MB, with a strain of 64.
- A book of 1,500 formations, a million ways asked for, a live session of 100,000 lines, and one at a
  terminal with Ctrl-D, an arrow key, bad UTF-8 and its files emptied or removed meanwhile.
- UTF-16 and joined class files, no-break spaces, mistyped options, and a closed standard input.

## 2027-01-09, at 890fd46
I found two bugs: a long wait, and a misleading `-> home`. No way broke a rule, and no refusal was false.

### Bugs, worst first
**1. A phrase can take over a minute and 2.4 GB, where 4 s would do.** The book has 250 figures of 15
or 16 beats on 40 formations, and each figure swaps two dancers. From the project's top, after `stet build`:

```sh
python3 -B - <<'END'
import pathlib, random, sys
sys.path.append("bench")
import loads
class Swaps(random.Random):
    def sample(self, items, k):
        if (items, k) != (loads.LETTERS, 8): return super().sample(items, k)
        i = self.randrange(7)
        return list(items[:i] + items[i + 1] + items[i] + items[i + 2:])
loads.write_repertoire(pathlib.Path("tmp/swaps"), Swaps(0), [15, 16])
END
tmp/main tmp/swaps.book tmp/swaps.class --beats 943
```

| Options | As it is | With `--strain 1` added |
|-|-|-|
| `--beats 943` | 85 s, 2436 MB | 4.3 s, 339 MB |
| `--beats 256` | 31 s, 1106 MB | 2.0 s, 269 MB |

It should answer in a few seconds at most. SPEC.md says "instantly", and every way fits a strain of
1, so the second column is the same question, and it prints the same three ways. README.md's worst
known case, of 20 s and 800 MB, is now out of date. It also happens with `--at` and with `--first`.
The book is an unusual one. With figures of 2 to 16 beats, it took about a second.

**2. A step says `-> home` when the dancers aren't, if a formation is called "home" with an invisible
character.** This is minor, since it takes a pasted name. Here the character is a zero-width space:

```sh
sed -E 's/^(formation|  from) square\b/\1 home\xe2\x80\x8b/' examples/squares.book > tmp/hidden.book
tmp/main tmp/hidden.book examples/beginners.class -a "four followers chain" --first "circle left"
```

The book should be refused. NOTES.md says that a step says `-> home` only if everyone is, and that the
name is matched "once any marks that aren't printed are left out". It's accepted, and the first step
reads `1-16  circle left  -> home` while every follower is still across the set. Books with U+FEFF,
U+2060 or U+00AD are accepted too. One with U+200E is refused, as it should be.

### For the owner to decide
These do what NOTES.md says, but could catch a teacher out. They use the example book and the beginners.
- **Should a suggested wait suit the phrase?** `-a "heads square thru" --strain 16 --count 1 -b 32` says
  "Try waiting 1 beat." After that wait, 32 beats is refused. A wait of 5 would have worked.
- **Should a live line be able to ask for a figure and a phrase?** From home, `:first heads square thru`
  and then `:beats 32` offers a way that begins with allemande left. Nothing says that the choice has gone.
- **Should "No way home begins with" say why?** `--first "heads slide thru"` gets it because the figure
  is untaught. The words are the same for a repeated hand, which a dosado might put right.
- **Should a line of only commas be something to undo?** This one isn't in NOTES.md. After
  `heads lead right` and a stray `,`, `:undo` leaves the dancers in boxes. A blank line doesn't count.

### What I tried
- About 400,000 answers, on 2,500 small random books and 120 random classes for the example book,
  against a separate model with its own book reader. They mixed `--first`, phrases, strains, counts,
  hands and every live command. Each heading, step, reason, suggestion and exit code agreed, and so
  did the number of ways and their lengths.
- About 6,000 questions on books that scramble the set, asked both live and afresh. The ways were the same.
- Times for 11,560 questions on the example book with random classes, of which the slowest took 0.16 s,
  and for 2,400 on large books. Of those, 18 took over 5 s, all with a phrase and a book whose figures
  each swap two dancers. Only two of the 18 had a strain, and the worse took 12 s and 1.4 GB.
- 3,000 books that were cut short or damaged, a book given twice, links, pipes, CRLF, a full disk,
  odd names and numbers, and the program's output as its own input. Nothing panicked.
