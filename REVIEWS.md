# Reviews

## 2027-01-09, at 890fd46
I found two bugs: a long wait, and a misleading `-> home`. No way broke a rule, and no refusal was false.

### Bugs, worst first
**1. A phrase can take over a minute and 2.4 GB, where 4 s would do.** The book has 250 figures of 15
or 16 beats on 40 formations, and each figure swaps two dancers. From the project's top, after `stet build`:

```sh
python3 -B - <<'END'
import pathlib, random, sys
sys.path.append("bench")
import loads
class Swaps(random.Random):
    def sample(self, items, k):
        if (items, k) != (loads.LETTERS, 8): return super().sample(items, k)
        i = self.randrange(7)
        return list(items[:i] + items[i + 1] + items[i] + items[i + 2:])
loads.write_repertoire(pathlib.Path("tmp/swaps"), Swaps(0), [15, 16])
END
tmp/main tmp/swaps.book tmp/swaps.class --beats 943
```

| Options | As it is | With `--strain 1` added |
|-|-|-|
| `--beats 943` | 85 s, 2436 MB | 4.3 s, 339 MB |
| `--beats 256` | 31 s, 1106 MB | 2.0 s, 269 MB |

It should answer in a few seconds at most. SPEC.md says "instantly", and every way fits a strain of
1, so the second column is the same question, and it prints the same three ways. README.md's worst
known case, of 20 s and 800 MB, is now out of date. It also happens with `--at` and with `--first`.
The book is an unusual one. With figures of 2 to 16 beats, it took about a second.

**2. A step says `-> home` when the dancers aren't, if a formation is called "home" with an invisible
character.** This is minor, since it takes a pasted name. Here the character is a zero-width space:

```sh
sed -E 's/^(formation|  from) square\b/\1 home\xe2\x80\x8b/' examples/squares.book > tmp/hidden.book
tmp/main tmp/hidden.book examples/beginners.class -a "four followers chain" --first "circle left"
```

The book should be refused. NOTES.md says that a step says `-> home` only if everyone is, and that the
name is matched "once any marks that aren't printed are left out". It's accepted, and the first step
reads `1-16  circle left  -> home` while every follower is still across the set. Books with U+FEFF,
U+2060 or U+00AD are accepted too. One with U+200E is refused, as it should be.

### For the owner to decide
These do what NOTES.md says, but could catch a teacher out. They use the example book and the beginners.
- **Should a suggested wait suit the phrase?** `-a "heads square thru" --strain 16 --count 1 -b 32` says
  "Try waiting 1 beat." After that wait, 32 beats is refused. A wait of 5 would have worked.
- **Should a live line be able to ask for a figure and a phrase?** From home, `:first heads square thru`
  and then `:beats 32` offers a way that begins with allemande left. Nothing says that the choice has gone.
- **Should "No way home begins with" say why?** `--first "heads slide thru"` gets it because the figure
  is untaught. The words are the same for a repeated hand, which a dosado might put right.
- **Should a line of only commas be something to undo?** This one isn't in NOTES.md. After
  `heads lead right` and a stray `,`, `:undo` leaves the dancers in boxes. A blank line doesn't count.

### What I tried
- About 400,000 answers, on 2,500 small random books and 120 random classes for the example book,
  against a separate model with its own book reader. They mixed `--first`, phrases, strains, counts,
  hands and every live command. Each heading, step, reason, suggestion and exit code agreed, and so
  did the number of ways and their lengths.
- About 6,000 questions on books that scramble the set, asked both live and afresh. The ways were the same.
- Times for 11,560 questions on the example book with random classes, of which the slowest took 0.16 s,
  and for 2,400 on large books. Of those, 18 took over 5 s, all with a phrase and a book whose figures
  each swap two dancers. Only two of the 18 had a strain, and the worse took 12 s and 1.4 GB.
- 3,000 books that were cut short or damaged, a book given twice, links, pipes, CRLF, a full disk,
  odd names and numbers, and the program's output as its own input. Nothing panicked.
