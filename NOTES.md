# Notes

## Open questions about the spec
None.

## Rules that must always hold
1. I'm never told to call a figure from a formation that it doesn't allow.
2. Every way ends with every dancer at home, facing the right way.
3. I'm never offered a figure that the class hasn't been taught, and every figure that my class file
   lists counts as taught.
4. No way uses the same hand twice running. That is, no figure begins with the hand that the figure
   directly before it ended with, counting the one just danced.
5. When I give a phrase length, the beats add up to it exactly.
6. With a strain, every way fits the music. Each figure lies inside one strain or fills whole ones,
   and the way ends on a strain's last beat and takes at most 1024 beats.
7. I'm told that there's no way home, none that fills the phrase or none that fits the music, only
   when there's none. Without a phrase length, the first way is the quickest, or with a strain the
   quickest that fits.
8. A wait or a length that's suggested always works. After a suggested wait, the same question is
   never refused.
9. If I've chosen a figure, every way begins with it, and rules 7 and 8 are about the ways that do.
10. A figure's name never leaves the dancers with two different things to do. A printed name calls
    just that figure.
11. No dancer is ever lost, or on two spots.
12. Every figure that I say has been danced is counted, and adds its beats to the count, whether or
    not it fitted the music.

## Other rules that a user would notice
**Where the dancers are**
- There's one last hand for the whole set, even if only some dancers took part in the figure. There's
  none at the start unless it's given. Any figure without hands clears it, and waiting doesn't.
- Figures that have been danced already have to be possible, but may be untaught or repeat a hand.
- A picture whose spots and facings aren't a formation in the book is bad input, and not "no way".
- If an option other than `--after` is repeated, the last one counts.

**Which ways are offered**
- The same question always gets the same ways.
- Without a phrase or a strain, each figure that leaves Way 1 gives at most one more way, and the
  quickest of those are offered. It goes on by one of the quickest ways that has no useless loop,
  taking the longer figure at each step, and then the one that was taught first. If they all have such a
  loop it gives none, so there may be fewer ways than were asked for, even if others exist. A loop is
  useless if it leaves the dancers no nearer home.
- With a phrase, there are as many ways as were asked for, if that many exist. They favor figures that
  haven't been used yet, and may pass through home. With only a strain, they're the ways for a phrase
  of the quickest length that fits, so a figure may be there just to fill time.
- A chosen figure is one name, and a blank one is refused as not in the book. With a phrase or a strain,
  it counts as used. Without either, what follows it is what would be offered once it had been danced,
  so it may be part of a useless loop, and if it ends at home, it's the only way.
- Being home counts as a way of no beats, even after a wait, unless a figure has been chosen or it's
  partway through a strain, which count 0 isn't. "Everyone is home." is said when that way is the answer.

**When there's nothing to offer**
- The reason is the first of these that applies: there's no way even without the phrase and the music,
  no way fits the music at any length, or none takes exactly the phrase. With a chosen figure, each
  reason names it, and the first is always "No way home begins with", whatever the cause.
- A wait is suggested only with the second reason. It's the shortest, of less than a strain, after which
  some way fits and fills the phrase if there's one. It comes before a chosen figure.
- A length is suggested only with the third reason, and has to fit the music. "Try" names none over
  1024. Without a strain, "The quickest takes" may name any length that the quickest way can have,
  which is up to 65534 beats and a chosen figure's.

**Names**
- Wherever a name is matched or checked, these are disregarded: spacing, case, whether an accent was
  typed separately, and the invisible characters that Unicode calls default ignorable. A name with
  nothing else in it is blank. A name can't have a comma or a `#`, or begin with a colon.
- A control character in a name or a typed line is printed as a stand-in or an escape, or left out. A
  figure can be called by its name with the stand-in too, so a book is refused if that would match
  another figure's name, as it's written or as it's printed.
- A step says `-> home` only if everyone is.

**A live session**
- `--beats` and `--first` are only for the first answer, and it alone can have both.
- `:at` and `:hand` keep the count. They and `:home` keep the strain, and `:undo` restores the position,
  the last hand, the count and the strain. The count is kept even while there's no strain.
- A refused line changes nothing, and the exit code is 0 whether or not there were ways.
- A typed line ends only at LF or CR LF, and a file's other line endings are spaces in it. The reply to
  every whole line is printed before the session waits for more.
