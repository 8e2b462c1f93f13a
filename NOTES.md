# Notes

## Open questions about the spec
None.

## Rules that must always hold
1. I'm never told to call a figure from a formation that it doesn't allow.
2. Every way ends with every dancer at home, facing the right way.
3. I'm never offered a figure that the class hasn't been taught.
4. No way uses the same hand twice running. That is, no figure begins with the hand that the figure
   directly before it ended with, counting the one just danced.
5. When I give a phrase length, the beats add up to it exactly.
6. I'm told that there's no way home, none that fills the phrase or none that fits the music, only
   when there's none. Without a phrase length, the first way is the quickest, or with a strain the
   quickest that fits. If I've chosen a figure, all of that is about the ways that begin with it.
7. A figure's name never leaves the dancers with two different things to do. A printed name calls
   just that figure.
8. No dancer is ever lost, or on two spots.
9. Every figure that I say has been danced is counted, and adds its beats to the count, whether or
   not it fitted the music.
10. With a strain, every way fits the music. Each figure lies inside one strain or fills whole ones,
    and the way ends on a strain's last beat and takes at most 1024 beats.
11. A wait or a length that's suggested always works, with the figure that I chose if there's one.
    After a suggested wait, the same question is never refused.
12. Every way begins with the figure that I chose, and I'm told that none does only when none does.
13. Every figure that my class file lists counts as taught.

## Other rules that a user would notice
- After a figure without hands there's no last hand, so either may come next, and the heading names
  none. That holds inside a way, for figures that have been danced, and for a hand that was given by
  `--last-hand` or `:hand`. `:undo` brings the earlier hand back.
- There's one last hand for the whole set, even after a figure that only some dancers take part in.
- A phrase counts only the beats of the way home, and not what has been danced already.
- Figures in `--after`, or typed in a live session, have been danced already. They have to be possible,
  but may be untaught or repeat a hand.
- Several `--after` lists are answered or refused as one list would be. With any other option that's
  repeated, the last one counts.
- With `--at` and no `--last-hand`, either hand may come first.
- A picture whose spots and facings aren't a formation in the book is bad input, and not "no way".
- A book whose figure repeats a hand within itself is refused.
- Without a phrase or a strain, the ways after the first are the quickest that leave it at one point
  and don't go round a useless loop. So there may be fewer than were asked for, even if others exist.
  A loop is useless if it leaves the dancers no nearer home, so a dosado is offered only where the
  hand that it frees brings them nearer.
- Each figure that leaves Way 1 gives one such way, if any of the quickest ways on from it has no useless
  loop, and otherwise none. Among those, the longer figure is taken at each step, and then the one
  that was taught first.
- With a phrase, there are as many ways as were asked for, if that many exist. They favor figures that
  haven't been used yet, and may pass through home on the way.
- If a phrase can't be filled, the nearest lengths that can, within 64 beats, are suggested. None is
  over 1024, the most that a phrase can have.
- With a strain and no phrase, the ways are those for a phrase of the quickest length that fits. So a
  dosado may be there only to fill time.
- With a strain, "Everyone is home." is said only at the end of one, which includes count 0. With a
  chosen figure, it's never said.
- With a strain and nothing to offer, the reason is the first of these that applies: there's no way
  even without the music, no way fits at any length, or none that fits takes exactly the phrase.
  "The quickest takes" and "Try" then name only lengths that fit.
- If no way fits at any length, the shortest wait of less than a strain that lets one fit is
  suggested. With a phrase, that way has to fill it exactly. If there's no such wait, none is
  suggested, and nor is one with any other reason. Waiting frees no hand.
- Being home at the end of a strain counts as a way that fits, with or without a wait. So a phrase
  that can't be filled from there gets "No way home takes exactly", and never "fits the music".
  With a chosen figure, staying at home doesn't count.
- A chosen figure is part of the way, so it has to be taught, change hands and fit the music, and its
  beats count toward a phrase and the 1024. A suggested wait comes before it.
- If no way begins with the chosen figure even without a phrase or the music, the reason is always
  "No way home begins with", whether it's untaught, repeats a hand, can't start or leads nowhere.
  The other reasons name it too, and their waits and lengths are for ways that begin with it.
- Without a phrase or a strain, what follows a chosen figure is what would be offered once it had been
  danced. So it may be a useless loop or part of one, and if it ends at home, it's the only way.
- With a phrase or a strain, a chosen figure counts as used, so what follows it favors other figures.
- `--first` and `:first` take one name, and not a list. A blank one is refused as not in the book.
- The same question always gets the same ways.
- Names are matched without regard to spacing, case, or whether an accent was typed as a separate
  character. They can't have a comma or a `#`, or begin with a colon.
- Wherever a name is matched or checked, invisible characters are disregarded, and a name with nothing
  else in it is blank. They're those that Unicode calls default ignorable, which include all that
  printing leaves out.
- A step says `-> home` only if everyone is. So a book is refused if a formation's name matches "home".
  "home square" is fine, and so is a figure called "home".
- A control character in a name or a typed line is printed as a stand-in or an escape, or left out.
  A figure can be called by its name with the stand-in too, so a book is refused if that would match
  another figure's name, as it's written or as it's printed.
- The table holds distances of up to 65534 beats. A book and class that need more are refused. A way
  without a phrase or a strain, or the number in "The quickest takes", may be that long, and longer
  by a chosen figure's beats.
- In a live session, `--beats`, `--first`, `:beats` and `:first` are each for one answer, and leave
  nothing to undo. So only the first answer can have both a phrase and a chosen figure.
- In a live session, a refused line changes nothing, and the exit code is 0 whether or not there were
  ways.
- `:at` and `:home` forget the last hand. `:home` also puts the count back to 0, and `:at` and `:hand`
  keep it. All three keep the strain, and `:undo` restores both the count and the strain.
- The count is kept without a strain too, and may pass 1024, though it can't be set above that.
- A typed line ends only at LF or CR LF. The other endings that a file may have are spaces there.
- A live session prints the reply to every whole line before it waits for more.
