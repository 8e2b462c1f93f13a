# Notes

## Open questions about the spec
None.

## Rules that must always hold
1. I'm never told to call a figure from a formation that it doesn't allow.
2. Every way ends with every dancer at home, facing the right way.
3. I'm never offered a figure that the class hasn't been taught.
4. No way uses the same hand twice running. That is, no figure begins with the hand that the figure
   directly before it ended with, counting the one just danced.
5. When I give a phrase length, the beats add up to it exactly.
6. I'm told that there's no way home, or none that fills the phrase, only when there's none. Without
   a phrase length, the first way is the quickest.
7. A figure's name never leaves the dancers with two different things to do.
8. No dancer is ever lost, or on two spots.
9. Every figure that I say has been danced is counted.

## Other rules that a user would notice
- After a figure without hands there's no last hand, so either may come next, and the heading names
  none. That holds inside a way, for figures that have been danced, and for a hand that was given by
  `--last-hand` or `:hand`. `:undo` brings the earlier hand back.
- There's one last hand for the whole set, even after a figure that only some dancers take part in.
- A phrase counts only the beats of the way home, and not what has been danced already.
- Figures in `--after`, or typed in a live session, have been danced already. They have to be possible,
  but may be untaught or repeat a hand.
- Several `--after` lists are answered or refused as one list would be. With any other option that's
  repeated, the last one counts.
- With `--at` and no `--last-hand`, either hand may come first.
- A picture whose spots and facings aren't a formation in the book is bad input, and not "no way".
- A book whose figure repeats a hand within itself is refused.
- Without a phrase, the ways after the first are the quickest that leave it at one point and don't
  go round a useless loop. So there may be fewer than were asked for, even if others exist. A loop
  is useless if it leaves the dancers no nearer home, so a dosado is offered only where the hand that
  it frees brings them nearer.
- With a phrase, there are as many ways as were asked for, if that many exist. They favor figures that
  haven't been used yet, and may pass through home on the way.
- If a phrase can't be filled, the nearest lengths that can, within 64 beats, are suggested. None is
  over 1024, the most that a phrase can have.
- The same question always gets the same ways.
- Names are matched without regard to spacing, case, or whether an accent was typed as a separate
  character. They can't have a comma or a `#`, or begin with a colon.
- A step says `-> home` only if everyone is. So a book is refused if a formation's name matches "home",
  once any marks that aren't printed are left out. "home square" is fine, and so is a figure called "home".
- A control character in a name or a typed line is printed as a stand-in or an escape, or left out.
- The table holds distances of up to 65534 beats. A book and class that need more are refused. A way
  without a phrase, or the number in "The quickest takes", may be that long.
- In a live session, `--beats` and `:beats` are for one answer, a refused line changes nothing, and
  the exit code is 0 whether or not there were ways.
- `:at` and `:home` forget the last hand.
- A live session prints the reply to every whole line before it waits for more.
