# Notes

## Open questions about the spec
- **Does a figure without hands free the last hand?** The spec doesn't say whether right hand, no
  hands, right hand is "the same hand twice running". It's taken to be, since a way that obeys this
  stricter reading obeys the other too. The price is that some ways are longer than a caller would
  make them.
- **Is the last hand the set's, or each dancer's?** The spec puts "the last hand used" in the state,
  so there's one for the whole set, even after a figure that only some of the dancers take part in.
- **Does a phrase include what has been danced already?** It's taken not to: the beats of the way
  home alone add up to the phrase.

## Rules that must always hold
1. I'm never told to call a figure from a formation that it doesn't allow.
2. Every way ends with every dancer at home, facing the right way.
3. I'm never offered a figure that the class hasn't been taught.
4. No way uses the same hand twice running, counting the hand that the dancers have just used.
5. When I give a phrase length, the beats add up to it exactly.
6. I'm told that there's no way home only when there's none, and without a phrase length the first
   way is the quickest.
7. A figure's name never leaves the dancers with two different things to do.
