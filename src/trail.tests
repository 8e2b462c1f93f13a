import ./states { LastHand }

test "a trail finds the same last visit as a search of a list" (steps: List<(u8, LastHand)?>) {
  var trail = Trail { visits: [], latest: [0, 0, 0] }, plain = List<State>()
  for step in steps {
    if step is some((place, last_hand)) {
      state = State { formation: place % 3, last_hand, arrangement: place % 4 }
      expect trail.last_visit(state)
        == plain.last_where(earlier => State { ..earlier, last_hand } == state)
      trail.push(state)
      plain.push(state)
    } else if not plain.is_empty() {
      expect trail.pop() == plain.pop()
    }
  }
}
