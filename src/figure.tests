import ./rank

const leaders: Group = 0x55
const followers: Group = 0xaa
const start = Position { formation: 0, dancers: [0, 1, 2, 3, 4, 5, 6, 7] }

// Returns a move in which the dancers on the first three spots each go one further round.
fn cycle(first: Group, to: Size) -> Move {
  var allowed = [dancer.everyone; 8]
  allowed[0] = first
  Move { from: 0, to, allowed, destinations: [1, 2, 0, 3, 4, 5, 6, 7] }
}

fn figure_with(hands: [Hand], moves: [Move]) -> Figure {
  var figure = Figure("test", 4, hands, room: 0)
  for move in moves { figure.add_move(move) }
  figure
}

test "each dancer goes to their spot's destination" {
  expect figure_with([], [cycle(followers, 1), cycle(leaders, 2)]).dance(start)
    == Position { formation: 2, dancers: [2, 0, 1, 3, 4, 5, 6, 7] }
}

test "a figure needs its formation, with the right dancers on its spots" {
  expect figure_with([], [cycle(followers, 1)]).dance(start) is none
  expect figure_with([], [cycle(leaders, 1)]).dance(Position { ..start, formation: 1 }) is none
}

test "two moves may overlap only if they do the same thing" {
  heads: Group = 0x33
  expect figure_with([], [cycle(leaders, 1), cycle(heads, 2)]) fails Ambiguous {}
  still = Move { ..cycle(heads, 1), destinations: [0, 1, 2, 3, 4, 5, 6, 7] }
  expect figure_with([], [cycle(leaders, 1), still]) fails Ambiguous {}
  expect figure_with([], [cycle(leaders, 1), cycle(heads, 1), cycle(heads, 1)]).moves.size == 2
}

test "the last hand is the figure's own, and there's none after a figure without hands" {
  expect figure_with([:right, :left], []).last_hand() == :left
  expect figure_with([], []).last_hand() is none
}

test "no move sends two dancers to one spot" {
  expect Destinations.of([1, 2, 0, 3, 4, 5, 7, 6]) is not none
  expect Destinations.of([1, 2, 0, 3, 4, 5, 7, 1]) is none
}

table Condition | group: Group {
  leaders       | 0x55
  followers     | 0xaa
  heads         | 0x33
  sides         | 0xcc
  first         | 0x01
  last          | 0x80
}

fn with_conditions(to: Size, conditions: [(SpotNumber, Condition)]) -> Move {
  var move = cycle(dancer.everyone, to)
  for (spot, condition) in conditions { move.allowed[spot] &= condition.group }
  move
}

// It's proved that a real conflict is refused, but not that every refusal is for a real one.
test "a move is refused only if some position allows both" (
  first: [(SpotNumber, Condition); 3],
  second: [(SpotNumber, Condition); 3],
) {
  set_time_limit(120s)
  (a, b) = (with_conditions(1, first), with_conditions(2, second))
  for number in 0..rank.rank_count {
    position = Position { formation: 0, dancers: rank.unpack(rank.unrank(u16(number))) }
    if a.allows(position) and b.allows(position) {
      expect figure_with([], [a, b]) fails Ambiguous {}
      return
    }
  }

  expect figure_with([], [a, b]).moves == [a, b]
}
