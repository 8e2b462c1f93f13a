import ./dancer { Group, is_in }
import ./picture { SpotNumber }
import ./rank { pack, unpack }

// Returns the rank of the new arrangement, or none if the shuffle doesn't apply to this one.
fn RowMap.apply(self, start: Rank) -> Rank? {
  (row, lane) = (start / row_size, start % row_size)
  if not @barred_lanes.is_empty() and (@barred_lanes[row] >> lane) & 1 == 1 { return none }
  target = @targets[row]
  target - target % row_size + lane_orders[target % row_size][lane]
}

test "a shuffle agrees with moving the dancers one at a time" (
  start: Rank,
  order: Rank,
  limits: List<(SpotNumber, Group)>,
) {
  before = unpack(unrank(start))
  var destinations: [SpotNumber; 8] = [0; 8]
  for spot, number in unpack(unrank(order)) { destinations[spot] = u8(number) }
  var allowed = [dancer.everyone; 8], after = copy before
  for (spot, group) in limits.first_items(3) { allowed[spot] = group }
  for spot in 0..8 { after[destinations[spot]] = before[spot] }
  is_allowed = [0, 1, 2, 3, 4, 5, 6, 7].all(spot => is_in(allowed[spot], before[spot]))

  (shuffle, barred) = (rank.shuffle_of(destinations), rank.barred_by(allowed))
  expect unpack(shuffled(pack(before), shuffle)) == after
  expect (rank.placings_of(pack(before)) & barred == 0) == is_allowed

  result = RowMap.new(shuffle, barred).apply(start).map(moved => unpack(unrank(moved)))
  if is_allowed { expect result == after } else { expect result is none }
}
