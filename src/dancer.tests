fn members(name: Str) -> Text? {
  group = try group_named(name)
  List.filled_by(8, n => n).filter(n => is_in(group, n)).map(n => names[n]).join(" ")
}

test members {
  "leaders"   => "L1 L2 L3 L4"
  "followers" => "F1 F2 F3 F4"
  "heads"     => "L1 F1 L3 F3"
  "sides"     => "L2 F2 L4 F4"
  "F3"        => "F3"
  "F5"        => none
}

test "an arrangement names each dancer once" {
  expect arrangement_of(names.reversed()) == [7, 6, 5, 4, 3, 2, 1, 0]
  expect arrangement_of(["L1", "L1", "L2", "F2", "L3", "F3", "L4", "F4"]) is none
  expect arrangement_of(names[1..]) is none
  expect Arrangement.of([7, 6, 5, 4, 3, 2, 1, 7]) is none
}

test "spots can be filled only if there are enough dancers to go round" {
  expect can_fill([everyone; 8])
  expect can_fill([0x55, 0x55, 0x55, 0x55, 0xff, 0xff, 0xff, 0x02])
  expect not can_fill([0x55, 0x55, 0x55, 0x55, 0xff, 0xff, 0xff, 0x01])
  expect not can_fill([0xff, 0xff, 0xff, 0, 0xff, 0xff, 0xff, 0xff])
}

fn can_place(groups: [Group], unplaced: Group) -> Bool {
  first = groups.first() else return true
  [0, 1, 2, 3, 4, 5, 6, 7].any(dancer => {
    is_in(first & unplaced, dancer) and can_place(groups[1..], unplaced - (u8(1) << dancer))
  })
}

test "whether spots can be filled agrees with trying every placing" (groups: [Group; 8]) {
  expect can_fill(groups) == can_place(groups, everyone)
}
