import ./samples { squares }

fn way_of(example: Book, calls: Str) -> Way {
  names = calls.split(',').list()
  List.filled_by(names.size, i => Step {
    figure: samples.figures(example, names[i])[0],
    after: samples.after(example, names[..=i].map(name => "{name}").join(",")),
  })
}

test "a good way is approved, and each broken rule is noticed" {
  example = squares()
  taught = samples.beginners(example)
  home = Floor { position: example.home, last_hand: :right }
  way = way_of(example, "allemande left, right and left grand, promenade halfway")
  expect approves(example, taught, home, none, way)
  expect approves(example, taught, home, 26, way)
  expect approves(example, [], home, 0, [])

  expect not approves(example, taught, home, each(25, 27), way)
  expect not approves(example, taught.filter(number => number != way[1].figure), home, none, way)
  expect not approves(example, taught, Floor { ..home, last_hand: :left }, none, way)
  expect not approves(example, taught, home, none, way[..2])
  expect not approves(example, taught, home, none, way[1..])
  expect not approves(example, [999], home, none, [Step { figure: 999, after: example.home }])

  // A promenade from here would end across the set.
  shortcut = [way[0], way[2]]
  expect not approves(example, taught, home, none, shortcut)
}

test "figures without hands don't excuse the same hand twice" {
  example = squares()
  home = Floor { position: example.home, last_hand: none }
  way = way_of(example, "allemande left, swing, allemande left, swing")
  expect approves(example, samples.beginners(example), home, none, way[..2])
  expect not approves(example, samples.beginners(example), home, none, way)
}
