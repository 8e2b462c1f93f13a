import ./samples { squares }

fn way_of(example: Book, calls: Str) -> Way {
  names = calls.split(',').list()
  List.filled_by(names.size, i => Step {
    figure: samples.figures(example, names[i])[0],
    after: samples.after(example, names[..=i].map(name => "{name}").join(",")),
  })
}

test "a good way is approved, and each broken rule is noticed" {
  example = squares()
  taught = samples.beginners(example)
  home = Question { floor: Floor { ..samples.home(example), last_hand: :right } }
  way = way_of(example, "allemande left, right and left grand, promenade halfway")
  expect approves(example, taught, home, way)
  expect approves(example, taught, Question { ..home, phrase: 26 }, way)
  expect approves(example, [], Question { ..home, phrase: 0 }, [])

  expect not approves(example, taught, Question { ..home, phrase: each(25, 27) }, way)
  expect not approves(example, taught.filter(number => number != way[1].figure), home, way)
  after_left = Question { floor: Floor { ..home.floor, last_hand: :left } }
  expect not approves(example, taught, after_left, way)
  expect not approves(example, taught, home, way[..2])
  expect not approves(example, taught, home, way[1..])
  expect not approves(example, [999], home, [Step { figure: 999, after: example.home }])

  // A promenade from here would end across the set.
  shortcut = [way[0], way[2]]
  expect not approves(example, taught, home, shortcut)
}

test "a figure without hands frees both, and only for the figure directly after it" {
  example = squares()
  taught = samples.beginners(example)
  home = Question { floor: samples.home(example) }
  twice = way_of(example, "allemande left, swing, allemande left, swing")
  expect approves(example, taught, home, twice)

  after_left = Question { floor: Floor { ..home.floor, last_hand: :left } }
  circled = way_of(example, "circle left, allemande left, swing")
  expect approves(example, taught, after_left, circled)

  freed = way_of(example, "circle left, heads square thru, dosado, allemande left, swing")
  expect approves(example, taught, home, freed)
  expect not approves(example, taught, home, freed[..2].list() + freed[3..].list())
}

test "a way has to begin with the chosen figure, and it isn't enough to have it later" {
  example = squares()
  taught = samples.beginners(example)
  way = way_of(example, "allemande left, swing")
  chosen = Question { floor: samples.home(example), first: way[0].figure }
  expect approves(example, taught, chosen, way)
  expect not approves(example, taught, Question { ..chosen, first: way[1].figure }, way)
  expect not approves(example, taught, chosen, [])
}

fn fits(calls: Str, strain: Strain, count: Size) -> Bool {
  example = squares()
  home = Question { floor: Floor { ..samples.home(example), count, strain } }
  approves(example, samples.beginners(example), home, way_of(example, calls))
}

test "each figure lies inside a strain, and the last ends one" {
  // These take 10, 6, 8 and 8 beats.
  calls = "heads square thru, dosado, allemande left, swing"
  expect fits(calls, 16, each(0, 16, 2048)) and fits(calls, 40, 8)
  expect not fits(calls, 16, each(1..16))
  expect not fits(calls, 8, 0)
  expect not fits(calls, 64, each(0, 31, 33))
}

test "a longer figure has to fill whole strains, from first beat to last" {
  expect fits("circle left", each<Strain>(1, 4, 8, 16), 16)
  expect not fits("circle left", 12, 8)
  expect not fits("forward and back, circle left, forward and back", 16, 0)
}

test "a way that fits takes at most 1024 beats, whatever the count" {
  expect fits("circle left,".repeat(63) + "circle left", 16, 1024)
  expect not fits("circle left,".repeat(64) + "circle left", 16, 0)
}
