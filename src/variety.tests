import ./caller { Caller }
import ./model
import ./question { Question }
import ./samples { squares }

test "the ways begin with different figures when they can" {
  example = squares()
  (taught, floor) = (samples.beginners(example), samples.home(example))
  var caller = Caller.new(example, taught)
  found = caller.ways(Question { floor, phrase: 64 }, 5)
  expect Set.of(found.map(way => way[0].figure)).size == 5
  expect found.all(way => model.beats_of(example, taught, floor, way) == 64)
}
