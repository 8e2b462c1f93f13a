import ./book { Book }
import ./figure { Figure, Hand, Move, Position }
import ./model { Sketch }
import ./picture { SpotNumber }
import ./question { Floor }
import ./samples { after, squares }
import ./sparse { TooFar }

fn state(position: Position, last_hand: Hand?) -> State { State.of(Floor { position, last_hand }) }

fn finished(graph: Graph) -> Distances {
  var distances = Distances.new(graph)
  distances.finish(graph)
  distances
}

fn Distances.beats_home(self, from: State) -> Int? {
  if @at_least(from) == no_way { none } else { @at_least(from) }
}

// Returns the ranks in that block that have a way home, in order.
pub fn ranks_with_a_way(distances: Distances, block: Size) -> List<Rank> {
  require distances.is_finished()

  var ranks = List<Rank>()
  for rank in 0..rank_count {
    if distances.get(block, u16(rank)) is not none { ranks.push(u16(rank)) }
  }

  ranks
}

test "the distance table agrees with a plain search" (sketch: Sketch) {
  start = sketch.start()
  distances = finished(Graph.new(sketch.book(), sketch.taught()))
  expect distances.beats_home(State.of(start))
    == model.fewest_beats(sketch.book(), sketch.taught(), start)
}

test "the last hand changes the distance" {
  example = squares()
  taught = samples.figures(example, "allemande left, swing, right and left thru, flutterwheel")
  distances = finished(Graph.new(example, taught))
  box = after(example, "heads square thru")
  expect distances.beats_home(state(box, none)) == 16
  expect distances.beats_home(state(box, :right)) == 16
  expect distances.beats_home(state(box, :left)) is none
  expect distances.beats_home(state(example.home, :left)) == 0
}

test "the whole example book brings home every arrangement in every formation" {
  set_time_limit(120s)
  example = squares()
  distances = finished(Graph.new(example, List.filled_by(example.figures.size, n => Size(n))))
  expect example.formations.size == 20
  for block in 0..60 { expect ranks_with_a_way(distances, block).size == 40_320 }
}

// Returns a book whose one figure has to be danced 15 times for each formation, to go right round.
fn long_loop(formation_count: Size, beats: Int) -> Book {
  example = squares()
  moves = List.filled_by(formation_count, from => {
    destinations: [SpotNumber; 8] = if from == 0 {
      [1, 2, 0, 4, 5, 6, 7, 3]
    } else {
      [0, 1, 2, 3, 4, 5, 6, 7]
    }

    Move { from, to: (from + 1) % formation_count, allowed: [255; 8], destinations }
  })

  Book {
    ..example,
    figures: [model.figure_of("creep", beats, [], moves)],
    figure_numbers: Map.of_pairs([("creep", 0)]),
  }
}

test "a distance that doesn't fit in the table is refused, and isn't taken for no way" {
  // The step back from the farthest state to home is over the limit, but isn't needed.
  fits = long_loop(18, 243)
  distances = finished(Graph.new(fits, [0]))
  expect distances.beats_home(state(after(fits, "creep"), none)) == 269 * 243
  expect Distances.new(Graph.new(long_loop(18, 244), [0])) fails TooFar {}
}
