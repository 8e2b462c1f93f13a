import ./figure { Hand }
import ./model { Sketch }
import ./question { Floor }
import ./samples { after, squares }

fn table_up_to(graph: Graph, most: Size) -> Lengths {
  var table = Lengths.new()
  for _ in 0..=most { table.grow_toward(graph, most) }
  table
}

test "no length that a plain search can fill is ruled out" (sketch: Sketch) {
  (book, taught, start) = (sketch.book(), sketch.taught(), sketch.start())
  table = table_up_to(Graph.new(book, taught), 200)
  for beats, count in model.count_ways(book, taught, start, 300, 1) {
    expect count == 0 or table.may_fit(State.of(start), beats)
  }
}

fn lengths_from_boxes(last_hand: Hand?) -> List<Int> {
  example = squares()
  taught = samples.figures(example, "allemande left, swing, dosado")
  start = State.of(Floor { position: after(example, "heads square thru"), last_hand })
  table = table_up_to(Graph.new(example, taught), 30)
  List.filled_by(33, beats => Int(beats)).filter(beats => table.may_fit(start, beats))
}

test "lengths that the formations and hands don't allow are ruled out, as far as the table goes" {
  expect lengths_from_boxes(each<Hand?>(none, :right)) == [16, 22, 28, 31, 32]
  expect lengths_from_boxes(:left) == [22, 28, 31, 32]
}
