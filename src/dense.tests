import ./book { Book }
import ./figure { Figure }
import ./model
import ./samples { squares }
import ./sparse { Sparse }

test "every state has the distance that the sparse table gives it" {
  set_time_limit(120s)
  book = model.tangle(u64(each(0..4)), each([2, 3, 7], [30, 45, 90]))
  graph = Graph.new(book, model.every_figure(book))
  var near = Sparse.new(graph)
  while not near.is_complete(graph) { near.grow(graph) }
  whole = Dense.new(graph) else panic("these distances fit")
  for block in 0..graph.block_count() {
    for rank in 0..rank.rank_count {
      expect whole.get(block, u16(rank)) == near.get(block, u16(rank)).map(beats => Int(beats))
    }
  }
}

test "a distance that doesn't fit in a byte isn't taken for no way" {
  example = squares()
  [to_ring, swing] = samples.figures(example, "allemande left, swing").map(n => example.figures[n])
    else panic("there are two")
  figures: List<Figure> = [model.with_beats(to_ring, 254), model.with_beats(swing, 1)]
  expect Dense.new(Graph.new(Book { ..example, figures }, [0, 1])) is none
}
