import ./samples { squares }

test "a move into a formation that can't lead home has no link" {
  example = squares()
  graph = Graph.new(example, samples.figures(example, "heads lead right, circle left, half sashay"))
  expect graph.links.map(link => link.lesson) == [1]
}
