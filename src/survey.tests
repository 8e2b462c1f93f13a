import ./book { Book }
import ./model
import ./samples

// Returns a book with eight random figures for each of so many tangles.
fn wide_book(tangles: Size, lengths: [Int]) -> Book {
  figures = List.filled_by(tangles, seed => model.tangle(u64(seed), lengths).figures).flatten()
  Book { ..model.tangle(0, lengths), figures }
}

// Searches from a mixed-up set until every way is known, which is as far as any question can go.
fn expect_small_search(book: Book) {
  graph = Graph.new(book, model.every_figure(book))
  var distances = Distances.new(graph), floor = samples.home(book)
  floor.position.dancers = [0, 1, 2, 3, 4, 5, 6, 7]
  start = State.of(floor)

  var survey = Survey.of(graph, edit distances, start) else panic("these figures reach everywhere")
  fewest = survey.beats_home(distances, start)
  while survey.limit < no_way {
    survey.widen(graph, edit distances, no_way, proof_only(start))
  }

  expect survey.nodes.size <= max_nodes
  expect distances.is_finished() and distances.at_least(start) == fewest
}

test "one round of a search doesn't take it far past its largest size" {
  set_time_limit(120s)
  expect_small_search(wide_book(24, [8]))
}

test "a search stays within its largest size, whatever the book's width and its figures' beats" {
  set_time_limit(120s)
  lengths: List<Int> = each([1], [8, 16], [1, 255], [254, 255], [2, 3, 5, 8, 11, 16])
  expect_small_search(wide_book(each(2, 8, 16, 40), lengths))
}
