import ./book { Book }
import ./distance { Distances }
import ./figure { Hand, Move }
import ./model { Swap }
import ./samples { squares }
import ./states { State }

// Returns the bound, once it has been compared with every state's distance.
fn checked_bound(book: Book, taught: [Size]) -> Int? {
  graph = Graph.new(book, taught)
  var distances = Distances.new(graph)
  distances.finish(graph)
  hub = choose_hub(graph)
  goal = rank.unrank(try distance.ranks_with_a_way(distances, hub).first())
  most = try farthest(graph, hub, goal, distances.at_least(state_in(hub, goal)))

  expect distance.ranks_with_a_way(distances, hub).size == rank_count
  for block in 0..graph.block_count() {
    for ranked in distance.ranks_with_a_way(distances, block) {
      expect distances.at_least(state_in(block, rank.unrank(ranked))) <= most
    }
  }

  most
}

fn state_in(block: Size, arrangement: Packed) -> State {
  State { formation: u32(block / 3), last_hand: states.LastHand.all[block % 3], arrangement }
}

test "well-connected books have a bound that fits the table" {
  set_time_limit(120s)
  seed = each(0..4)
  book = if seed == 0 { squares() } else { model.tangle(u64(seed), [2, 7, 16]) }
  expect checked_bound(book, model.every_figure(book)) is some(most) and most <= sparse.max_beats
}

test "a book has a bound if its loops make every shuffle before they've all been tried" {
  set_time_limit(120s)
  hand_lists: List<List<Hand>> = [[:left], [:right], []]
  book = model.swap_book(List.filled_by(64, n => {
    Swap { spots: (n / 8, n % 8), beats: n + 1, hands: hand_lists[min(n, 2)] }
  }))

  expect checked_bound(book, model.every_figure(book)) is not none
}

test "a class that keeps the set symmetric has no bound" {
  expect checked_bound(squares(), samples.beginners(squares())) is none
}

test "any bound that's found holds" {
  set_time_limit(120s)
  seed = each(4..16)
  book = model.tangle(u64(seed), [1, 9, 255])
  _ = checked_bound(book, model.every_figure(book)[seed % 4..])
}

test "a long way round that's outside the hub is counted" {
  set_time_limit(120s)
  var book = model.tangle(1, [1])
  book.formations.grow_by(15, copy book.formations[0])
  var creep = model.figure_of("creep", 100, [], [])
  still = Move { from: 2, to: 2, allowed: [255; 8], destinations: [0, 1, 2, 3, 4, 5, 6, 7] }
  for from in 2..16 { creep.add_move(Move { ..still, from, to: from + 1 }) }
  creep.add_move(Move { ..still, from: 16, destinations: [1, 2, 0, 4, 5, 6, 7, 3] })
  book.figures.push(creep)
  book.figures[0].add_move(Move { ..still, to: 0, allowed: [1, 255, 255, 2, 255, 255, 255, 255] })
  expect checked_bound(book, model.every_figure(book)) is some(most) and most > 22_400
}
