import ./rank { Rank, rank_of, unrank }

// Returns the lowest cost of each shuffle that can be made.
fn lowest_costs(given: [Element]) -> Map<Packed, Int> {
  var costs = Map.of_pairs([(identity, 0)]), waiting = Deque<Element>()
  waiting.push_back(Element { shuffle: identity, cost: 0 })
  while waiting.pop_front() is some(made) {
    for element in given {
      (shuffle, cost) = (shuffled(made.shuffle, element.shuffle), made.cost + element.cost)
      if costs.get(shuffle) is some(known) and known <= cost { continue }
      costs[shuffle] = cost
      waiting.push_back(Element { shuffle, cost })
    }
  }

  costs
}

test "the shuffles are different, and can be made for the cost" (choices: [(Rank, u8); 3]) {
  given = choices.map(((rank, cost)) => Element { shuffle: unrank(rank), cost: Int(cost) + 1 })
  var subgroup = Subgroup.new()
  for element in given { subgroup.add(element) }
  subgroup.add_products()

  (costs, highest) = (lowest_costs(given), subgroup.highest_cost())
  expect Set.of(subgroup.shuffles()).size == subgroup.size()
  expect subgroup.shuffles().all(shuffle => costs.get(shuffle) is some(cost) and cost <= highest)
}

test "a swap and a rotation make every shuffle" {
  var subgroup = Subgroup.new()
  subgroup.add(Element { shuffle: 0o76543201, cost: 1 })
  subgroup.add(Element { shuffle: 0o07654321, cost: 1 })
  subgroup.add_products()
  expect subgroup.size() == 40_320
}
