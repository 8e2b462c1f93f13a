// Shows that no state is very far from home, without working out any distances. A book is refused
// if one is too far for the table, and with a bound, the table needn't be finished to find that
// out.
//
// One block is chosen as the hub. If the loops that leave it and come back can turn each
// arrangement into one that has a way home, then so can every block that has a route to the hub.
// Any other blocks have to be few enough that no way stays in them for long.
import ./group { Element, Subgroup }
import ./rank { Packed, Placings, identity, rank_count, rank_of, shuffled }
import ./sparse
import ./states { Graph, Link }

// Some links in a row. It applies to the arrangements that have none of the `barred` placings.
data Route { shuffle: Packed = identity, beats: Int = 0, barred: Placings = 0 }

// Returns the block with the most links in and out that apply to every arrangement.
pub fn choose_hub(graph: Graph) -> Size {
  var counts = List.filled(graph.block_count(), (0, 0))
  for block in 0..counts.size {
    for link in graph.exits(block) {
      after = link.next_block()
      is_open = Int((link.barred == 0) & (after != block))
      counts[block].0 += is_open
      counts[after].1 += is_open
    }
  }

  counts.find_max_by(((exits, entries)) => min(exits, entries)) else panic("home has blocks")
}

// Returns a number of beats that no quickest way exceeds, or none if it can't find one. In the hub,
// the arrangement `goal` has to have a way home in at most `goal_beats`.
pub fn farthest(graph: Graph, hub: Size, goal: Packed, goal_beats: Int) -> Int? {
  inward = routes_to(graph, hub)
  within = try beats_within_hub(graph, routes_from(graph, hub), inward, goal)
  to_hub = inward.filter_map(route => route?.beats).max() else panic("the hub has a route")
  (try beats_in_outskirts(graph, inward)) + to_hub + within + goal_beats
}

fn Route.of(link: Link) -> Route {
  Route { shuffle: link.shuffle, beats: link.beats, barred: link.barred }
}

fn Route.then(self, next: Route) -> Route {
  var barred = @barred
  if next.barred != 0 {
    barred |= rank.placings_after(next.barred, rank.inverse(@shuffle))
  }

  Route { shuffle: shuffled(@shuffle, next.shuffle), beats: @beats + next.beats, barred }
}

// Returns a route from the hub to each block, where there's one that applies to every arrangement.
fn routes_from(graph: Graph, hub: Size) -> List<Route?> {
  var routes = List<Route?>.filled(graph.block_count(), none), waiting = Deque<(Size, Route)>()
  routes[hub] = Route {}
  waiting.push_back((hub, Route {}))
  while waiting.pop_front() is some((block, route)) {
    for link in graph.exits(block) {
      after = link.next_block()
      if (link.barred != 0) | (routes[after] is not none) { continue }
      longer = route.then(Route.of(link))
      routes[after] = longer
      waiting.push_back((after, longer))
    }
  }

  routes
}

// Returns such a route from each block to the hub.
fn routes_to(graph: Graph, hub: Size) -> List<Route?> {
  var routes = List<Route?>.filled(graph.block_count(), none)
  var found: List<(Size, Route)> = [(hub, Route {})]
  while not found.is_empty() {
    while found.pop() is some((block, route)) { routes[block] = route }
    for block, route in routes {
      if route is not none { continue }
      for link in graph.exits(block) {
        onward = routes[link.next_block()] else continue
        if link.barred != 0 { continue }
        found.push((block, Route.of(link).then(onward)))
        break
      }
    }
  }

  routes
}

// Returns enough beats to turn any arrangement in the hub into the goal.
fn beats_within_hub(graph: Graph, outward: [Route?], inward: [Route?], goal: Packed) -> Int? {
  var undos = Subgroup.new(), conditional = List<Route>()
  for block, route in outward {
    there = route else continue
    for link in graph.exits(block) {
      back = inward[link.next_block()] else continue
      round_trip = there.then(Route.of(link)).then(back)
      if round_trip.barred != 0 {
        conditional.push(round_trip)
      } else {
        undos.add(Element { shuffle: rank.inverse(round_trip.shuffle), cost: round_trip.beats })
      }
    }

    if undos.size() == rank_count { return undos.highest_cost() }
  }

  undos.add_products()
  beats_across_families(undos, conditional, goal)
}

// An arrangement's family is all those that `undos` lead back to from it. The conditional loops
// have to lead back from the goal's family to every other. Each is tried on a sample of each
// family.
simd fn beats_across_families(undos: Subgroup, loops: [Route], goal: Packed) -> Int? {
  (shuffles, family_beats) = (undos.shuffles(), undos.highest_cost())
  var is_reached = List.filled(rank_count, false)
  var families: List<(Packed, Int)> = [(goal, family_beats)]
  var reached = reach_family(goal, shuffles, edit is_reached)
  crossings = loops.filter_map(route => {
    undo = rank.inverse(route.shuffle)
    if is_reached[rank_of(shuffled(goal, undo))] { none } else { (route, undo) }
  })

  var tries = 0, turn = 0, last_success = 0
  while reached < rank_count {
    if tries > rank_count or turn - last_success > 16 * families.size { return none }
    (head, beats) = families[turn % families.size]
    for (route, undo) in crossings {
      tries += 1
      start = shuffled(shuffled(head, shuffles[states.slot_for(u64(tries), shuffles.size)]), undo)
      if is_reached[rank_of(start)] or rank.placings_of(start) & route.barred != 0 { continue }
      families.push((start, family_beats + route.beats + beats))
      reached += reach_family(start, shuffles, edit is_reached)
      last_success = turn
    }

    turn += 1
  }

  families.map(((_, beats)) => beats).max()
}

// Returns how many of the family hadn't been reached before.
simd fn reach_family(head: Packed, shuffles: [Packed], edit is_reached: [Bool]) -> Size {
  var members = shuffles.list(), count: Size = 0
  for edit member in members { member = shuffled(head, member) }
  for member in members {
    count += Int(not replace(edit is_reached[rank_of(member)], true))
  }

  count
}

// Returns the most beats that a quickest way can spend before it reaches home, or a block that has
// a route to the hub. It never repeats a state, so this counts those that it could pass through.
// Conditions are ignored, which makes the count the same from every arrangement.
fn beats_in_outskirts(graph: Graph, inward: [Route?]) -> Int? {
  var waiting = List<(Size, Packed)>()
  for block, route in inward {
    if route is none and not graph.exits(block).is_empty() { waiting.push((block, identity)) }
  }

  var seen = Set.of(waiting)
  while waiting.pop() is some((block, arrangement)) {
    if seen.size * graph.longest > sparse.max_beats { return none }
    for link in graph.exits(block) {
      next = (link.next_block(), shuffled(arrangement, link.shuffle))
      if inward[next.0] is none and seen.add(next) { waiting.push(next) }
    }
  }

  seen.size * graph.longest
}
