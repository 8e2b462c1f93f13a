// Why the graph has every way that obeys the rules.
part of states

pub spec fn state_of(floor: Floor) -> State {
  State {
    formation: u32.wrap(floor.position.formation),
    last_hand: last_hand_of(floor.last_hand),
    arrangement: rank.pack(floor.position.dancers),
  }
}

spec fn moves_of(book: Book, number: Size) -> [Move] {
  if book.figures.get(number) is some(figure) { figure.moves } else { [] }
}

spec fn is_set(flags: [Bool], at: Int) -> Bool { 0 <= at < flags.size and flags[at] }

// If one of the moves ends in a formation that leads home, so does the one that it starts from.
spec fn passes_back(leads_home: [Bool], moves: [Move]) -> Bool {
  every move in moves {
    if is_set(leads_home, move.to) and move.from < leads_home.size { leads_home[move.from] }
  }
}

spec fn beats_fit(book: Book, taught: [Size], unit: Int, longest: Int) -> Bool {
  every number in taught {
    number < book.figures.size
      and is_multiple(book.figures[number].beats, unit)
      and book.figures[number].beats <= longest
  }
}

proof fn beats_still_fit(book: Book, taught: [Size], unit: Size, longest: Int, beats: Size) {
  require beats_fit(book, taught, unit, longest), beats > 0
  claim beats_fit(book, taught, unit.gcd(beats), longest), is_multiple(beats, unit.gcd(beats))
}

spec fn are_runs(starts: [Size], end: Int) -> Bool {
  opaque
  every i in 0..starts.size {
    starts[i] <= end and every j in 0..i { starts[j] <= starts[i] }
  }
}

// So far, each run is links[starts[run]..ends[run]].
spec fn are_ends(starts: [Size], ends: [Size]) -> Bool {
  ends.size + 1 == starts.size
    and every run in 0..ends.size { starts[run] <= ends[run] <= starts[run + 1] }
}

spec fn is_in_run(links: [Link], starts: [Size], ends: [Size], run: Int, n: Int) -> Bool {
  0 <= run < ends.size and run < starts.size and starts[run] <= n < ends[run] and n < links.size
}

spec fn Link.stands_for(self, figure: Figure, move: Move) -> Bool {
  @barred == rank.barred_by(move.allowed)
    and @shuffle == rank.shuffle_of(move.destinations)
    and @to == move.to
    and @beats == figure.beats
    and @last_hand == last_hand_of(figure.hands.last())
}

spec fn has_link(links: [Link], starts: [Size], ends: [Size], figure: Figure, move: Move) -> Bool {
  any n in 0..links.size {
    is_in_run(links, starts, ends, 3 * move.from + run_of(figure), n)
      and links[n].stands_for(figure, move)
  }
}

spec fn has_links(
  links: [Link],
  starts: [Size],
  ends: [Size],
  book: Book,
  number: Size,
  moves: [Move],
  leads_home: [Bool],
) -> Bool {
  number < book.figures.size and every move in moves {
    move.to < leads_home.size
      and (not leads_home[move.to] or has_link(links, starts, ends, book.figures[number], move))
  }
}

spec fn Link.comes_from(self, book: Book, taught: [Size], formation: Int) -> Bool {
  opaque
  @lesson < taught.size
    and taught[@lesson] < book.figures.size
    and @to < book.formations.size
    and any move in book.figures[taught[@lesson]].moves {
      move.from == formation and @stands_for(book.figures[taught[@lesson]], move)
    }
}

spec fn come_from_moves(
  links: [Link],
  starts: [Size],
  ends: [Size],
  book: Book,
  taught: [Size],
) -> Bool {
  every run in 0..ends.size {
    every n in 0..links.size {
      if is_in_run(links, starts, ends, run, n) { links[n].comes_from(book, taught, run / 3) }
    }
  }
}

proof fn link_is_added(
  old_links: [Link],
  links: [Link],
  starts: [Size],
  old_ends: [Size],
  ends: [Size],
  run: Int,
  link: Link,
  book: Book,
  taught: [Size],
  leads_home: [Bool],
) {
  require are_runs(starts, old_links.size),
    are_ends(starts, old_ends),
    0 <= run < old_ends.size,
    old_ends[run] < starts[run + 1],
    old_ends[run] < old_links.size
  require links == old_links.with_item_at(old_ends[run], link)
  require ends.size == old_ends.size,
    every i in 0..ends.size { ends[i] == old_ends[i] + Int(i == run) }
  require link.comes_from(book, taught, run / 3),
    come_from_moves(old_links, starts, old_ends, book, taught)
  claim come_from_moves(links, starts, ends, book, taught)
  claim every figure: Figure {
    every move: Move {
      if has_link(old_links, starts, old_ends, figure, move) {
        has_link(links, starts, ends, figure, move)
      }
    }
  }
}

spec fn links_fit(links: [Link], starts: [Size], unit: Int, longest: Int) -> Bool {
  opaque
  every run in 0..starts.size - 1 {
    every n in starts[run]..min(starts[run + 1], links.size) {
      links[n].to < starts.size / 3
        and links[n].beats <= longest
        and is_multiple(links[n].beats, unit)
    }
  }
}

spec fn are_shuffles_of(shuffles: [Packed], links: [Link]) -> Bool {
  opaque
  shuffles.size >= links.size and every n in 0..links.size { shuffles[n] == links[n].shuffle }
}

// If the links are for one figure, they do the same thing wherever they both apply.
pub spec fn Link.agrees_with(self, other: Link) -> Bool {
  opaque
  every arrangement: Packed {
    if @lesson == other.lesson
        and is_one_to_one(arrangement)
        and is_free(arrangement, @barred)
        and is_free(arrangement, other.barred) {
      @to == other.to
        and @shuffle == other.shuffle
        and @beats == other.beats
        and @last_hand == other.last_hand
    }
  }
}

spec fn lessons_agree(links: [Link], starts: [Size]) -> Bool {
  opaque
  every formation in 0..(starts.size - 1) / 3 {
    (first, end) = (starts[3 * formation], min(starts[3 * formation + 3], links.size))
    every n in first..end {
      every m in first..end { links[n].agrees_with(links[m]) }
    }
  }
}

proof fn links_are_sound(
  links: [Link],
  starts: [Size],
  book: Book,
  taught: [Size],
  unit: Int,
  longest: Int,
) {
  require starts.size == 3 * book.formations.size + 1,
    come_from_moves(links, starts, starts[1..], book, taught)
  require beats_fit(book, taught, unit, longest)
  claim links_fit(links, starts, unit, longest), lessons_agree(links, starts)

  prove every formation in 0..book.formations.size {
    (first, end) = (starts[3 * formation], min(starts[3 * formation + 3], links.size))
    every n in first..end {
      every m in first..end { links[n].agrees_with(links[m]) }
    }
  } by {
    formation_agrees(links, starts, book, taught, formation)
  }
}

proof fn formation_agrees(
  links: [Link],
  starts: [Size],
  book: Book,
  taught: [Size],
  formation: Int,
) {
  require 0 <= formation,
    3 * formation + 3 < starts.size,
    come_from_moves(links, starts, starts[1..], book, taught)

  spec (first, end) = (starts[3 * formation], min(starts[3 * formation + 3], links.size))
  claim every n in first..end {
    every m in first..end { links[n].agrees_with(links[m]) }
  }

  prove every n in first..end {
    every m in first..end { links[n].agrees_with(links[m]) }
  } by {
    two_agree(links[n], links[m], book, taught, formation)
  }
}

proof fn two_agree(a: Link, b: Link, book: Book, taught: [Size], formation: Int) {
  require a.comes_from(book, taught, formation), b.comes_from(book, taught, formation)
  claim a.agrees_with(b)

  if a.lesson == b.lesson {
    figure = book.figures[taught[a.lesson]]
    if figure.moves.first_where(move => move.from == formation and a.stands_for(figure, move))
          is some(first)
        and figure.moves.first_where(move => move.from == formation and b.stands_for(figure, move))
          is some(second) {
      prove every arrangement: Packed {
        if is_one_to_one(arrangement)
            and is_free(arrangement, a.barred)
            and is_free(arrangement, b.barred) {
          first.to == second.to and first.destinations == second.destinations
        }
      } by {
        position = Position { formation: first.from, dancers: unpacked(arrangement) }
        free_means_allowed(arrangement, first)
        free_means_allowed(arrangement, second)
        prove first.allows(position), second.allows(position)
      }
    }
  }
}

spec fn unpacked(arrangement: Packed) -> Arrangement {
  require is_one_to_one(arrangement)
  claim every spot in 0..8 { nth(arrangement, result[spot]) == spot }

  back = rank.inverse(arrangement)
  [
    nth(back, 0),
    nth(back, 1),
    nth(back, 2),
    nth(back, 3),
    nth(back, 4),
    nth(back, 5),
    nth(back, 6),
    nth(back, 7),
  ]
}

proof fn free_means_allowed(arrangement: Packed, move: Move) {
  require is_one_to_one(arrangement), is_free(arrangement, rank.barred_by(move.allowed))
  claim dancer.fills(unpacked(arrangement), move.allowed)
}

// A move does to the packed dancers what it does to the real ones.
proof fn link_follows(move: Move, from: Position, to: Position) {
  require leads(move, from, to)

  spec start = ranked(rank.pack(from.dancers))
  claim is_free(unranked(start), rank.barred_by(move.allowed))
  claim moved(start, rank.shuffle_of(move.destinations)) == ranked(rank.pack(to.dancers))

  packed = rank.pack(from.dancers)
  rank.rank_round_trip(packed)
  prove every number in 0..8 { to.dancers[move.destinations[nth(packed, number)]] == number }
  rank.same_items(rank.shuffled(packed, rank.shuffle_of(move.destinations)), rank.pack(to.dancers))
}

spec fn Graph.is_made_from(self, book: Book, taught: [Size], leads_home: [Bool]) -> Bool {
  opaque
  @home.formation == book.home.formation
    and @home.arrangement == rank.pack(book.home.dancers)
    and @starts.size == 3 * leads_home.size + 1
    and is_set(leads_home, book.home.formation)
    and every number in taught {
      passes_back(leads_home, moves_of(book, number))
        and has_links(
          @links,
          @starts,
          @starts[1..],
          book,
          number,
          moves_of(book, number),
          leads_home,
        )
    }
}

spec fn block_of(formation: Int, hand: Hand?) -> Int { 3 * formation + Int(last_hand_of(hand)) }

proof fn exit_for(graph: Graph, figure: Figure, move: Move, hand: Hand?) {
  require has_link(graph.links, graph.starts, graph.starts[1..], figure, move),
    hand is none or figure.hands.first() != hand
  claim any link in graph.exits_of(block_of(move.from, hand)) { link.stands_for(figure, move) }
}

proof fn follows_way(
  graph: Graph,
  book: Book,
  taught: [Size],
  leads_home: [Bool],
  start: Floor,
  way: [Step],
) {
  require graph.is_made_from(book, taught, leads_home), is_way(book, taught, start, way)
  decreases way.size

  spec position = start.position
  spec block = block_of(position.formation, start.last_hand)
  claim is_set(leads_home, position.formation)
  claim graph.gets_home(block, ranked(rank.pack(position.dancers)), referee.length(book, way))
  claim every strain: Strain {
    if referee.fits_from_end(book, strain, way) {
      arrangement = ranked(rank.pack(position.dancers))
      graph.gets_home_in_time(block, arrangement, referee.length(book, way), strain)
    }
  }

  if way.is_empty() {
    referee.no_steps(book, taught, start, way)
    return
  }

  referee.first_step(book, taught, start, way)
  figure = book.figures[way[0].figure]
  next = referee.after_first(book, way[0])
  follows_way(graph, book, taught, leads_home, next, way[1..])
  if figure.moves.first_where(move => leads(move, position, way[0].after)) is some(move) {
    prove has_link(graph.links, graph.starts, graph.starts[1..], figure, move)
    exit_for(graph, figure, move, start.last_hand)
    link_follows(move, position, way[0].after)
    if graph.exits_of(block).first_where(link => link.stands_for(figure, move)) is some(link) {
      prove link.next_block() == block_of(next.position.formation, next.last_hand)
    }
  }
}

proof fn covers_every_way(graph: Graph, book: Book, taught: [Size], leads_home: [Bool]) {
  require graph.is_made_from(book, taught, leads_home), graph.has_beats_of(book, taught)
  claim graph.covers(book, taught)

  prove every start: Floor {
    every way: Way {
      if is_way(book, taught, start, way) { graph.follows(book, start, way) }
    }
  } by {
    follows_way(graph, book, taught, leads_home, start, way)
  }
}

// The first link of some way that takes that many beats.
pub spec fn Graph.first_link(self, block: Int, rank: Rank, beats: Int) -> Link {
  opaque

  require @gets_home(block, rank, beats), beats > 0
  claim @exits_of(block).has(result), is_free(unranked(rank), result.barred)
  claim @gets_home(result.next_block(), moved(rank, result.shuffle), beats - result.beats)

  @exits_of(block).first_where(link => {
    is_free(unranked(rank), link.barred)
      and @gets_home(link.next_block(), moved(rank, link.shuffle), beats - link.beats)
  }) else never
}

pub proof fn way_is_multiple(graph: Graph, block: Int, rank: Rank, beats: Int) {
  require graph.gets_home(block, rank, beats)
  decreases beats
  claim is_multiple(beats, graph.unit)

  if beats > 0 {
    link = graph.first_link(block, rank, beats)
    way_is_multiple(graph, link.next_block(), moved(rank, link.shuffle), beats - link.beats)
  }
}

// Every way fits strains of one beat.
pub proof fn fits_one_beat(graph: Graph, state: State, beats: Int) {
  require graph.has_way(state, beats)
  claim graph.has_way_in_time(state, beats, 1)

  links_fit_one_beat(graph, state.block(), ranked(state.arrangement), beats)
}

proof fn links_fit_one_beat(graph: Graph, block: Int, rank: Rank, beats: Int) {
  require graph.gets_home(block, rank, beats)
  decreases beats
  claim graph.gets_home_in_time(block, rank, beats, 1)

  if beats > 0 {
    link = graph.first_link(block, rank, beats)
    links_fit_one_beat(graph, link.next_block(), moved(rank, link.shuffle), beats - link.beats)
  }
}

// These two are `links_from` for claims.
pub spec fn Graph.first_from(self, state: State) -> Size {
  opaque
  @starts.get(3 * Int(state.formation) + Int(state.last_hand == :right)) else 0
}

pub spec fn Graph.end_from(self, state: State) -> Size {
  opaque

  claim result <= @links.size

  @starts.get(3 * Int(state.formation) + 3 - Int(state.last_hand == :left)) else 0
}

pub spec fn Link.next_state(self, state: State) -> State {
  @state_after(rank.shuffled(state.arrangement, @shuffle))
}

// Link n applies to the state, and is the first in a way home of that many beats.
pub spec fn Graph.begins_way(self, state: State, n: Int, beats: Int) -> Bool {
  0 <= n < @links.size
    and is_one_to_one(state.arrangement)
    and is_free(state.arrangement, @links[n].barred)
    and @has_way(@links[n].next_state(state), beats - @links[n].beats)
}

proof fn way_begins_with_link(graph: Graph, state: State, beats: Int) {
  require graph.has_way(state, beats), beats > 0
  claim any n in graph.first_from(state)..graph.end_from(state) {
    graph.begins_way(state, n, beats)
  }

  link = graph.first_link(state.block(), ranked(state.arrangement), beats)
  rank.rank_round_trip(state.arrangement)
  rank.stays_one_to_one(state.arrangement, link.shuffle)
}

pub proof fn ways_begin_with_links(graph: Graph, state: State) {
  claim every beats: Int {
    if beats > 0 and graph.has_way(state, beats) {
      any n in graph.first_from(state)..graph.end_from(state) { graph.begins_way(state, n, beats) }
    }
  } by {
    way_begins_with_link(graph, state, beats)
  }
}

pub proof fn about_link(graph: Graph, state: State, n: Int) {
  require graph.first_from(state) <= n < graph.end_from(state)

  spec link = graph.links[n]
  claim graph.has_lesson(link.lesson, link.beats)
  claim is_multiple(link.beats, graph.unit),
    n < graph.shuffles.size,
    graph.shuffles[n] == link.shuffle
  claim every other in n..graph.end_from(state) {
    if graph.links[other].lesson == link.lesson
        and is_one_to_one(state.arrangement)
        and is_free(state.arrangement, link.barred)
        and is_free(state.arrangement, graph.links[other].barred) {
      graph.links[other].next_state(state) == link.next_state(state)
        and graph.links[other].beats == link.beats
    }
  }

  run = 3 * Int(state.formation)
  prove run + 3 < graph.starts.size,
    graph.starts[run] <= n,
    graph.end_from(state) <= graph.starts[run + 3]
  prove every other in n..graph.end_from(state) { link.agrees_with(graph.links[other]) }
}

// Some link is for that lesson, and has that many beats.
pub spec fn Graph.has_lesson(self, lesson: u32, beats: u8) -> Bool {
  opaque
  any run in 0..@starts.size - 1 {
    any n in @starts[run]..min(@starts[run + 1], @links.size) {
      @links[n].lesson == lesson and @links[n].beats == beats
    }
  }
}

pub spec fn Graph.has_beats_of(self, book: Book, taught: [Size]) -> Bool {
  every lesson: u32 {
    every beats: u8 {
      if @has_lesson(lesson, beats) {
        lesson < taught.size
          and taught[lesson] < book.figures.size
          and book.figures[taught[lesson]].beats == beats
      }
    }
  }
}

proof fn beats_are_the_books(graph: Graph, book: Book, taught: [Size]) {
  require come_from_moves(graph.links, graph.starts, graph.starts[1..], book, taught)
  claim graph.has_beats_of(book, taught)
}
