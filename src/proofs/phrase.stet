// Why the phrase table misses no way. Each page is closed: it has a state's bit if a link leads
// from that state to one that has the bit for the beats that are left.
part of phrase

spec fn Members.are_sound(self) -> Bool {
  @ranks.size <= rank_count
    and @slots.size == rank_count
    and every rank: Rank { @slots[rank] >= @ranks.size or @ranks[@slots[rank]] == rank }
}

spec fn are_members(members: [Members]) -> Bool {
  every block in members { block.are_sound() }
}

spec fn fits_members(page: Page, members: [Members]) -> Bool {
  page.size == members.size
    and every block, words in page { words.size == members[block].ranks.size }
}

spec fn is_set(page: Page, block: Int, slot: Int, bit: Int) -> Bool {
  0 <= block < page.size
    and 0 <= slot < page[block].size
    and 0 <= bit < 64
    and has_bit(page[block][slot], bit)
}

spec fn slot_of(members: [Members], block: Int, rank: Rank) -> Int {
  if 0 <= block < members.size and rank < members[block].slots.size {
    members[block].slots[rank]
  } else {
    -1
  }
}

spec fn has_home(page: Page, members: [Members], graph: Graph, count: Int) -> Bool {
  (block, rank) = (3 * Int(graph.home.formation), ranked(graph.home.arrangement))
  (count < 1 or is_set(page, block, slot_of(members, block, rank), 63))
    and (count < 2 or is_set(page, block + 1, slot_of(members, block + 1, rank), 63))
    and (count < 3 or is_set(page, block + 2, slot_of(members, block + 2, rank), 63))
}

spec fn Arrival.stands_for(self, from: Int, link: Link) -> Bool {
  opaque
  @from == from and @beats == link.beats and every start: Rank {
    if is_free(unranked(start), link.barred) { @undo.takes(moved(start, link.shuffle), start) }
  }
}

spec fn has_arrival(arrivals: [List<Arrival>], from: Int, link: Link) -> Bool {
  0 <= link.next_block() < arrivals.size
    and any arrival in arrivals[link.next_block()] { arrival.stands_for(from, link) }
}

spec fn have_arrivals(arrivals: [List<Arrival>], graph: Graph, count: Int) -> Bool {
  every from in 0..count {
    every link in graph.exits_of(from) { has_arrival(arrivals, from, link) }
  }
}

// The page has kept its shape and all its bits.
spec fn grows(before: Page, after: Page) -> Bool {
  after.size == before.size and every block, words in before {
    after[block].size == words.size and every slot, word in words {
      every bit in 0..64 {
        if has_bit(word, bit) { has_bit(after[block][slot], bit) }
      }
    }
  }
}

// Each bit of the words has been passed back over the link, if the shift keeps it on the page.
spec fn passes(
  link: Arrival,
  ranks: [Rank],
  words: [u64],
  members: [Members],
  page: Page,
  shift: Int,
) -> Bool {
  every i in 0..min(ranks.size, words.size) {
    every start: Rank {
      every bit in 0..64 {
        if link.undo.takes(ranks[i], start) and has_bit(words[i], bit) and 0 <= bit + shift < 64 {
          is_set(page, link.from, slot_of(members, link.from, start), bit + shift)
        }
      }
    }
  }
}

// That's so of the block's words on a page that's so many pages back.
spec fn passes_from(
  source: Page,
  back: Int,
  block: Int,
  link: Arrival,
  members: [Members],
  page: Page,
) -> Bool {
  not 0 <= block < min(source.size, members.size)
    or passes(
      link,
      members[block].ranks,
      source[block],
      members,
      page,
      link.beats - page_beats * back,
    )
}

spec fn is_carried(
  earlier: [Page],
  page: Page,
  block: Int,
  link: Arrival,
  members: [Members],
) -> Bool {
  opaque
  every back in 1..earlier.size + 1 {
    passes_from(earlier[earlier.size - back], back, block, link, members, page)
  }
}

spec fn are_carried(
  earlier: [Page],
  page: Page,
  arrivals: [List<Arrival>],
  members: [Members],
  count: Int,
) -> Bool {
  every block in 0..min(count, arrivals.size) {
    every link in arrivals[block] { is_carried(earlier, page, block, link, members) }
  }
}

spec fn are_spread(
  source: Page,
  page: Page,
  arrivals: [List<Arrival>],
  members: [Members],
) -> Bool {
  opaque
  every block, links in arrivals {
    every link in links { passes_from(source, 0, block, link, members, page) }
  }
}

spec fn is_closed(
  earlier: [Page],
  page: Page,
  arrivals: [List<Arrival>],
  members: [Members],
) -> Bool {
  opaque
  are_carried(earlier, page, arrivals, members, arrivals.size)
    and are_spread(page, page, arrivals, members)
}

proof fn still_carried(
  earlier: [Page],
  before: Page,
  after: Page,
  arrivals: [List<Arrival>],
  members: [Members],
  count: Int,
) {
  require grows(before, after), are_carried(earlier, before, arrivals, members, count)
  claim every block in 0..min(count, arrivals.size) {
    every link in arrivals[block] { is_carried(earlier, after, block, link, members) }
  }
}

// The news has each bit that the first so many slots have gained.
spec fn News.has_gains(self, ranks: [Rank], before: [u64], after: [u64], count: Int) -> Bool {
  count <= min(ranks.size, min(before.size, after.size)) and every slot in 0..count {
    every bit in 0..64 {
      if has_bit(after[slot], bit) and not has_bit(before[slot], bit) {
        any i in 0..min(@ranks.size, @words.size) {
          @ranks[i] == ranks[slot] and has_bit(@words[i], bit)
        }
      }
    }
  }
}

proof fn news_is_spread(
  old_passed: Page,
  passed: Page,
  before: Page,
  after: Page,
  arrivals: [List<Arrival>],
  members: [Members],
  block: Int,
  news: News,
) {
  require are_spread(old_passed, before, arrivals, members), grows(before, after)
  require 0 <= block < arrivals.size,
    arrivals.size == members.size,
    fits_members(old_passed, members),
    fits_members(passed, members)
  require every other in 0..passed.size { other == block or passed[other] == old_passed[other] }
  require news.has_gains(members[block].ranks, old_passed[block], passed[block], passed[block].size)
  require every link in arrivals[block] {
    passes(link, news.ranks, news.words, members, after, link.beats)
  }

  claim are_spread(passed, after, arrivals, members)

  prove every other, links in arrivals {
    every link in links { passes_from(passed, 0, other, link, members, after) }
  } by {
    prove passes_from(old_passed, 0, other, link, members, before)
  }
}

spec fn repeats(pages: [Page], period: Int) -> Bool {
  0 < period <= pages.size - reach
    and every number in pages.size - reach..pages.size { pages[number] == pages[number - period] }
}

// The place of the page that stands for this one.
spec fn stored(count: Int, period: Size?, number: Int) -> Int {
  decreases number

  if number >= max(count, 0) and period is some(step) and 0 < step <= number {
    stored(count, period, number - step)
  } else {
    number
  }
}

proof fn page_in_closed_form(count: Int, period: Size, number: Int) {
  require 0 < period <= count <= number
  decreases number
  claim stored(count, period, number) == number - ((number - count) / period + 1) * period

  if number - period >= count { page_in_closed_form(count, period, number - period) }
}

spec fn Phrases.has_page(self, number: Int) -> Bool {
  0 <= number and (number < @pages.size or @period is not none)
}

spec fn Phrases.page(self, number: Int) -> Page {
  @pages.get(stored(@pages.size, @period, number)) else []
}

proof fn page_fits(table: Phrases, number: Int) {
  require table.has_page(number)
  decreases number
  claim fits_members(table.page(number), table.members)

  if number >= table.pages.size and table.period is some(period) {
    page_fits(table, number - period)
  }
}

proof fn pages_are_closed(table: Phrases, number: Int, back: Int, block: Int, link: Arrival) {
  require table.has_page(number), number > 0, 0 <= back <= min(number, reach)
  require 0 <= block < table.arrivals.size,
    any known in table.arrivals[block] { identical(known, link) }
  decreases number
  claim passes_from(table.page(number - back), back, block, link, table.members, table.page(number))

  if number >= table.pages.size and table.period is some(period) {
    pages_are_closed(table, number - period, back, block, link)
  }
}

spec fn Phrases.has_bit_for(self, block: Int, rank: Rank, beats: Int) -> Bool {
  is_set(@page((beats + 63) / 64), block, slot_of(@members, block, rank), (beats + 63) % 64)
}

proof fn follow_way(table: Phrases, graph: Graph, block: Int, start: Rank, beats: Int) {
  require table.is_for(graph),
    graph.gets_home(block, start, beats),
    table.has_page((beats + 63) / 64)
  decreases beats
  claim table.has_bit_for(block, start, beats)

  if beats > 0 {
    link = graph.first_link(block, start, beats)
    (after, end, rest) = (link.next_block(), moved(start, link.shuffle), beats - link.beats)
    follow_way(table, graph, after, end, rest)
    prove has_arrival(table.arrivals, block, link)
    arrival =
      table.arrivals[after].first_where(arrival => arrival.stands_for(block, link)) else never
    (number, source) = ((beats + 63) / 64, (rest + 63) / 64)
    pages_are_closed(table, number, number - source, after, arrival)
    page_fits(table, source)
    prove arrival.undo.takes(end, start),
      table.members[after].ranks[slot_of(table.members, after, end)] == end
    prove (beats + 63) % 64 == (rest + 63) % 64 + (arrival.beats - page_beats * (number - source))
  }
}

proof fn misses_no_way(table: Phrases, state: State, beats: Size) {
  require table.has_page((beats + 63) / 64)

  spec (block, number) = (state.block(), ranked(state.arrangement))
  claim fits_members(table.page((beats + 63) / 64), table.members)
  claim every graph: Graph {
    if table.is_for(graph) and graph.has_way(state, beats) {
      table.has_bit_for(block, number, beats)
    }
  } by {
    if graph.gets_home(block, number, beats) { follow_way(table, graph, block, number, beats) }
  }

  page_fits(table, (beats + 63) / 64)
}
