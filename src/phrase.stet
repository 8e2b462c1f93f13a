// The phrase table, which says whether a state can get home in exactly so many beats.
//
// Each state has a bit for each number of beats, and a page holds 64 of those bits for every state.
// So one shift of a word follows a figure backward for 64 phrase lengths at once. Page 0 ends at 0
// beats, page 1 is for 1 to 64, and so on. Pages are made as longer phrases are asked for.
import ./distance { Distances }
import ./figure { max_figure_beats }
import ./rank { Rank, rank_count }
import ./rows { RowMap }
import ./states { Graph, Link, State }

const page_beats = 64

// A figure reaches back at most this many pages.
const reach = max_figure_beats / page_beats + 1

// A page has words only for the states that have a way home. With figures that keep the set
// symmetric, that's under 1% of them. `ranks` lists a block's, and slots[rank] is a place in
// that list.
data Members { ranks: List<Rank>, slots: List<u16> }

const no_slot = u16.max_value()

// A step backward. `undo` gives the rank in block `from` that the figure started at.
data Arrival { from: Size, beats: Size, undo: RowMap }

// A state's word is page[block][slot].
type Page = List<List<u64>>

// Sooner or later the pages repeat. From then on, each is the same as the one `period` before it.
// arrivals[block] has a step for each link that ends in that block.
pub type Phrases {
  arrivals: List<List<Arrival>>,
  members: List<Members>,
  pages: List<Page>,
  period: Size?,
}

pub fn Phrases.new(graph: Graph, distances: Distances) -> Phrases {
  members = List.filled_by(graph.block_count(), block => {
    ranks = distances.ranks_with_a_way(block)
    var slots = List.filled(rank_count, no_slot)
    for slot, rank in ranks { slots[rank] = u16(slot) }
    Members { ranks, slots }
  })

  var first = blank_page(members)
  for block in graph.home_blocks() {
    first[block][members[block].slots[rank.rank_of(graph.home.arrangement)]] = 1 << 63
  }

  var arrivals = List.filled_by(members.size, _ => List<Arrival>())
  for from in 0..members.size {
    for link in graph.exits(from) {
      arrivals[link.block_after(from)].push(Arrival { from, beats: link.beats, undo: undo(link) })
    }
  }

  Phrases { arrivals, members, pages: [first], period: none }
}

fn undo(link: Link) -> RowMap {
  RowMap.new(link.undo, rank.placings_after(link.barred, link.shuffle))
}

// Makes the table answer for phrases of up to this many beats.
pub fn Phrases.cover(edit self, beats: Size) {
  while @period is none and @pages.size <= page_of(beats) {
    var page = blank_page(@members)
    carry_over(edit page, @pages, @arrivals, @members)
    spread(edit page, @arrivals, @members)
    @pages.push(page)
    @period = find_period(@pages)
  }
}

// The table has to cover that many beats.
pub fn Phrases.fits(self, state: State, beats: Size) -> Bool {
  var number = page_of(beats)
  if number >= @pages.size {
    period = @period else panic("the table doesn't cover {beats} beats")
    number -= ((number - @pages.size) / period + 1) * period
  }

  bit = (beats + page_beats - 1) % page_beats
  misses = state.lowest((block, rank) => {
    slot = @members[block].slots[rank]
    Int(slot == no_slot or (@pages[number][block][slot] >> bit) & 1 == 0)
  })

  misses == 0
}

fn page_of(beats: Size) -> Size { beats.ceil_div(page_beats) }

fn blank_page(members: [Members]) -> Page {
  members.map(block => List.filled(block.ranks.size, u64(0)))
}

// A page depends only on the `reach` pages before it, so once those repeat, everything does.
fn find_period(pages: [Page]) -> Size? {
  for period in 1..=pages.size - reach {
    if pages[..pages.size - period].ends_with(pages.last_items(reach)) { return period }
  }

  none
}

// Sets the bits for the ways whose first figure leaves a number of beats that's on an earlier page.
fn carry_over(edit page: Page, earlier: [Page], arrivals: [List<Arrival>], members: [Members]) {
  for block, links in arrivals {
    for link in links {
      whole = link.beats / page_beats
      part = link.beats % page_beats
      ranks = members[block].ranks
      slots = members[link.from].slots
      if 0 < whole <= earlier.size {
        words = earlier[earlier.size - whole][block]
        follow(link, ranks, words, slots, edit page[link.from], word => word <<% part)
      }

      if part > 0 and whole < earlier.size {
        words = earlier[earlier.size - whole - 1][block]
        follow(link, ranks, words, slots, edit page[link.from], word => word >> (64 - part))
      }
    }
  }
}

// Follows the links within one page until nothing changes. Each bit is passed on only once.
fn spread(edit page: Page, arrivals: [List<Arrival>], members: [Members]) {
  var passed_on = blank_page(members), ranks = List<Rank>(), words = List<u64>()
  var is_settled = false
  while not is_settled {
    is_settled = true
    for block, links in arrivals {
      ranks.clear()
      words.clear()
      edit passed = passed_on[block]
      for slot, word in page[block] {
        if word == passed[slot] { continue }
        ranks.push(members[block].ranks[slot])
        words.push(word & ~passed[slot])
        passed[slot] = word
        is_settled = false
      }

      for link in links {
        if link.beats >= page_beats { continue }
        slots = members[link.from].slots
        follow(link, ranks, words, slots, edit page[link.from], word => word <<% link.beats)
      }
    }
  }
}

// Adds each arrangement's word, once it's shifted, to the word of the state before the link.
inline fn follow(
  link: Arrival,
  ranks: [Rank],
  words: [u64],
  slots: [u16],
  edit targets: [u64],
  shift: fn(u64) -> u64,
) {
  require words.size == ranks.size, slots.size == rank_count

  for i, word in words {
    bits = shift(word)
    if bits == 0 { continue }
    start = link.undo.apply(ranks[i]) else continue
    targets[slots[start]] |= bits
  }
}
