// The phrase table, which says whether a state can get home in exactly so many beats.
//
// Each state has a bit for each number of beats, and a page holds 64 of those bits for every state.
// So one shift of a word follows a figure backward for 64 phrase lengths at once. Page 0 ends at 0
// beats, page 1 is for 1 to 64, and so on. Pages are made as longer phrases are asked for.
part proofs/phrase

import ./bits { has_bit }
import ./distance { Distances }
import ./figure { max_figure_beats }
import ./rank { Rank, is_free, moved, rank_count, ranked, unranked }
import ./rows { RowMap }
import ./states { Graph, Link, State }

const page_beats = 64

// A figure reaches back at most this many pages.
const reach = max_figure_beats / page_beats + 1

// A page has words only for the states that have a way home. With figures that keep the set
// symmetric, that's under 1% of them. `ranks` lists a block's, and slots[rank] is a place in
// that list.
data Members { ranks: List<Rank>, slots: List<u16> }

const no_slot = u16.max_value()

// A step backward. `undo` gives the rank in block `from` that the figure started at.
data Arrival { from: Size, beats: u8, undo: RowMap }

// A state's word is page[block][slot].
type Page = List<List<u64>>

// Sooner or later the pages repeat. From then on, each is the same as the one `period` before it.
// arrivals[block] has a step for each link that ends in that block.
pub type Phrases {
  arrivals: List<List<Arrival>>,
  members: List<Members>,
  pages: List<Page>,
  period: Size?,
}
  claim are_members(@members), @arrivals.size == @members.size, @pages.size > 0
  claim every page in @pages { fits_members(page, @members) }
  claim every number in 1..@pages.size {
    is_closed(@pages[..number], @pages[number], @arrivals, @members)
  }
  claim if @period is some(period) { repeats(@pages, period) }

// The table starts from the graph's home, and has a step for each of its links.
pub spec fn Phrases.is_for(self, graph: Graph) -> Bool {
  opaque
  @members.size == graph.blocks()
    and has_home(@pages[0], @members, graph, 3)
    and have_arrivals(@arrivals, graph, graph.blocks())
}

pub fn Phrases.new(graph: Graph, distances: Distances) -> Phrases {
  claim result.is_for(graph)

  members =
    List.filled_by(graph.block_count(), block => Members.of(distances.ranks_with_a_way(block)))
  var first = blank_page(members)
  for done, block in graph.home_blocks() {
    invariant fits_members(first, members), has_home(first, members, graph, done)

    first[block][members[block].slots[rank.rank_of(graph.home.arrangement)]] = 1 << 63
  }

  Phrases { arrivals: arrivals_in(graph), members, pages: [first], period: none }
}

fn Members.of(take ranks: List<Rank>) -> Members {
  require ranks.size <= rank_count
  claim result.are_sound()

  var slots = List.filled(rank_count, no_slot)
  for slot, rank in ranks { slots[rank] = u16(slot) }
  Members { ranks, slots }
}

fn arrivals_in(graph: Graph) -> List<List<Arrival>> {
  claim result.size == graph.blocks(), have_arrivals(result, graph, graph.blocks())

  var arrivals = List.filled_by(graph.block_count(), _ => List<Arrival>())
  for from in 0..arrivals.size {
    for done, link in graph.exits(from) {
      invariant every earlier in graph.exits_of(from)[..done] {
        has_arrival(arrivals, from, earlier)
      }

      arrivals[link.next_block()].push(Arrival.of(from, link))
    }
  }

  arrivals
}

fn Arrival.of(from: Size, link: Link) -> Arrival {
  claim result.stands_for(from, link)

  undo = RowMap.new(link.undo, rank.placings_after(link.barred, link.shuffle))
  prove every start: Rank {
    if is_free(unranked(start), link.barred) { undo.takes(moved(start, link.shuffle), start) }
  } by {
    rank.inverse_undoes(start, link.shuffle)
    rank.stays_free(start, link.shuffle, link.barred)
  }

  Arrival { from, beats: link.beats, undo }
}

// Makes the table answer for phrases of up to this many beats.
pub fn Phrases.cover(edit self, beats: Size) {
  claim every graph: Graph {
    if (old self).is_for(graph) { @is_for(graph) }
  }

  while @period is none and @pages.size <= page_of(beats) {
    @pages.push(next_page(@pages, @arrivals, @members))
    @period = find_period(@pages)
  }
}

fn next_page(earlier: [Page], arrivals: [List<Arrival>], members: [Members]) -> Page {
  proved require arrivals.size == members.size
  claim fits_members(result, members), is_closed(earlier, result, arrivals, members)

  var page = blank_page(members)
  carry_over(edit page, earlier, arrivals, members)
  spread(edit page, arrivals, members)
  page
}

// The table has to cover that many beats.
pub fn Phrases.fits(self, state: State, beats: Size) -> Bool {
  claim every graph: Graph {
    if @is_for(graph) and graph.has_way(state, beats) { result }
  }

  var number = page_of(beats)
  if number >= @pages.size {
    period = @period else panic("the table doesn't cover {beats} beats")
    proof page_in_closed_form(@pages.size, period, number)
    number -= ((number - @pages.size) / period + 1) * period
  }

  bit = (beats + page_beats - 1) % page_beats
  prove number == stored(@pages.size, @period, page_of(beats))
  proof misses_no_way(self, state, beats)
  slot = @members[state.block()].slots[rank.rank_of(state.arrangement)]
  slot != no_slot and (@pages[number][state.block()][slot] >> bit) & 1 == 1
}

fn page_of(beats: Size) -> Size { beats.ceil_div(page_beats) }

fn blank_page(members: [Members]) -> Page {
  claim fits_members(result, members),
    every words in result {
      every word in words { word == 0 }
    }

  members.map(block => List.filled(block.ranks.size, u64(0)))
}

// A page depends only on the `reach` pages before it, so once those repeat, everything does.
fn find_period(pages: [Page]) -> Size? {
  claim if result is some(period) { repeats(pages, period) }

  for period in 1..=pages.size - reach {
    if pages[..pages.size - period].ends_with(pages.last_items(reach)) { return period }
  }

  none
}

// Sets the bits for the ways whose first figure leaves a number of beats that's on an earlier page.
fn carry_over(edit page: Page, earlier: [Page], arrivals: [List<Arrival>], members: [Members]) {
  proved require fits_members(page, members)
  claim fits_members(page, members), are_carried(earlier, page, arrivals, members, arrivals.size)

  for block, links in arrivals {
    for done, link in links {
      invariant every other in links[..done] { is_carried(earlier, page, block, other, members) }

      spec before = page
      carry_link(edit page, earlier, block, link, members)
      proof still_carried(earlier, before, page, arrivals, members, block)
    }
  }
}

inline fn carry_link(
  edit page: Page,
  earlier: [Page],
  block: Size,
  link: Arrival,
  members: [Members],
) {
  claim grows(old page, page), is_carried(earlier, page, block, link, members)

  (whole, part) = (Int(link.beats) / page_beats, Int(link.beats) % page_beats)
  ranks = members[block].ranks
  if 0 < whole <= earlier.size {
    follow(link, ranks, earlier[earlier.size - whole][block], members, edit page, part)
  }

  if part > 0 and whole < earlier.size {
    follow(link, ranks, earlier[earlier.size - whole - 1][block], members, edit page, part - 64)
  }
}

// Follows the links within one page until nothing changes. Each bit is passed on only once.
fn spread(edit page: Page, arrivals: [List<Arrival>], members: [Members]) {
  proved require fits_members(page, members), arrivals.size == members.size
  claim grows(old page, page), are_spread(page, page, arrivals, members)

  var passed_on = blank_page(members), news = News {}
  var is_settled = false
  proof bits.zero_has_none()
  while not is_settled {
    // Whatever is marked as passed on has reached the state before each link.
    invariant are_spread(passed_on, page, arrivals, members)
    invariant not is_settled or passed_on == page

    is_settled = true
    for block, links in arrivals {
      invariant not is_settled or every done in 0..block { passed_on[done] == page[done] }

      spec (old_passed_on, before) = (passed_on, page)
      news.gather(members[block].ranks, page[block], edit passed_on[block])
      if news.words.is_empty() { continue }

      is_settled = false
      news.pass_on(links, members, edit page)
      proof news_is_spread(old_passed_on, passed_on, before, page, arrivals, members, block, news)
    }
  }
}

// The bits that one block's states have gained since they were last passed on.
type News { ranks: List<Rank> = [], words: List<u64> = [] }

inline fn News.gather(edit self, ranks: [Rank], words: [u64], edit passed: [u64]) {
  require ranks.size == words.size, passed.size == words.size
  claim passed == words,
    @has_gains(ranks, old passed, words, words.size),
    not @words.is_empty() or passed == old passed

  @ranks.clear()
  @words.clear()
  for slot, word in words {
    invariant @ranks.size == @words.size,
      @has_gains(ranks, old passed, words, slot),
      not @words.is_empty() or passed == old passed

    if word == passed[slot] { continue }
    @ranks.push(ranks[slot])
    @words.push(word & ~passed[slot])
    passed[slot] = word
  }
}

inline fn News.pass_on(self, links: [Arrival], members: [Members], edit page: Page) {
  claim grows(old page, page),
    every link in links { passes(link, @ranks, @words, members, page, link.beats) }

  for link in links {
    if link.beats < page_beats { follow(link, @ranks, @words, members, edit page, link.beats) }
  }
}

// Adds each arrangement's word to the word of the state before the link, once it's shifted to the
// left by so many bits. A negative shift is to the right.
inline fn follow(
  link: Arrival,
  ranks: [Rank],
  words: [u64],
  members: [Members],
  edit page: Page,
  shift: Int,
) {
  require words.size == ranks.size, -page_beats < shift < page_beats
  claim grows(old page, page), passes(link, ranks, words, members, page, shift)

  slots = members[link.from].slots
  for i, word in words {
    invariant grows(old page, page), passes(link, ranks, words[..i], members, page, shift)

    shifted = if shift >= 0 { word <<% shift } else { word >> -shift }
    proof bits.of_shifted(word, shift)

    if shifted == 0 { continue }
    start = link.undo.apply(ranks[i]) else continue
    edit target = page[link.from][slots[start]]
    proof bits.of_either(target, shifted)
    target |= shifted
  }
}
