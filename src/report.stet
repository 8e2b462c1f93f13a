// Words the answer for the teacher.
import unicode
import ./book { Book }
import ./caller { Caller, is_danceable, wait_works }
import ./question { Floor, Question }
import ./referee { Way }

pub type WayCount = Int where it >= 1, "has to be at least 1"

pub data Style { way_count: WayCount, has_pictures: Bool }

// A name as it's printed in a column, and its width on a terminal.
data Caption { text: Text, width: Size }

// The captions are in the book's order.
pub type Reporter { style: Style, figures: List<Caption>, formations: List<Caption> }

pub data Report { text: Text, has_way: Bool }

pub fn Reporter.new(book: Book, style: Style) -> Reporter {
  Reporter {
    style,
    figures: book.figures.map(figure => Caption.of(figure.name)),
    formations: book.formations.map(formation => Caption.of(formation.name)),
  }
}

pub fn Reporter.answer(self, edit caller: Caller, question: Question) -> Report {
  spec book = old caller.book
  spec taught = old caller.taught
  claim if result.has_way {
    any way: Way { referee.obeys_rules(book, taught, question, way) }
  }

  claim every way: Way {
    if is_danceable(book, taught, question, way) { result.has_way }
  }

  Question { floor, phrase, first } = question
  var text = ""
  @describe_floor(caller.book, floor, edit text)
  is_mid_strain = floor.strain is some(strain) and floor.count % strain != 0
  wants_figures = phrase is not none or first is not none or is_mid_strain
  if floor.position == caller.book.home and not wants_figures {
    prove referee.obeys_rules(book, taught, question, Way())
    return Report { text: text + "\nEveryone is home.\n", has_way: true }
  }

  ways = caller.ways(question, @style.way_count)
  for index, way in ways {
    beats = referee.total_beats(caller.book, way)
    text.add("\nWay {index + 1}, in {in_beats(beats)}\n")
    @describe_way(caller.book, way, if floor.strain is none { 0 } else { floor.count }, edit text)
  }

  if ways.is_empty() { text.add("\n{@explain_no_way(edit caller, question)}\n") }

  Report { text, has_way: not ways.is_empty() }
}

// There are no commas, since the teacher may type the number back in.
fn in_beats(count: Int) -> Text {
  if count == 1 { "1 beat" } else { "{count} beats" }
}

fn Reporter.describe_floor(self, book: Book, floor: Floor, edit text: Text) {
  text.add("Formation: {@formations[floor.position.formation].text}")
  if floor.last_hand is some(last) { text.add(", after the {last} hand") }
  if floor.strain is not none { text.add(", count {floor.count}") }
  text.push('\n')
  book.picture_of(floor.position).draw("  ", edit text)
}

// Each figure has a line, with its counts, its name, its hands and the formation that it ends in.
// The counts go on from `start`.
fn Reporter.describe_way(self, book: Book, way: Way, start: Size, edit text: Text) {
  var beats = start, counts_width = 0, name_width = 0, hands_width = 0
  for step in way {
    figure = book.figures[step.figure]
    counts_width = width_of_counts(beats + 1, beats + figure.beats)
    name_width = max(name_width, @figures[step.figure].width)
    hands_width = max(hands_width, figure.hands.size)
    beats += figure.beats
  }

  var count = start
  for step in way {
    figure = book.figures[step.figure]
    add_gap(counts_width - width_of_counts(count + 1, count + figure.beats), edit text)
    text.add("{count + 1}-{count + figure.beats}  {@figures[step.figure].text}")
    add_gap(name_width - @figures[step.figure].width, edit text)
    for hand in figure.hands {
      text.push(if hand == :left { 'L' } else { 'R' })
    }

    add_gap(hands_width - figure.hands.size, edit text)
    end: Str = if step.after == book.home { "home" } else { @formations[step.after.formation].text }
    text.add("-> {end}\n")
    if @style.has_pictures { book.picture_of(step.after).draw(spaces[..12], edit text) }
    count += figure.beats
  }
}

fn Caption.of(name: Str) -> Caption {
  if name.bytes.all(byte => byte is ' '..='~') { return Caption { text: name, width: name.size } }
  text = book.as_printed(name)
  Caption { text, width: unicode.display_width(text) }
}

const spaces = " ".repeat(64)

// Adds the padding for a cell, and the two spaces between columns.
inline fn add_gap(padding: Size, edit text: Text) {
  for _ in 0..(padding + 2) / spaces.size { text.add(spaces) }
  text.add(spaces[..(padding + 2) % spaces.size])
}

inline fn width_of_counts(first: Size, last: Size) -> Size {
  u64(first).ilog10() + u64(last).ilog10() + 3
}

fn Reporter.explain_no_way(self, edit caller: Caller, question: Question) -> Text {
  proved require every way: Way { not is_danceable(caller.book, caller.taught, question, way) }

  beats = question.phrase else return @explain_no_length(edit caller, question)
  fewest = caller.fewest_beats(question) else return @explain_no_length(edit caller, question)
  refusal = "{@no_way_home(question)} takes exactly {in_beats(beats)}."
  if beats < fewest { return "{refusal} The quickest takes {fewest}." }
  match caller.nearest_phrases(question) {
    [] => refusal
    nearest => "{refusal} Try {nearest.map(length => "{length}").join(" or ")}."
  }
}

// Says why there's no way of any length.
fn Reporter.explain_no_length(self, edit caller: Caller, question: Question) -> Text {
  proved require has_no_way(caller, question.floor, question.first)

  if question.floor.strain is not none and caller.has_way(question.without_music()) {
    refusal = "{@no_way_home(question)} fits the music."
    wait = caller.shortest_wait(question) else return refusal
    advice = suggest_wait(wait, proof_only(caller), proof_only(question))
    return "{refusal} {advice}"
  }

  if question.first is some(chosen) {
    return @refuse_figure(chosen, proof_only(caller), proof_only(question.floor))
  }

  with_either_hand = Floor { position: question.floor.position, last_hand: none }
  if not caller.has_way(Question { floor: with_either_hand }) {
    return "There's no way home with the figures that this class knows."
  }

  "Every way home that this class knows would use the same hand twice running."
}

// The teacher is told to wait only if the same question then has a way.
fn suggest_wait(wait: Size, caller: ProofOnly<Caller>, question: ProofOnly<Question>) -> Text {
  proved require wait_works(caller.book, caller.taught, question, wait)

  "Try waiting {in_beats(wait)}."
}

spec fn has_no_way(caller: Caller, floor: Floor, first: Size?) -> Bool {
  every way: Way {
    not is_danceable(caller.book, caller.taught, Question { floor, first }, way)
  }
}

// The teacher is told this only if no way begins with the figure, even without the music.
fn Reporter.refuse_figure(
  self,
  chosen: Size,
  caller: ProofOnly<Caller>,
  floor: ProofOnly<Floor>,
) -> Text {
  proved require has_no_way(caller, Floor { ..floor, strain: none }, chosen)

  "No way home begins with '{@figures[chosen].text}'."
}

// Begins a refusal, which is only about the ways that begin with the chosen figure if there's one.
fn Reporter.no_way_home(self, question: Question) -> Text {
  chosen = question.first else return "No way home"
  "No way home that begins with '{@figures[chosen].text}'"
}
