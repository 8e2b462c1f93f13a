// Reads a book, and a class's list of figures. README.md describes the formats.
import ./book { Book, Formation, is_same_name }
import ./dancer { Group }
import ./figure { Destinations, Figure, FigureBeats, Hand, Move, Position, max_figure_beats }
import ./picture { Layout, Picture, SpotNumber, dancer_count }
import ./source { Line, Source }

// `line` is none for a mistake that's in no one line.
pub data Mistake { line: Int?, message: Text }

type Keyword = formation | home | figure | beats | hands | from

// A line that begins with a keyword, and the rows of the picture below it.
data Section { line: Int, keyword: Keyword, rest: Str, rows: List<Str> }

// A quarter turn makes a formation into the one at `to`, and its spot i into spots[i].
data Turn { to: Size, spots: [SpotNumber; dancer_count] }

// turns[n] is for formations[n].
type Draft {
  formations: List<Formation> = [],
  turns: List<Turn> = [],
  formation_numbers: Map<Layout, Size> = Map(),
  formation_names: Set<Text> = Set(),
  figures: List<Figure> = [],
  figure_numbers: Map<Text, Size> = Map(),
  home: Position? = none,
}

pub fn read_book(text: Str) -> Book {
  // An entry is a formation, the home or a figure, with the sections that follow it.
  var draft = Draft {}, entry = List<Section>()
  source = Source(text)
  for Line { number: line, content } in source.lines() {
    word = content.words().first() else continue
    if Keyword.from_name(word) is some(keyword) {
      if keyword is :formation | :home | :figure {
        draft.add_entry(entry)
        entry.clear()
      }

      entry.push(Section { line, keyword, rest: content[word.size..].trim(), rows: [] })
    } else if edit entry.last() is some(section) {
      section.rows.push(content)
    } else {
      fail Mistake { line, message: "'{word}' isn't a keyword" }
    }
  }

  draft.add_entry(entry)
  home = draft.home else fail Mistake { line: none, message: "the book doesn't say where home is" }
  Draft { formations, figures, figure_numbers, .. } = take draft
  Book { formations, figures, figure_numbers, home }
}

// Returns the figures that a class has been taught, by their places in the book.
pub fn read_class(text: Str, of: Book) -> List<Size> {
  var taught = List<Size>(), is_taught = List.filled(of.figures.size, false)
  source = Source(text)
  for Line { number: line, content: name } in source.lines() {
    if book.is_blank(name) { continue }
    number = of.find_figure(name)
      else fail Mistake { line, message: "the book has no figure called '{name}'" }
    if not replace(edit is_taught[number], true) { taught.push(number) }
  }

  taught
}

fn Draft.add_entry(edit self, sections: [Section]) {
  for section in sections {
    match section.keyword {
      :formation => @add_formation(section)
      :home => @set_home(section)
      :figure => return @add_figure(section, sections[1..])
      :beats | :hands | :from => fail section.mistake("this line has to be part of a figure")
    }
  }
}

fn Section.mistake(self, message: Str) -> Mistake { Mistake { line: @line, message } }

fn Section.picture(self, rows: [Str]) -> Picture {
  Picture.parse(rows) catch e { fail @mistake(e.message()) }
}

// Commas separate the names in a list, and a colon begins a command at the prompt.
fn Section.name(self) -> Text {
  name = book.tidy(@rest)
  if book.is_blank(name) { fail @mistake("a {@keyword.name} needs a name") }
  if name.has(',') or book.key_of(name).starts_with(":") {
    fail @mistake("a name can't have a comma, or begin with a colon")
  }

  name
}

fn Draft.add_formation(edit self, section: Section) {
  name = section.name()
  if is_same_name(name, "home") {
    fail section.mistake("a formation can't be called 'home', which means that everyone is home")
  }

  if not @formation_names.add(book.key_of(name)) {
    fail section.mistake("there's already a formation called '{name}'")
  }

  drawn = section.picture(section.rows)
  if drawn.labels.any(label => not label.is_empty()) {
    fail section.mistake("a formation is drawn with only arrows and periods")
  }

  if @formation_numbers.get(drawn.layout) is some(same) {
    fail section.mistake("this is the same formation as '{@formations[same].name}'")
  }

  first = @formations.size
  var layout = drawn.layout
  loop {
    @formation_numbers[layout] = @formations.size
    @formations.push(Formation { name, layout })
    (next, spots) = picture.turned(layout)
    @turns.push(Turn { to: if next == drawn.layout { first } else { @formations.size }, spots })
    if next == drawn.layout { break }
    layout = next
  }
}

fn Draft.set_home(edit self, section: Section) {
  if @home is not none { fail section.mistake("the book already says where home is") }
  if not section.rest.is_empty() {
    fail section.mistake("home's picture goes on the lines below")
  }

  picture = section.picture(section.rows)
  @home = book.position_of(@formations, picture) catch e { fail section.mistake(e.message()) }
}

fn Draft.add_figure(edit self, heading: Section, parts: [Section]) {
  name = heading.name()

  // A control character is printed as a stand-in, and what's printed has to call this figure too.
  for spelling in [name, book.as_printed(name)] {
    if @figure_numbers.get_or_insert(book.key_of(spelling), @figures.size) != @figures.size {
      fail heading.mistake("there's already a figure called '{name}'")
    }
  }

  heading.refuse_rows()
  if parts.size < 3 or parts[0].keyword is not :beats or parts[1].keyword is not :hands {
    fail heading.mistake("a figure needs a line for beats, then hands, and then from")
  }

  var result = Figure(name, read_beats(parts[0]), read_hands(parts[1]), room: 4 * (parts.size - 2))
  for part in parts[2..] {
    if part.keyword is not :from { fail part.mistake("'{name}' already has its {part.keyword}") }
    var move = @read_move(part)
    for _ in 0..4 {
      result.add_move(move) catch _ {
        fail part.mistake("'{name}' could mean two different things here, so say who it's for")
      }

      move = @turned(move)
    }
  }

  @figures.push(result)
}

fn Section.refuse_rows(self) {
  if @rows.first() is some(row) { fail @mistake("expected a keyword next, but found '{row}'") }
}

fn read_beats(section: Section) -> FigureBeats {
  section.refuse_rows()
  if section.rest.parse_digits(10) is some(number) and FigureBeats.of(number) is some(beats) {
    return beats
  }

  fail section.mistake("beats should be a whole number from 1 to {max_figure_beats}")
}

fn read_hands(section: Section) -> List<Hand> {
  section.refuse_rows()
  if section.rest == "none" { return [] }

  problem = "hands should be none, or a list such as: right left"
  var hands = List<Hand>()
  for word in section.rest.words() {
    hand = Hand.from_name(word) else fail section.mistake(problem)
    if hands.last() == hand {
      fail section.mistake("this uses the {hand} hand twice running")
    }

    hands.push(hand)
  }

  if hands.is_empty() { fail section.mistake(problem) }
  hands
}

fn Draft.read_move(self, section: Section) -> Move {
  (before, after) = read_picture_pair(section)
  destinations = match_labels(section, before, after)
  (name, conditions) = section.rest.cut(',')
  allowed = read_conditions(section, conditions, before.labels)
  from = @formation_numbers.get(before.layout)
    else fail section.mistake("the picture on the left isn't a formation from further up")
  to = @formation_numbers.get(after.layout)
    else fail section.mistake("the picture on the right isn't a formation from further up")
  if not is_same_name(@formations[from].name, name) {
    fail section.mistake("the picture on the left shows '{@formations[from].name}'")
  }

  if not dancer.can_fill(allowed) { fail section.mistake("no dancers meet these conditions") }
  Move { from, to, allowed, destinations }
}

// Returns the move after the whole floor has made a quarter turn.
fn Draft.turned(self, move: Move) -> Move {
  (before, after) = (@turns[move.from], @turns[move.to])
  var allowed = move.allowed, destinations: [SpotNumber; dancer_count] = move.destinations
  for spot, turned_spot in before.spots {
    allowed[turned_spot] = move.allowed[spot]
    destinations[turned_spot] = after.spots[move.destinations[spot]]
  }

  Move { from: before.to, to: after.to, allowed, destinations }
}

fn read_picture_pair(section: Section) -> (Picture, Picture) {
  var left = List<Str>(), right = List<Str>()
  for row in section.rows {
    (first, some(second)) =
      row.cut('|') else fail section.mistake("'{row}' needs a | between the two pictures")
    left.push(first)
    right.push(second)
  }

  (section.picture(left), section.picture(right))
}

// Returns the spot that each label goes to.
fn match_labels(section: Section, before: Picture, after: Picture) -> Destinations {
  var destinations: [SpotNumber; dancer_count] = [0; dancer_count], filled = 0
  for spot, label in before.labels {
    destination = after.labels.find(label) else break
    destinations[spot] = u8(destination)
    filled |= 1 << destination
  }

  if filled != (1 << dancer_count) - 1 {
    fail section.mistake("each dancer needs a different label, and the same one in both pictures")
  }

  // A label such as L1 would look like a condition, and not be one.
  if before.labels.first_where(label => label.size == 2 and dancer.names.has(label))
      is some(label) {
    fail section.mistake("label the dancers with letters, and write a condition such as: {label} a")
  }

  destinations
}

// Returns who may stand on each spot. A condition is a group and some labels, as in "leaders a c".
fn read_conditions(section: Section, conditions: Str?, labels: [Str]) -> [Group; dancer_count] {
  var groups = [dancer.everyone; dancer_count]
  listed = conditions else return groups
  for condition in listed.split(',') {
    words = condition.words().list()
    if words.size < 2 {
      fail section.mistake("a condition needs a group, and then labels")
    }

    group = dancer.group_named(words[0])
      else fail section.mistake("'{words[0]}' isn't leaders, followers, heads, sides or a dancer")
    for label in words[1..] {
      spot = labels.find(label) else fail section.mistake("nobody is labeled '{label}'")
      groups[spot] &= group
    }
  }

  groups
}
