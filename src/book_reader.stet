// Reads a book, and a class's list of figures. README.md describes the formats.
import ./book { Book, Formation, is_same_name }
import ./dancer { Group }
import ./figure { Figure, FigureBeats, Hand, Move, Position, max_figure_beats }
import ./picture { Picture, dancer_count }
import ./rank { SpotNumber }

// `line` is none for a mistake that's in no one line.
pub data Mistake { line: Int?, message: Text }

type Keyword = formation | home | figure | beats | hands | from

// A line that begins with a keyword, and the rows of the picture below it.
data Section { line: Int, keyword: Keyword, rest: Str, rows: List<Str> }

type Draft { formations: List<Formation> = [], figures: List<Figure> = [], home: Position? = none }

pub fn read_book(text: Str) -> Book {
  sections = sections_of(text)
  var draft = Draft {}, at = 0
  while at < sections.size {
    section = sections[at]
    at += 1
    match section.keyword {
      :formation => draft.add_formation(section)
      :home => draft.set_home(section)
      :figure => {
        rest = sections[at..]
        size = rest.find_where(next => next.keyword is :formation | :home | :figure) else rest.size
        draft.add_figure(section, rest[..size])
        at += size
      }
      :beats | :hands | :from => fail section.mistake("this line has to be part of a figure")
    }
  }

  home = draft.home else fail Mistake { line: none, message: "the book doesn't say where home is" }
  Book { formations: draft.formations, figures: draft.figures, home }
}

// Returns the figures that a class has been taught, by their places in the book.
pub fn read_class(text: Str, of: Book) -> List<Size> {
  var taught = List<Size>()
  for (line, name) in content_lines(text) {
    number = of.find_figure(name)
      else fail Mistake { line, message: "the book has no figure called '{name}'" }
    taught.push_unique(number)
  }

  taught
}

// Returns the number and the text of each line that has more than a comment.
fn content_lines(text: Str) -> List<(Int, Str)> {
  var lines = List<(Int, Str)>()
  for index, line in text.trim_prefix("\u{feff}").lines() {
    content = line.cut('#').0.trim()
    if not content.is_empty() { lines.push((index + 1, content)) }
  }

  lines
}

fn sections_of(text: Str) -> List<Section> {
  var sections = List<Section>()
  for (line, content) in content_lines(text) {
    word = content.words().first() else panic("a line with content has a word")
    if Keyword.from_name(word) is some(keyword) {
      sections.push(Section { line, keyword, rest: content.trim_prefix(word).trim(), rows: [] })
    } else if edit sections.last() is some(section) {
      section.rows.push(content)
    } else {
      fail Mistake { line, message: "'{word}' isn't a keyword" }
    }
  }

  sections
}

fn Section.mistake(self, message: Str) -> Mistake { Mistake { line: @line, message } }

fn Section.picture(self, rows: [Str]) -> Picture {
  Picture.parse(rows) catch e { fail @mistake(e.message()) }
}

// Commas separate the names in a list, and a colon begins a command at the prompt.
fn Section.name(self) -> Text {
  if @rest.is_empty() { fail @mistake("a {@keyword.name} needs a name") }
  if @rest.has(',') or @rest.starts_with(":") {
    fail @mistake("a name can't have a comma, or begin with a colon")
  }

  book.tidy(@rest)
}

fn Draft.add_formation(edit self, section: Section) {
  name = section.name()
  if @formations.any(other => is_same_name(other.name, name)) {
    fail section.mistake("there's already a formation called '{name}'")
  }

  var picture = section.picture(section.rows)
  if picture.labels.any(label => not label.is_empty()) {
    fail section.mistake("a formation is drawn with only arrows and periods")
  }

  if book.find_formation(@formations, picture.layout) is some(same) {
    fail section.mistake("this is the same formation as '{@formations[same].name}'")
  }

  for _ in 0..4 {
    @formations.push_unique(Formation { name, layout: picture.layout })
    picture = picture.turned()
  }
}

fn Draft.set_home(edit self, section: Section) {
  if @home is not none { fail section.mistake("the book already says where home is") }
  if not section.rest.is_empty() {
    fail section.mistake("home's picture goes on the lines below")
  }

  picture = section.picture(section.rows)
  @home = book.position_of(@formations, picture) catch e { fail section.mistake(e.message()) }
}

fn Draft.add_figure(edit self, heading: Section, parts: [Section]) {
  name = heading.name()
  if @figures.any(other => is_same_name(other.name, name)) {
    fail heading.mistake("there's already a figure called '{name}'")
  }

  heading.refuse_rows()
  if parts.size < 3 or parts[0].keyword is not :beats or parts[1].keyword is not :hands {
    fail heading.mistake("a figure needs a line for beats, then hands, and then from")
  }

  var result = Figure { name, beats: read_beats(parts[0]), hands: read_hands(parts[1]), moves: [] }
  for part in parts[2..] {
    if part.keyword is not :from { fail part.mistake("'{name}' already has its {part.keyword}") }
    for move in read_moves(part, @formations) {
      result.add_move(move) catch _ {
        fail part.mistake("'{name}' could mean two different things here, so say who it's for")
      }
    }
  }

  @figures.push(result)
}

fn Section.refuse_rows(self) {
  if @rows.first() is some(row) { fail @mistake("expected a keyword next, but found '{row}'") }
}

fn read_beats(section: Section) -> FigureBeats {
  section.refuse_rows()
  problem = section.mistake("beats should be a whole number from 1 to {max_figure_beats}")
  number = section.rest.parse_digits(10) else fail problem
  FigureBeats.of(number) else fail problem
}

fn read_hands(section: Section) -> List<Hand> {
  section.refuse_rows()
  if section.rest == "none" { return [] }

  problem = section.mistake("hands should be none, or a list such as: right left")
  var hands = List<Hand>()
  for word in section.rest.words() {
    hand = Hand.from_name(word) else fail problem
    if hands.last() == hand {
      fail section.mistake("this uses the {hand} hand twice running")
    }

    hands.push(hand)
  }

  if hands.is_empty() { fail problem }
  hands
}

// Returns the section's move for each of the four ways that the floor can be turned.
fn read_moves(section: Section, formations: [Formation]) -> List<Move> {
  var (before, after) = read_picture_pair(section)
  clauses = section.rest.split(',').list()
  groups = read_conditions(section, clauses[1..], before.labels)

  var moves = List<Move>()
  for _ in 0..4 {
    from = book.find_formation(formations, before.layout)
      else fail section.mistake("the picture on the left isn't a formation from further up")
    to = book.find_formation(formations, after.layout)
      else fail section.mistake("the picture on the right isn't a formation from further up")
    if not is_same_name(formations[from].name, clauses[0]) {
      fail section.mistake("the picture on the left shows '{formations[from].name}'")
    }

    var allowed: [Group; dancer_count] = [0; dancer_count]
    var destinations: [SpotNumber; dancer_count] = [0; dancer_count]
    for spot, label in before.labels {
      allowed[spot] = groups.get(label) else panic("every label has a group")
      destinations[spot] = after.labels.find(label) else panic("both pictures have every label")
    }

    if not dancer.can_fill(allowed) { fail section.mistake("no dancers meet these conditions") }
    moves.push(Move { from, to, allowed, destinations })
    before = before.turned()
    after = after.turned()
  }

  moves
}

fn read_picture_pair(section: Section) -> (Picture, Picture) {
  var left = List<Str>(), right = List<Str>()
  for row in section.rows {
    (first, some(second)) =
      row.cut('|') else fail section.mistake("'{row}' needs a | between the two pictures")
    left.push(first)
    right.push(second)
  }

  before = section.picture(left)
  after = section.picture(right)
  if Set.of(before.labels).size != dancer_count or before.labels.sorted() != after.labels.sorted() {
    fail section.mistake("each dancer needs a different label, and the same one in both pictures")
  }

  // A label such as L1 would look like a condition, and not be one.
  if before.labels.first_where(label => dancer.names.has(label)) is some(label) {
    fail section.mistake("label the dancers with letters, and write a condition such as: {label} a")
  }

  (before, after)
}

// Returns who may stand at each label. A condition is a group and some labels, as in "leaders a c".
fn read_conditions(section: Section, conditions: [Str], labels: [Text]) -> Map<Text, Group> {
  var groups = Map.of(labels, label => (label, dancer.everyone))
  for condition in conditions {
    words = condition.words().list()
    if words.size < 2 {
      fail section.mistake("a condition needs a group, and then labels")
    }

    group = dancer.group_named(words[0])
      else fail section.mistake("'{words[0]}' isn't leaders, followers, heads, sides or a dancer")
    for label in words[1..] {
      edit allowed = groups.get(label) else fail section.mistake("nobody is labeled '{label}'")
      allowed &= group
    }
  }

  groups
}
