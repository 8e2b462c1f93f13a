// Reads a book. README.md describes the format.
import ./book { Book, Formation, is_same_name }
import ./figure { Position }
import ./picture { Picture }

// `line` is none for a mistake that's in no one line.
pub data Mistake { line: Int?, message: Text }

type Keyword = formation | home

// A line that begins with a keyword, and the rows of the picture below it.
data Section { line: Int, keyword: Keyword, rest: Str, rows: List<Str> }

type Draft { formations: List<Formation> = [], home: Position? = none }

pub fn read_book(text: Str) -> Book {
  var draft = Draft {}
  for section in sections_of(text) {
    match section.keyword {
      :formation => draft.add_formation(section)
      :home => draft.set_home(section)
    }
  }

  home = draft.home else fail Mistake { line: none, message: "the book doesn't say where home is" }
  Book { formations: draft.formations, figures: [], home }
}

// Returns the number and the text of each line that has more than a comment.
fn content_lines(text: Str) -> List<(Int, Str)> {
  var lines = List<(Int, Str)>()
  for index, line in text.trim_prefix("\u{feff}").lines() {
    content = line.cut('#').0.trim()
    if not content.is_empty() { lines.push((index + 1, content)) }
  }

  lines
}

fn sections_of(text: Str) -> List<Section> {
  var sections = List<Section>()
  for (line, content) in content_lines(text) {
    word = content.words().first() else panic("a line with content has a word")
    if Keyword.from_name(word) is some(keyword) {
      sections.push(Section { line, keyword, rest: content.trim_prefix(word).trim(), rows: [] })
    } else if edit sections.last() is some(section) {
      section.rows.push(content)
    } else {
      fail Mistake { line, message: "'{word}' isn't a keyword" }
    }
  }

  sections
}

fn Section.mistake(self, message: Str) -> Mistake { Mistake { line: @line, message } }

fn Section.picture(self, rows: [Str]) -> Picture {
  Picture.parse(rows) catch e { fail @mistake(e.message()) }
}

// Commas separate the names in a list, and a colon begins a command at the prompt.
fn Section.name(self) -> Text {
  if @rest.is_empty() { fail @mistake("a {@keyword.name} needs a name") }
  if @rest.has(',') or @rest.starts_with(":") {
    fail @mistake("a name can't have a comma, or begin with a colon")
  }

  book.tidy(@rest)
}

fn Draft.add_formation(edit self, section: Section) {
  name = section.name()
  if @formations.any(other => is_same_name(other.name, name)) {
    fail section.mistake("there's already a formation called '{name}'")
  }

  var picture = section.picture(section.rows)
  if picture.labels.any(label => not label.is_empty()) {
    fail section.mistake("a formation is drawn with only arrows and periods")
  }

  if book.find_formation(@formations, picture.layout) is some(same) {
    fail section.mistake("this is the same formation as '{@formations[same].name}'")
  }

  for _ in 0..4 {
    @formations.push_unique(Formation { name, layout: picture.layout })
    picture = picture.turned()
  }
}

fn Draft.set_home(edit self, section: Section) {
  if @home is not none { fail section.mistake("the book already says where home is") }
  if not section.rest.is_empty() {
    fail section.mistake("home's picture goes on the lines below")
  }

  picture = section.picture(section.rows)
  @home = book.position_of(@formations, picture) catch e { fail section.mistake(e.message()) }
}
