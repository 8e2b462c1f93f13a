// The teacher's book of formations and figures. src/book_reader.stet reads it from a file.
import unicode
import ./dancer
import ./figure { Figure, Position }
import ./picture { Layout, Picture, dancer_count }

pub data Formation { name: Text, layout: Layout }

// `formations` has an entry for each way round that a formation can be turned. `figure_numbers`
// has each figure's place, by the key of its name, and by the key of what's printed for that.
pub data Book {
  formations: List<Formation>,
  figures: List<Figure>,
  figure_numbers: Map<Text, Size>,
  home: Position,
}

pub type PositionError = not_everyone | unknown_formation

pub table PositionError.message(self) -> Str {
  :not_everyone      => "the picture has to name each of L1 to L4 and F1 to F4 once"
  :unknown_formation => "the book has no formation with these spots and facings"
}

pub fn position_of(formations: [Formation], picture: Picture) -> Position {
  claim if succeeds {
    formations[result.formation].layout == picture.layout and every spot in 0..dancer_count {
      dancer.names[result.dancers[spot]] == picture.labels[spot]
    }
  }

  dancers = dancer.arrangement_of(picture.labels) else fail PositionError.not_everyone
  formation = formations.find_where(known => known.layout == picture.layout)
    else fail PositionError.unknown_formation
  Position { formation, dancers }
}

pub fn Book.picture_of(self, position: Position) -> Picture {
  var labels: [Str; dancer_count] = [""; dancer_count]
  for spot, number in position.dancers { labels[spot] = dancer.names[number] }
  Picture { layout: @formations[position.formation].layout, labels }
}

pub fn Book.find_figure(self, name: Str) -> Size? { @figure_numbers.get(key_of(name)) }

// Spacing, case and invisible characters make no difference to a name, and nor does the way that an
// accent was typed.
pub fn key_of(name: Str) -> Text {
  if name.is_ascii() { return unicode.name_key(tidy(name)) }
  unicode.name_key(tidy(unicode.split_where(name, is_invisible).join("")))
}

pub fn is_blank(name: Str) -> Bool {
  unicode.trim_where(name, letter => letter.is_space() or is_invisible(letter)).is_empty()
}

// These include all that `as_printed` leaves out.
fn is_invisible(letter: Char) -> Bool { unicode.is_default_ignorable(letter) }

pub fn is_same_name(a: Str, b: Str) -> Bool { a == b or key_of(a) == key_of(b) }

// Formatting a name as a table's cell makes any control characters safe to print, and leaves out
// the marks that set the direction of text.
pub fn as_printed(name: Str) -> Text {
  if name.bytes.all(byte => byte is ' '..='~') { return name }
  unicode.format_table([["{name}", "|"]], []).trim_suffix("  |\n")
}

pub fn tidy(name: Str) -> Text { unicode.words(name).join(" ") }
