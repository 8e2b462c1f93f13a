// The teacher's book of formations and figures. src/book_reader.stet reads it from a file.
import ./dancer
import ./figure { Figure, Position }
import ./picture { Layout, Picture }

pub data Formation { name: Text, layout: Layout }

// `formations` has an entry for each way round that a formation can be turned.
pub data Book { formations: List<Formation>, figures: List<Figure>, home: Position }

pub type PositionError = not_everyone | unknown_formation

pub table PositionError.message(self) -> Str {
  :not_everyone      => "the picture has to name each of L1 to L4 and F1 to F4 once"
  :unknown_formation => "the book has no formation with these spots and facings"
}

pub fn find_formation(formations: [Formation], layout: Layout) -> Size? {
  formations.find_where(formation => formation.layout == layout)
}

pub fn position_of(formations: [Formation], picture: Picture) -> Position {
  dancers = dancer.arrangement_of(picture.labels) else fail PositionError.not_everyone
  formation = find_formation(formations, picture.layout) else fail PositionError.unknown_formation
  Position { formation, dancers }
}

pub fn Book.picture_of(self, position: Position) -> Picture {
  Picture {
    layout: @formations[position.formation].layout,
    labels: position.dancers.map(number => dancer.names[number]),
  }
}

pub fn Book.find_figure(self, name: Str) -> Size? {
  @figures.find_where(figure => is_same_name(figure.name, name))
}

// Spacing makes no difference to a name, and nor does the case of A to Z.
pub fn is_same_name(a: Str, b: Str) -> Bool { tidy(a).equals_no_case_ascii(tidy(b)) }

pub fn tidy(name: Str) -> Text { name.words().list().join(" ") }
