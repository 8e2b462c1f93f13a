// Pictures of the floor, seen from above. Each cell is a label and then an arrow for the way that
// the dancer faces, or a period for an empty place:
//
//     .  av bv .
//     c> .  .  d<

pub const dancer_count = 8

// The cases are in clockwise order.
pub table Facing | arrow: Str {
  up             | "^"
  right          | ">"
  down           | "v"
  left           | "<"
}

pub data Spot { row: Int, column: Int, facing: Facing }

// A formation's spots in reading order, with the topmost in row 0 and the leftmost in column 0. So
// two drawings of one formation have equal layouts, wherever they are on the page.
pub type Layout = List<Spot> where it.size == dancer_count

// labels[i] is written at layout[i].
pub data Picture { layout: Layout, labels: List<Text> } where labels.size == dancer_count

pub type PictureError = no_arrow(Text) | wrong_count(Int)

pub fn PictureError.message(self) -> Text {
  match self {
    :no_arrow(cell) => "'{cell}' should be a period, or end with one of ^ > v <"
    :wrong_count(count) => "a picture needs {dancer_count} dancers, and this one has {count}"
  }
}

data Cell { spot: Spot, label: Text }

pub fn Picture.parse(rows: [Str]) -> Picture {
  var cells = List<Cell>()
  for row, line in rows {
    for column, cell in line.words().list() {
      if cell == "." { continue }
      facing = Facing.all.first_where(facing => cell.ends_with(facing.arrow))
        else fail PictureError.no_arrow(cell)
      cells.push(Cell { spot: Spot { row, column, facing }, label: cell.trim_suffix(facing.arrow) })
    }
  }

  if cells.size != dancer_count { fail PictureError.wrong_count(cells.size) }
  from_cells(cells)
}

// Returns the picture after the whole floor has made a quarter turn clockwise.
pub fn Picture.turned(self) -> Picture {
  from_cells(List.filled_by(dancer_count, i => {
    Spot { row, column, facing } = @layout[i]
    spot = Spot { row: column, column: -row, facing: Facing.all[(Int(facing) + 1) % 4] }
    Cell { spot, label: @labels[i] }
  }))
}

// Returns the rows of the picture, with the columns lined up.
pub fn Picture.rows(self) -> List<Text> {
  var height = 0, width = 0, cell_width = 0
  for i, spot in @layout {
    height = max(height, spot.row + 1)
    width = max(width, spot.column + 1)
    cell_width = max(cell_width, @labels[i].size + 1)
  }

  List.filled_by(height, row => {
    cells = List.filled_by(width, column => @cell_at(row, column).pad_end(cell_width))
    cells.join(" ").trim_end()
  })
}

fn Picture.cell_at(self, row: Int, column: Int) -> Text {
  i = @layout.find_where(spot => spot.row == row and spot.column == column) else return "."
  "{@labels[i]}{@layout[i].facing.arrow}"
}

fn from_cells(take cells: List<Cell>) -> Picture {
  require cells.size == dancer_count

  cells.sort_by(cell => (cell.spot.row, cell.spot.column))
  top = cells[0].spot.row
  var left = cells[0].spot.column
  for cell in cells { left = min(left, cell.spot.column) }

  Picture {
    layout: cells.map(cell => {
      Spot { ..cell.spot, row: cell.spot.row - top, column: cell.spot.column - left }
    }),
    labels: cells.map(cell => cell.label),
  }
}
