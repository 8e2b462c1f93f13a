// Pictures of the floor, seen from above. Each cell is a label and then an arrow for the way that
// the dancer faces, or a period for an empty place:
//
//     .  av bv .
//     c> .  .  d<

pub const dancer_count = 8

// The cases are in clockwise order.
pub table Facing | arrow: Str {
  up             | "^"
  right          | ">"
  down           | "v"
  left           | "<"
}

pub data Spot { row: Int, column: Int, facing: Facing }

// A formation's spots in reading order, with the topmost in row 0 and the leftmost in column 0. So
// two drawings of one formation have equal layouts, wherever they are on the page.
pub type Layout = [Spot; dancer_count]

// A place in a layout.
pub type SpotNumber = u8 where it < dancer_count

// labels[i] is written at layout[i].
pub data Picture { layout: Layout, labels: [Str; dancer_count] }

pub type PictureError = no_arrow(Text) | wrong_count(Int)

pub fn PictureError.message(self) -> Text {
  match self {
    :no_arrow(cell) => "'{cell}' should be a period, or end with one of ^ > v <"
    :wrong_count(count) => "a picture needs {dancer_count} dancers, and this one has {count}"
  }
}

const corner = Spot { row: 0, column: 0, facing: :up }

const facings_by_arrow: List<Facing?> =
  List.filled_by(256, byte => { Facing.all.first_where(facing => facing.arrow[0] == byte) })

pub fn Picture.parse(rows: [Str]) -> Picture {
  var picture = Picture { layout: [corner; dancer_count], labels: [""; dancer_count] }, count = 0
  for row, line in rows {
    var column = -1
    for cell in line.words() {
      column += 1
      if cell == "." { continue }
      facing = facings_by_arrow[cell[cell.size - 1]] else fail PictureError.no_arrow(cell)
      if count < dancer_count {
        picture.layout[count] = Spot { row, column, facing }
        picture.labels[count] = cell[..cell.size - 1]
      }

      count += 1
    }
  }

  if count != dancer_count { fail PictureError.wrong_count(count) }
  move_to_corner(edit picture.layout)
  picture
}

// Returns the layout after the whole floor has made a quarter turn clockwise, and the new number of
// each spot.
pub fn turned(layout: Layout) -> (Layout, [SpotNumber; dancer_count]) {
  var result = copy layout, numbers: [SpotNumber; dancer_count] = [0; dancer_count]
  for i, spot in layout {
    number = layout.count(other => (other.column, spot.row) < (spot.column, other.row))
    facing = Facing.all[(Int(spot.facing) + 1) % 4]
    result[number] = Spot { row: spot.column, column: -spot.row, facing }
    numbers[i] = u8(number)
  }

  move_to_corner(edit result)
  (result, numbers)
}

// Adds a line for each row of the picture, with the columns lined up.
pub fn Picture.draw(self, indent: Str, edit text: Text) {
  var width = 0, cell_width = 0
  for i, spot in @layout {
    width = max(width, spot.column + 1)
    cell_width = max(cell_width, @labels[i].size + 1)
  }

  var next = 0
  for row in 0..=@layout[dancer_count - 1].row {
    text.add(indent)
    line_start = text.size
    for column in 0..width {
      while text.size < line_start + column * (cell_width + 1) { text.push(' ') }
      if @layout.get(next) is some(spot) and spot.row == row and spot.column == column {
        text.add("{@labels[next]}{spot.facing.arrow}")
        next += 1
      } else {
        text.push('.')
      }
    }

    text.push('\n')
  }
}

fn move_to_corner(edit layout: Layout) {
  var top = layout[0].row, left = layout[0].column
  for spot in layout { left = min(left, spot.column) }
  for edit spot in layout {
    (spot.row, spot.column) = (spot.row - top, spot.column - left)
  }
}
