// Works out where the dancers are from what the teacher types.
import ./book { Book }
import ./figure { Position }
import ./picture { Picture }
import ./referee { Floor }

pub data Refusal { message: Text }

// Reads a picture on one line, with a slash between its rows.
pub fn read_position(of: Book, text: Str) -> Position {
  drawn = Picture.parse(text.split('/').list()) catch e { fail Refusal { message: e.message() } }
  book.position_of(of.formations, drawn) catch e { fail Refusal { message: e.message() } }
}

// Follows a list of figures, with commas between them. These have been danced already, so they may
// be untaught or awkward for the hands, but they have to be possible.
pub fn follow_calls(of: Book, start: Floor, calls: Str) -> Floor {
  var floor = start
  for name in calls.split(',') {
    if name.is_blank() { continue }
    number = of.find_figure(name)
      else fail Refusal { message: "the book has no figure called '{name.trim()}'" }
    called = of.figures[number]
    position = called.dance(floor.position) else fail impossible(of, number, floor.position)
    floor = Floor { position, last_hand: called.hand_after(floor.last_hand) }
  }

  floor
}

fn impossible(of: Book, number: Size, position: Position) -> Refusal {
  called = of.figures[number]
  formation = of.formations[position.formation].name
  if called.moves.any(move => move.from == position.formation) {
    return Refusal {
      message: "'{called.name}' needs other dancers on these spots of '{formation}'",
    }
  }

  Refusal { message: "'{called.name}' can't start from '{formation}'" }
}
