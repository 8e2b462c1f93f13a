// Works out where the dancers are from what the teacher types.
import ./book { Book }
import ./figure { Position }
import ./picture { Picture }
import ./question { Floor }

pub data Refusal { message: Text }

// A name that the teacher has typed, and its place in the book if it has one.
data Call { name: Str, figure: Size? }

// Reads a picture on one line, with a slash between its rows.
pub fn read_position(of: Book, text: Str) -> Position {
  drawn = Picture.parse(text.split('/').list()) catch e { fail Refusal { message: e.message() } }
  book.position_of(of.formations, drawn) catch e { fail Refusal { message: e.message() } }
}

// Returns the place in the book of the figure that has this name.
pub fn read_figure(of: Book, name: Str) -> Size { of.find_figure(name) else fail unknown(name) }

// Follows a list of figures, with commas between them. These have been danced already, so they may
// be untaught, awkward for the hands or out of time, but they have to be possible.
pub fn follow_calls(of: Book, start: Floor, calls: Str) -> Floor {
  claim if succeeds {
    followed(of, start, read_calls(of, calls)) == result
  } else {
    followed(of, start, read_calls(of, calls)) is none
  }

  var floor = start
  listed = read_calls(of, calls)
  for done, call in listed {
    invariant followed(of, start, listed[..done]) == floor

    proof stays_refused(of, start, listed, done + 1)
    number = call.figure else fail unknown(call.name)
    called = of.figures[number]
    position = called.dance(floor.position) else fail impossible(of, number, floor.position)
    count = floor.count + called.beats
    floor = Floor { ..floor, position, last_hand: called.last_hand(), count }
  }

  floor
}

fn read_calls(of: Book, calls: Str) -> List<Call> {
  calls.split(',')
    .filter(name => not book.is_blank(name))
    .map(name => Call { name, figure: of.find_figure(name) })
}

// Returns where the calls leave the dancers, or none if one of them can't be danced in its turn.
spec fn followed(of: Book, start: Floor, calls: [Call]) -> Floor? {
  call = calls.last() else return start
  before = try followed(of, start, calls[..calls.size - 1])
  called = try of.figures.get(try call.figure)
  Floor {
    position: try called.dance(before.position),
    last_hand: called.hands.last(),
    count: try Size.of(before.count + called.beats),
    strain: start.strain,
  }
}

proof fn stays_refused(of: Book, start: Floor, calls: [Call], done: Int) {
  require 0 <= done <= calls.size
  claim if followed(of, start, calls[..done]) is none { followed(of, start, calls) is none }
}

fn unknown(name: Str) -> Refusal {
  Refusal { message: "the book has no figure called '{name.trim()}'" }
}

fn impossible(of: Book, number: Size, position: Position) -> Refusal {
  called = of.figures[number]
  formation = of.formations[position.formation].name
  if called.moves.any(move => move.from == position.formation) {
    return Refusal {
      message: "'{called.name}' needs other dancers on these spots of '{formation}'",
    }
  }

  Refusal { message: "'{called.name}' can't start from '{formation}'" }
}
