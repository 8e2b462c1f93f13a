// Follows the teacher while she improvises, and answers after each line from the same tables.
import printf
import ./caller { Caller }
import ./figure { Hand }
import ./music { SetCount, Strain, TypedPhrase, Wait }
import ./question { Floor, Question }
import ./report { Reporter }
import ./tracking { Refusal }

pub const help = "Type the figures as you call them, or :first FIGURE, :beats N, :strain N|none, :count N, :wait N, :undo, :home, :at PICTURE or :hand left|right|none."

// `earlier` has the floor from before each line that can be undone.
pub type Session { caller: Caller, reporter: Reporter, floor: Floor, earlier: List<Floor> }

pub fn Session.new(take caller: Caller, take reporter: Reporter, floor: Floor) -> Session {
  Session { caller, reporter, floor, earlier: [] }
}

pub fn Session.prepare(edit self, lines_read: Size, lines_waiting: Size) {
  @caller.prepare(lines_read, lines_waiting)
}

// A line that's refused changes nothing.
pub fn Session.reply(edit self, line: Str) -> Text {
  question = @obey(line.trim()) catch refusal {
    return "Not done: {printf.replace_control_chars(refusal.message)}\n"
  }

  @reporter.answer(edit @caller, question).text
}

// Does what the line says, and returns the question that it leaves to be answered.
fn Session.obey(edit self, line: Str) -> Question {
  claim if succeeds { result.floor == @floor }
  claim if fails { identical(self, old self) }

  // Choosing a figure moves nobody, counts nothing and leaves nothing to undo.
  claim if succeeds and result.first is not none { identical(self, old self) }

  command = line.words().first() else return Question { floor: @floor }
  rest = line.trim_prefix(command).trim()
  match (command, rest) {
    (":first", _) => {
      first = tracking.read_figure(@caller.book, rest)
      return Question { floor: @floor, first }
    }
    (":beats", _) => {
      phrase = read_beats(rest, n => TypedPhrase.of(n), phrase_limits)
      return Question { floor: @floor, phrase }
    }
    (":strain", "none") => @go_to(Floor { ..@floor, strain: none })
    (":strain", _) => {
      strain = read_beats(rest, n => Strain.of(n), strain_limits)
      @go_to(Floor { ..@floor, strain })
    }
    (":count", _) => {
      count = read_beats(rest, n => SetCount.of(n), count_limits)
      @go_to(Floor { ..@floor, count })
    }
    (":wait", _) => @go_to(@floor.after_waiting(read_beats(rest, n => Wait.of(n), wait_limits)))
    (":undo", "") => @floor = @earlier.pop()
      else fail Refusal { message: "there's nothing to undo" }
    (":home", "") =>
      @go_to(Floor { ..@floor, position: @caller.book.home, last_hand: none, count: 0 })
    (":at", _) => {
      position = tracking.read_position(@caller.book, rest)
      @go_to(Floor { ..@floor, position, last_hand: none })
    }
    (":hand", "left" | "right" | "none") => {
      @go_to(Floor { ..@floor, last_hand: Hand.from_name(rest) })
    }
    _ if command.starts_with(":") => fail Refusal { message: "that isn't a command. {help}" }
    _ => @go_to(tracking.follow_calls(@caller.book, @floor, line))
  }

  Question { floor: @floor }
}

fn Session.go_to(edit self, floor: Floor) { @earlier.push(replace(edit @floor, floor)) }

const phrase_limits = "a phrase has from 1 to {music.max_phrase_beats} beats"
const strain_limits = "a strain has from 1 to {music.max_strain_beats} beats"
const count_limits = "the count can be set from 0 to {music.max_set_count} beats"
const wait_limits = "a wait has from 1 to {music.max_wait_beats} beats"

// Anything but a number that's in range is refused, with the limits as its message.
fn read_beats<T: Owned>(text: Str, in_range: fn(Int) -> T?, limits: Str) -> T {
  number = text.parse_digits(10) else fail Refusal { message: limits }
  in_range(number) else fail Refusal { message: limits }
}
