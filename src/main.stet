// call-home BOOK CLASS [OPTIONS]
//
// Reads the teacher's two files, and prints ways home. README.md has the details.
import cli
import io
import system
import ./book_reader { Mistake }
import ./caller { Caller }
import ./distance
import ./figure { Hand }
import ./music { SetCount, Strain, TypedPhrase }
import ./question { Floor, Question }
import ./report { Reporter, Style, WayCount }
import ./session { Session }
import ./tracking { Refusal }

// Finds sequences of figures that bring eight dancers home.
data CommandLine {
  book: cli.File,       // the formations and figures
  class: cli.File,      // the figures that the class knows, one on each line
  at: Text?,            // start from this picture, with / between its rows, and not from home
  last_hand: Hand?,     // the hand that was used last, at the start
  after: List<Text>,    // the figures danced since the start, with commas between them
  first: Text?,         // offer only ways that begin with this figure
  beats: TypedPhrase?,  // fill a phrase of exactly this many beats
  strain: Strain?,      // offer only ways that fit strains of this many beats
  count: SetCount = 0,  // the beats that had gone by, at the start
  ways: WayCount = 3,   // offer up to this many ways
  pictures: Bool,       // draw the floor after each figure
  live: Bool,           // then follow the figures that are typed, and answer after each line
}

CommandLine is cli.Cli {
  book as "BOOK",
  class as "CLASS",
  at as "--at PICTURE",
  last_hand as "--last-hand",
  after as "-a --after FIGURES",
  first as "--first FIGURE",
  beats as "-b --beats",
  strain as "--strain",
  count as "--count",
  ways as "-n --ways",
  pictures as "-p --pictures",
  live as "-l --live"
}

data LostOutput { reason: Text }

fn read_file<T: Owned>(file: cli.File, parse: fn(Str) -> T fails Mistake) -> T {
  text = io.read_text(file.path()) catch e { fail Refusal { message: "{e}" } }
  parse(text) catch mistake {
    place = if mistake.line is some(line) { "{file}:{line}" } else { "{file}" }
    fail Refusal { message: "{place}: {mistake.message}" }
  }
}

fn print(text: Str) {
  io.with_stdout(add => add(text)) catch e { fail LostOutput { reason: "{e}" } }
}

fn run(options: CommandLine) -> u8 {
  book = read_file(options.book, text => book_reader.read_book(text))
  taught = read_file(options.class, text => book_reader.read_class(text, book))
  position = if options.at is some(drawn) { tracking.read_position(book, drawn) } else { book.home }
  CommandLine { last_hand, count, strain, .. } = options
  start = Floor { position, last_hand, count, strain }
  floor = tracking.follow_calls(book, start, options.after.join(","))
  first = if options.first is some(name) { tracking.read_figure(book, name) } else { none }

  var caller = Caller.new(book, taught) catch _ {
    fail Refusal { message: "some way home is longer than the {distance.max_beats} beats that fit" }
  }

  style = Style { way_count: options.ways, has_pictures: options.pictures }
  reporter = Reporter.new(caller.book, style)
  answer = reporter.answer(edit caller, Question { floor, phrase: options.beats, first })
  print(answer.text)
  if not options.live {
    return if answer.has_way { 0 } else { 1 }
  }

  converse(Session.new(caller, reporter, floor))
  0
}

const output_batch_bytes = 32 * 1024

// Replies to lines that have arrived together are printed together, but always before waiting.
fn converse(take live: Session) {
  var input = io.stdin(), output = "\n{session.help}\n\n> "
  var lines_read = 0, lines_waiting = 0
  loop {
    if output.size >= output_batch_bytes or lines_waiting == 0 {
      print(output)
      output.clear()
    }

    typed = input.read_line() catch e { fail Refusal { message: "{e}" } }
    line = typed else break
    lines_waiting = if lines_waiting > 0 {
      lines_waiting - 1
    } else {
      input.buffered().count(byte => byte == '\n')
    }

    live.prepare(lines_read, lines_waiting)
    lines_read += 1
    output.add("\n{live.reply(line.utf8_lossy())}\n> ")
  }

  print("\n")
}

fn main() -> u8 {
  options = cli.read<CommandLine>("call-home") catch e { return cli.report(e) }
  run(options) catch failure {
    match failure {
      // The library escapes every other control character.
      Refusal(refusal) =>
        io.report(2, "call-home: {system.unquoted_line(refusal.message.replace("\t", " "))}")
      LostOutput(lost) =>
        io.report(3, "call-home: output was lost: {system.unquoted_line(lost.reason)}")
    }
  }
}
