import ./figure { Position }
import ./model { Sketch }
import ./music { TypedPhrase, Strain }
import ./samples { squares }

fn plain_table(book: Book, way: Way, start: Size) -> Text {
  var rows = List<List<Text>>(), count = start
  for step in way {
    figure = book.figures[step.figure]
    hands = figure.hands.map(hand => if hand == :left { "L" } else { "R" }).join("")
    formation = book.formations[step.after.formation]
    end: Str = if step.after == book.home { "home" } else { formation.name }
    rows.push(["{count + 1}-{count + figure.beats}", figure.name, hands, "-> {end}"])
    count += figure.beats
  }

  unicode.format_table(rows, [:right]).lines().map(line => "  {line}\n").join("")
}

fn compare_with_plain(name: Str, figures: [u8], start: Size) {
  var book = squares(), text = ""
  (book.figures[0].name, book.formations[1].name) = (name, name)
  way = figures.map(n => referee.Step {
    figure: n % 6,
    after: Position { ..book.home, formation: n % 5 },
  })

  reporter = Reporter.new(book, Style { way_count: 1, has_pictures: false })
  reporter.describe_way(book, way, start, edit text)
  expect text == plain_table(book, way, start)
}

test "a way is laid out as the library's table is" (name: Text, figures: List<u8>, start: u16) {
  compare_with_plain("{name}.", figures, each(0, start))
}

test "a way with wide, invisible or unsafe characters is laid out as the library's table is" {
  name = each("舞踏", "e\u{301}", "a\u{1b}[2J", "a \u{200f}", "\u{200f}", "👩\u{200d}🔬", "long")
  compare_with_plain(name.repeat(each(1, 40)), [0, 1, 2, 6, 5], 0)
}

test "after a suggested wait, the same question isn't refused" (
  sketch: Sketch,
  strain: Strain,
  phrase: TypedPhrase?,
  first: u8?,
) {
  set_time_limit(120s)
  var caller = Caller.new(sketch.book(), sketch.taught())
  reporter = Reporter.new(caller.book, Style { way_count: 1, has_pictures: false })
  for count in 0..min(strain, 8) {
    floor = Floor { ..sketch.start(), count, strain }
    question = Question { floor, phrase, first: first.map(n => Size(n % 6)) }
    text = reporter.answer(edit caller, question).text
    advice = text.cut_text("Try waiting ").1 else continue
    wait = try advice.cut(' ').0.to_int()
    expect reporter.answer(edit caller, question.after_waiting(wait)).has_way
  }
}
