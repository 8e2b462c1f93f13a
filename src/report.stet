// Words the answer for the teacher.
import unicode
import ./book { Book }
import ./caller { Caller, PhraseBeats }
import ./figure { Position }
import ./referee { Floor, Way }

pub type WayCount = Int where it >= 1, "has to be at least 1"

pub data Style { way_count: WayCount, has_pictures: Bool }

pub data Report { text: Text, has_way: Bool }

pub fn answer(edit caller: Caller, floor: Floor, phrase: PhraseBeats?, style: Style) -> Report {
  var text = describe_floor(caller.book, floor)
  if phrase is none and floor.position == caller.book.home {
    return Report { text: text + "\nEveryone is home.\n", has_way: true }
  }

  ways = caller.ways(floor, phrase.map(beats => Size(beats)), style.way_count)
  for index, way in ways {
    beats = referee.total_beats(caller.book, way)
    text.add("\nWay {index + 1}, in {in_beats(beats)}\n")
    text.add(describe_way(caller.book, way, style.has_pictures))
  }

  if ways.is_empty() { text.add("\n{explain_no_way(edit caller, floor, phrase)}\n") }
  Report { text, has_way: not ways.is_empty() }
}

// There are no commas, since the teacher may type the number back in.
fn in_beats(count: Int) -> Text {
  if count == 1 { "1 beat" } else { "{count} beats" }
}

fn describe_floor(book: Book, floor: Floor) -> Text {
  hand = if floor.last_hand is some(last) { ", after the {last} hand" } else { "" }
  "Formation: {formation_name(book, floor.position)}{hand}\n{draw(book, floor.position, "  ")}"
}

fn formation_name(book: Book, position: Position) -> Str {
  book.formations[position.formation].name
}

fn draw(book: Book, position: Position, indent: Str) -> Text {
  book.picture_of(position).rows().map(row => "{indent}{row}\n").join("")
}

// Each figure has a line, with its counts, its name, its hands and the formation that it ends in.
fn describe_way(book: Book, way: Way, has_pictures: Bool) -> Text {
  var rows = List<List<Text>>(), count = 0
  for step in way {
    figure = book.figures[step.figure]
    hands = figure.hands.map(hand => if hand == :left { "L" } else { "R" }).join("")
    end = if step.after == book.home { "home" } else { formation_name(book, step.after) }
    rows.push(["{count + 1}-{count + figure.beats}", figure.name, hands, "-> {end}"])
    count += figure.beats
  }

  table_text = unicode.format_table(rows, [:right])
  var text = ""
  for i, line in table_text.lines() {
    text.add("  {line}\n")
    if has_pictures { text.add(draw(book, way[i].after, " ".repeat(12))) }
  }

  text
}

fn explain_no_way(edit caller: Caller, floor: Floor, phrase: PhraseBeats?) -> Text {
  fewest = caller.fewest_beats(floor) else {
    if caller.fewest_beats(Floor { ..floor, last_hand: none }) is none {
      return "There's no way home with the figures that this class knows."
    }

    return "Every way home that this class knows would use the same hand twice running."
  }

  beats = phrase else panic("there's a way, so only a phrase can have ruled it out")
  refusal = "No way home takes exactly {in_beats(beats)}."
  if beats < fewest { return "{refusal} The quickest takes {fewest}." }
  match caller.nearest_phrases(floor, beats) {
    [] => refusal
    nearest => "{refusal} Try {nearest.map(length => "{length}").join(" or ")}."
  }
}
