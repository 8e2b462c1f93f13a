// What the tests in src/command share. Each file there covers one subject, by running the real main
// on a simulated machine.
import server/scenarios { CommandResult, write_file }
import ./samples

// The files "book" and "class" start as the example book and the beginners.
pub fn with_tool(scene: fn()) {
  scenarios.run(main, autostart: false, () => {
    write_file("book", samples.squares_text())
    write_file("class", samples.beginners_text())
    scene()
  })
}

pub fn last_line(result: CommandResult) -> (Int, Text) {
  (result.exit_code, result.stdout.lines().last() else "")
}

pub fn refusal(message: Str) -> CommandResult {
  CommandResult { exit_code: 2, stderr: "call-home: {message}\n" }
}

// This starts where a square thru by the heads leaves the dancers.
pub const box = `--at "L4> F3< L3> F2< / F4> L1< F1> L2<"`

// This class knows just enough to get home from that box, whichever hand was used last.
pub const homeward_class = "dosado\nallemande left\nswing"

// This class can also circle at home, and go out to the box.
pub const round_trip_class = "circle left\nheads square thru\ndosado\nallemande left\nswing"

// This class can also change the couples' places and partners, so a square needn't be home.
pub const mixing_class = """
  circle left
  heads square thru
  heads lead right
  heads right and left thru
  four followers chain
  dosado
  allemande left
  swing
  promenade a quarter
  """

// A row of dancers with a gap after the first. Each is a different formation.
fn row_with_gap(gap: Size, labels: Str) -> Text {
  cells = labels.split(' ').map(label => "{label}^")
  "{cells[0]} {". ".repeat(gap)}{cells[1..].join(" ")}"
}

// Its one figure has to be danced 270 times to go right round.
pub fn long_loop_book(beats: Int) -> Text {
  var text = ""
  for gap in 0..18 {
    text.add("formation gap {gap}\n{row_with_gap(gap, " ".repeat(7))}\n")
  }

  text.add("home\n{row_with_gap(0, "L1 F1 L2 F2 L3 F3 L4 F4")}\n")
  text.add("figure creep\nbeats {beats}\nhands none\n")
  letters = "a b c d e f g h"
  for gap in 0..18 {
    after = row_with_gap((gap + 1) % 18, if gap == 0 { "b c a e f g h d" } else { letters })
    text.add("from gap {gap}\n{row_with_gap(gap, letters)} | {after}\n")
  }

  text
}
