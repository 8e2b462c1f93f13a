// These tests run the real main on a simulated machine.
import server/scenarios { CommandResult, run_command, write_file }
import ./samples

pub fn with_tool(scene: fn()) {
  scenarios.run(main, autostart: false, () => {
    write_file("book", samples.squares_text())
    write_file("class", samples.beginners_text())
    scene()
  })
}

pub fn last_line(result: CommandResult) -> (Int, Text) {
  (result.exit_code, result.stdout.lines().last() else "")
}

pub fn refusal(message: Str) -> CommandResult {
  CommandResult { exit_code: 2, stderr: "call-home: {message}\n" }
}

// This starts where a square thru by the heads leaves the dancers.
pub const box = `--at "L4> F3< L3> F2< / F4> L1< F1> L2<"`

// This class knows just enough to get home from that box, whichever hand was used last.
pub const homeward_class = "dosado\nallemande left\nswing"

// This class can also circle at home, and go out to the box.
pub const round_trip_class = "circle left\nheads square thru\ndosado\nallemande left\nswing"

// This class can also change the couples' places and partners, so a square needn't be home.
pub const mixing_class = """
  circle left
  heads square thru
  heads lead right
  heads right and left thru
  four followers chain
  dosado
  allemande left
  swing
  promenade a quarter
  """

test "ways home after some calls" with scenarios {
  expected = """
    Formation: boxes, after the right hand
      L4> F3< L3> F2<
      F4> L1< F1> L2<

    Way 1, in 16 beats
       1-8  allemande left  L  -> ring
      9-16  swing              -> home

    Way 2, in 24 beats
       1-8  allemande left         L  -> ring
      9-24  promenade all the way     -> home

    """
  with_tool(() => {
    expect run_command("book class -n 2 --last-hand right {box}")
      == CommandResult { stdout: expected }
    calls = "heads square thru, square thru three, trade by, square thru three, trade by"
    expect run_command("book class -n 2 --after \"{calls}\"")
      == CommandResult { stdout: expected.replace(", after the right hand", "") }
  })
}

test "a dosado frees the hand that has just been used" with scenarios {
  expected = """
    Formation: boxes, after the left hand
      L4> F3< L3> F2<
      F4> L1< F1> L2<

    Way 1, in 22 beats
        1-6  dosado             -> boxes
       7-14  allemande left  L  -> ring
      15-22  swing              -> home

    """
  with_tool(() => {
    start = each(`-a "heads square thru"`, "{box} --last-hand left")
    expect run_command("book class {start} -n 1") == CommandResult { stdout: expected }
    expect run_command("book class {start} -a dosado") == run_command("book class {box}")

    // A second dosado would be a useless loop.
    write_file("class", homeward_class)
    expect run_command("book class {start}") == CommandResult { stdout: expected }
  })
}

test "an alternative is offered though another way on from it would loop" with scenarios {
  expected = """
    Way 3, in 32 beats
        1-8  allemande left       L  -> ring
       9-12  promenade a quarter     -> square
      13-16  heads lead right        -> boxes
      17-24  allemande left       L  -> ring
      25-32  swing                   -> home

    """
  with_tool(() => {
    calls = "heads lead right, allemande left, promenade three quarters"
    expect run_command("book class --after \"{calls}\"").stdout.ends_with(expected)
  })
}

test "a phrase may use a hand again after a figure without hands" with scenarios {
  expected = """
    Way 1, in 32 beats
        1-8  allemande left  L  -> ring
       9-16  swing              -> home
      17-24  allemande left  L  -> ring
      25-32  swing              -> home

    """
  with_tool(() => {
    write_file("class", "allemande left\nswing")
    expect run_command("book class -b 32").stdout.ends_with(expected)
  })
}

test "a second --after adds to the first" with scenarios {
  with_tool(() => {
    expect run_command(`book class -a "four followers chain" --after "heads lead right"`)
      == run_command(`book class --after "four followers chain, heads lead right"`)
    expect run_command(`book class --after "heads lead right" --after "circle left"`)
      == refusal("'circle left' can't start from 'boxes'")

    write_file("class", "dosado\nallemande left\nswing\nfour followers chain")
    calls = `--after "four followers chain" -a "heads square thru, dosado"`
    expect last_line(run_command("book class -n 1 {calls}"))
      == (0, "  17-24  four followers chain  RL  -> home")
  })
}

// The first few keep the set in a square, so most lists get some way before they're refused.
table Called | text: Str {
  chain      | "four followers chain"
  heads_thru | "heads right and left thru"
  sides_thru | "sides right and left thru"
  circle     | "circle left"
  nothing    | ""
  lead_right | "heads lead right"
  unknown    | "twirl"
}

// Each ends one quoted list and begins another, apart from the comma.
table Separator | text: Str {
  comma         | ", "
  short         | `" -a "`
  long          | `" --after "`
  joined        | `" -p --after="`
}

test "every figure is counted, however the list is split among the options" (
  calls: [(Separator, Called); 4],
) with scenarios {
  split = calls.map(((separator, called)) => "{separator.text}{called.text}").join("")
  whole = calls.map(((_, called)) => "{called.text}").join(",")
  with_tool(() => {
    expect run_command("book class -p -a \"{split}\"")
      == run_command("book class -p -a \"{whole}\"")
  })
}

test "a phrase, with pictures" with scenarios {
  expected = """
    Formation: boxes
      L4> F3< L3> F2<
      F4> L1< F1> L2<

    Way 1, in 16 beats
       1-8  allemande left  L  -> ring
                .   F3> L3< .
                L4v .   .   F2v
                F4^ .   .   L2^
                .   L1> F1< .
      9-16  swing              -> home
                .   F3v L3v .
                L4> .   .   F2<
                F4> .   .   L2<
                .   L1^ F1^ .

    """
  with_tool(() => {
    expect run_command("book class {box} --beats 16 -p") == CommandResult { stdout: expected }
  })
}

test "each reason for having nothing to offer" with scenarios {
  with_tool(() => {
    expect last_line(run_command("book class")) == (0, "Everyone is home.")
    expect last_line(run_command("book class {box} -b 15"))
      == (1, "No way home takes exactly 15 beats. The quickest takes 16.")
    expect last_line(run_command("book class {box} -b 19"))
      == (1, "No way home takes exactly 19 beats. Try 16 or 22.")

    write_file("class", "allemande left\nswing")
    expect last_line(run_command("book class {box} -b 200"))
      == (1, "No way home takes exactly 200 beats. Try 192 or 208.")
    expect last_line(run_command("book class {box} --last-hand left"))
      == (1, "Every way home that this class knows would use the same hand twice running.")

    write_file("class", homeward_class)
    expect last_line(run_command("book class {box} --last-hand left -b 16"))
      == (1, "No way home takes exactly 16 beats. The quickest takes 22.")

    write_file("class", "swing")
    expect last_line(run_command(`book class -a "allemande left" -b 200`))
      == (1, "No way home takes exactly 200 beats.")

    write_file("class", "")
    expect last_line(run_command("book class {box} {each("", "-b 16")}"))
      == (1, "There's no way home with the figures that this class knows.")
  })
}

test "bad input is refused, with its place" with scenarios {
  with_tool(() => {
    expect run_command("book class -a swing") == refusal("'swing' can't start from 'square'")
    expect run_command("book class --at L1v")
      == refusal("a picture needs 8 dancers, and this one has 1")
    expect run_command("book nobody") == refusal(`"nobody": no such file or folder`)
    expect run_command("class book") == refusal("class:2: 'circle' isn't a keyword")
    for option in ["-b 0", "-b 1025", "-b 65535", "-n 0", "--last-hand both"] {
      expect run_command("book class {option}").exit_code == 2
    }

    write_file("class", "swing\ntwirl")
    expect run_command("book class") == refusal("class:2: the book has no figure called 'twirl'")
    write_file("class", "twirl\tleft")
    expect run_command("book class")
      == refusal("class:1: the book has no figure called 'twirl left'")
    write_file("book", "")
    expect run_command("book class") == refusal("book: the book doesn't say where home is")
  })
}

test "the largest number of ways asks for all of them" with scenarios {
  with_tool(() => {
    expect run_command("book class {box} -n 9223372036854775807")
      == run_command("book class {box} -n 100")
  })
}

test "any number that's typed gets its answer, or is bad input" (number: Int) with scenarios {
  with_tool(() => {
    write_file("class", "allemande left\nswing")
    ways = run_command("book class {box} --ways={number}")
    expect last_line(ways)
      == if number >= 1 { (0, "  9-16  swing              -> home") } else { (2, "") }

    write_file("class", "circle left")
    is_phrase = 1 <= number <= 1024
    phrase = run_command("book class --beats={number}")
    expect phrase.exit_code == if is_phrase { Int(number % 16 != 0) } else { 2 }
    reply: Text = if is_phrase {
      phrase.stdout
    } else {
      "Not done: a phrase has from 1 to 1024 beats\n"
    }

    expect run_command("book class -l", input: ":beats {number}").stdout.ends_with("{reply}\n> \n")
  })
}

test "a phrase has at most 1024 beats, and no longer one is suggested" with scenarios {
  with_tool(() => {
    write_file("class", "heads right and left thru")
    for beats in [1025, 61_690] {
      expect run_command("book class -b {beats}")
        == refusal("--beats must be 1 to 1024 (see --help)")
      expect run_command("book class -l", input: ":beats {beats}").stdout
        .ends_with("Not done: a phrase has from 1 to 1024 beats\n\n> \n")
    }

    expect last_line(run_command("book class -b 1024"))
      == (1, "No way home takes exactly 1024 beats. Try 1020.")
    expect run_command("--help").stdout.contains("(1 to 1024)")
  })
}

// A row of dancers with a gap after the first. Each is a different formation.
fn row_with_gap(gap: Size, labels: Str) -> Text {
  cells = labels.split(' ').map(label => "{label}^")
  "{cells[0]} {". ".repeat(gap)}{cells[1..].join(" ")}"
}

// Its one figure has to be danced 270 times to go right round.
pub fn long_loop_book(beats: Int) -> Text {
  var text = ""
  for gap in 0..18 {
    text.add("formation gap {gap}\n{row_with_gap(gap, " ".repeat(7))}\n")
  }

  text.add("home\n{row_with_gap(0, "L1 F1 L2 F2 L3 F3 L4 F4")}\n")
  text.add("figure creep\nbeats {beats}\nhands none\n")
  letters = "a b c d e f g h"
  for gap in 0..18 {
    after = row_with_gap((gap + 1) % 18, if gap == 0 { "b c a e f g h d" } else { letters })
    text.add("from gap {gap}\n{row_with_gap(gap, letters)} | {after}\n")
  }

  text
}

test "a way that's too long for the table is bad input, and one that just fits is found"
    with scenarios {
  with_tool(() => {
    write_file("class", "creep")
    write_file("book", long_loop_book(243))
    expect last_line(run_command("book class -a creep")) == (0, "  65125-65367  creep    -> home")
    expect last_line(run_command("book class -a creep -b 1024"))
      == (1, "No way home takes exactly 1024 beats. The quickest takes 65367.")
    write_file("book", long_loop_book(244))
    expect run_command("book class -a creep")
      == refusal("some way home is longer than the 65534 beats that fit")
  })
}

test "having no way at all comes before the music" with scenarios {
  question = "book class {box} --strain 5 --last-hand left {each("", "-b 20")}"
  with_tool(() => {
    write_file("class", "allemande left\nswing")
    expect last_line(run_command(question))
      == (1, "Every way home that this class knows would use the same hand twice running.")
    write_file("class", "swing")
    expect last_line(run_command(question))
      == (1, "There's no way home with the figures that this class knows.")
  })
}
