// Choosing the figure that every way begins with: --first.
import server/scenarios { CommandResult, run_command, write_file }
import ../main { last_line, long_loop_book, refusal, round_trip_class, with_tool }

test "a chosen figure begins every way, even from home" with scenarios {
  expected = """
    Formation: square, count 0
      .   F3v L3v .
      L4> .   .   F2<
      F4> .   .   L2<
      .   L1^ F1^ .

    Way 1, in 32 beats
       1-10  heads square thru  RLRL  -> boxes
      11-16  dosado                   -> boxes
      17-24  allemande left     L     -> ring
      25-32  swing                    -> home

    """
  with_tool(() => {
    write_file("class", round_trip_class)
    chosen = `--first "Heads  Square Thru"`
    expect run_command("book class {each("", "--first swing")} {chosen} --strain 16")
      == CommandResult { stdout: expected }
    expect last_line(run_command("book class {chosen}"))
      == last_line(CommandResult { stdout: expected })
  })
}

test "a chosen figure that's a way home by itself is the only way" with scenarios {
  expected = """
    Formation: ring, after the left hand
      .   F3> L3< .
      L4v .   .   F2v
      F4^ .   .   L2^
      .   L1> F1< .

    Way 1, in 8 beats
      1-8  swing    -> home

    """
  with_tool(() => {
    write_file("class", round_trip_class)
    expect run_command(`book class --after "allemande left" --first swing`)
      == CommandResult { stdout: expected }
    expect run_command("book class --first \"circle left\" {each("", "--strain 8")}").stdout
      .ends_with("\n\nWay 1, in 16 beats\n  1-16  circle left    -> home\n")

    // Partway through a strain, getting home isn't yet a way.
    expect run_command(`book class --first "circle left" --strain 32`).stdout
      .contains("Way 2, in 32 beats")
  })
}

test "a chosen figure's beats count toward the phrase" with scenarios {
  expected = """
    Formation: square
      .   F3v L3v .
      L4> .   .   F2<
      F4> .   .   L2<
      .   L1^ F1^ .

    Way 1, in 38 beats
       1-16  circle left        -> home
      17-24  allemande left  L  -> ring
      25-30  dosado             -> ring
      31-38  swing              -> home

    """
  with_tool(() => {
    write_file("class", round_trip_class)
    expect run_command(`book class --first "circle left" --beats 38 -n 5`)
      == CommandResult { stdout: expected }

    // It has been used, so other figures are favored over a second one.
    expect last_line(run_command(`book class --first "circle left" --beats 32 -n 1`))
      == (0, "  25-32  swing              -> home")
  })
}

test "a chosen figure's beats count toward the 1024 that fit the music" with scenarios {
  with_tool(() => {
    write_file("class", "creep")
    write_file("book", long_loop_book(4))
    question = "book class --strain 4 --first creep -a"
    expect last_line(run_command("{question} {"creep,".repeat(14)}"))
      == (0, "  1077-1080  creep    -> home")
    expect last_line(run_command("{question} {"creep,".repeat(13)}"))
      == (1, "No way home that begins with 'creep' fits the music.")

    // Without the music, the way may be longer than any in the table.
    write_file("book", long_loop_book(243))
    expect last_line(run_command("book class --first creep"))
      == (0, "  65368-65610  creep    -> home")
  })
}

test "no way begins with a figure that breaks a rule or leads nowhere" with scenarios {
  expected = """
    Formation: boxes, after the left hand
      L4> F3< L3> F2<
      F4> L1< F1> L2<

    No way home begins with 'swing'.

    """
  question = `book class --after "heads square thru"`
  options = each("", "-b 1", "-b 32", "--strain 16", "--strain 5 -b 20")
  with_tool(() => {
    write_file("class", round_trip_class)
    expect run_command("{question} --first SWING")
      == CommandResult { exit_code: 1, stdout: expected }

    // One can't start here, one repeats the hand and one is untaught.
    for name in ["swing", "allemande left", "pass thru"] {
      expect last_line(run_command("{question} {options} --first \"{name}\""))
        == (1, "No way home begins with '{name}'.")
    }

    // This one can be danced, but then the class is stuck, with or without a hand to spare.
    write_file("class", each("heads square thru", "heads square thru\nallemande left\nswing"))
    expect last_line(run_command("book class {options} --first \"heads square thru\""))
      == (1, "No way home begins with 'heads square thru'.")
  })
}

test "suggested lengths are for ways that begin with the chosen figure" with scenarios {
  expected = """
    Formation: square
      .   F3v L3v .
      L4> .   .   F2<
      F4> .   .   L2<
      .   L1^ F1^ .

    No way home that begins with 'heads square thru' takes exactly 36 beats. Try 32 or 38.

    """
  with_tool(() => {
    write_file("class", round_trip_class)
    question = `book class --first "heads square thru"`
    refused = "No way home that begins with 'heads square thru' takes exactly"
    expect run_command("{question} --beats 36") == CommandResult { exit_code: 1, stdout: expected }
    expect last_line(run_command("{question} --beats 38 --strain 16"))
      == (1, "{refused} 38 beats. Try 32 or 48.")
    for beats in [2, 10, 16] {
      expect last_line(run_command("{question} --beats {beats} {each("", "--strain 16")}"))
        == (1, "{refused} {beats} beats. The quickest takes 32.")
    }
  })
}

test "a chosen figure that isn't in the book is bad input" with scenarios {
  name = each("grand square", "", "dosado, swing")
  with_tool(() => {
    expect run_command("book class --first \"{name}\" {each("", "--live")}")
      == refusal("the book has no figure called '{name}'")
  })
}
