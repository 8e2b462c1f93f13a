// The wait that's suggested when no way fits the music.
import server/scenarios { CommandResult, run_command, write_file }
import ../main { box, homeward_class, last_line, round_trip_class, with_tool }

test "if no way fits the music, the shortest wait that helps is suggested" with scenarios {
  expected = """
    Formation: square, count 42
      .   F3v L3v .
      L4> .   .   F2<
      F4> .   .   L2<
      .   L1^ F1^ .

    No way home fits the music. Try waiting 6 beats.

    """
  with_tool(() => {
    write_file("class", "circle left\nallemande left\nswing\ndosado")
    calls = `--after "allemande left, swing, allemande left, swing"`
    expect run_command("book class --strain 16 --count 10 -n 5 {calls} {each("", "-b 16")}")
      == CommandResult { exit_code: 1, stdout: expected }
    expect run_command("book class --strain 16 --count 10 -n 5 {calls} -b 6")
      == CommandResult { exit_code: 1, stdout: expected.replace(" Try waiting 6 beats.", "") }

    // Being home when the wait ends a strain is enough.
    write_file("class", "")
    expect last_line(run_command("book class --strain 16 --count 15"))
      == (1, "No way home fits the music. Try waiting 1 beat.")
    expect last_line(run_command("book class --strain 64 --count 1"))
      == (1, "No way home fits the music. Try waiting 63 beats.")

    // Waiting frees no hand, and a dosado of 6 beats has no place in strains of 4.
    write_file("class", homeward_class)
    expect last_line(run_command("book class {box} --strain 4 --count 1"))
      == (1, "No way home fits the music. Try waiting 3 beats.")
    expect last_line(run_command("book class {box} --strain 4 --count 1 --last-hand left"))
      == (1, "No way home fits the music.")
  })
}

test "with a phrase, the suggested wait is one after which the phrase fits" with scenarios {
  question = `book class --after "heads square thru" --strain 16`
  refused = "No way home fits the music."
  with_tool(() => {
    expect last_line(run_command("{question} --count 1 --beats 32"))
      == (1, "{refused} Try waiting 5 beats.")
    expect run_command("{question} --count 6 --beats 32").exit_code == 0
    expect last_line(run_command("{question} --count 1")) == (1, "{refused} Try waiting 1 beat.")
    expect last_line(run_command("{question} --count 1 --beats 31")) == (1, refused)

    live = run_command("{question} --count 1 --live", input: ":beats 32\n:wait 5\n:beats 32\n")
    replies = live.stdout.split_text("\n> \n")
    expect replies[1].ends_with("Try waiting 5 beats.\n")
    expect replies[3].contains("Way 1, in 32 beats")

    write_file("class", round_trip_class)
    expect last_line(run_command("{question} --first dosado --count 14 --beats 20"))
      == (1, "No way home that begins with 'dosado' fits the music.")
  })
}

test "a suggested wait is for ways that begin with the chosen figure" with scenarios {
  expected = """
    Formation: boxes, after the left hand, count 24
      L4> F3< L3> F2<
      F4> L1< F1> L2<

    No way home that begins with 'dosado' fits the music. Try waiting 2 beats.

    """
  with_tool(() => {
    write_file("class", round_trip_class)
    question = `book class --after "heads square thru" --first dosado --strain 16 --count 14`
    expect run_command("{question} {each("", "-b 22")}")
      == CommandResult { exit_code: 1, stdout: expected }
    expect run_command("{question} -b 24")
      == CommandResult { exit_code: 1, stdout: expected.replace(" Try waiting 2 beats.", "") }

    // Other ways fit in both of these.
    expect last_line(run_command(`book class --first "circle left" --strain 16 --count 8`))
      == (1, "No way home that begins with 'circle left' fits the music. Try waiting 8 beats.")
    expect last_line(run_command("book class {box} --first dosado --strain 4"))
      == (1, "No way home that begins with 'dosado' fits the music.")
  })
}
