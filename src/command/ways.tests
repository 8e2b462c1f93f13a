// The quickest ways home, and the reasons for having none.
import server/scenarios { CommandResult, run_command, write_file }
import ../main { box, homeward_class, last_line, with_tool }

test "the quickest ways are offered from a picture, or after some calls" with scenarios {
  expected = """
    Formation: boxes, after the right hand
      L4> F3< L3> F2<
      F4> L1< F1> L2<

    Way 1, in 16 beats
       1-8  allemande left  L  -> ring
      9-16  swing              -> home

    Way 2, in 24 beats
       1-8  allemande left         L  -> ring
      9-24  promenade all the way     -> home

    """
  with_tool(() => {
    expect run_command("book class -n 2 --last-hand right {box}")
      == CommandResult { stdout: expected }
    calls = "heads square thru, square thru three, trade by, square thru three, trade by"
    expect run_command("book class -n 2 --after \"{calls}\"")
      == CommandResult { stdout: expected.replace(", after the right hand", "") }
  })
}

test "a dosado frees the hand that has just been used" with scenarios {
  expected = """
    Formation: boxes, after the left hand
      L4> F3< L3> F2<
      F4> L1< F1> L2<

    Way 1, in 22 beats
        1-6  dosado             -> boxes
       7-14  allemande left  L  -> ring
      15-22  swing              -> home

    """
  with_tool(() => {
    start = each(`-a "heads square thru"`, "{box} --last-hand left")
    expect run_command("book class {start} -n 1") == CommandResult { stdout: expected }
    expect run_command("book class {start} -a dosado") == run_command("book class {box}")

    // A second dosado would be a useless loop.
    write_file("class", homeward_class)
    expect run_command("book class {start}") == CommandResult { stdout: expected }
  })
}

test "an alternative is offered though another way on from it would loop" with scenarios {
  expected = """
    Way 3, in 32 beats
        1-8  allemande left       L  -> ring
       9-12  promenade a quarter     -> square
      13-16  heads lead right        -> boxes
      17-24  allemande left       L  -> ring
      25-32  swing                   -> home

    """
  with_tool(() => {
    calls = "heads lead right, allemande left, promenade three quarters"
    expect run_command("book class --after \"{calls}\"").stdout.ends_with(expected)
  })
}

test "the largest number of ways asks for all of them" with scenarios {
  with_tool(() => {
    expect run_command("book class {box} -n 9223372036854775807")
      == run_command("book class {box} -n 100")
  })
}

test "each reason for having nothing to offer has its own words" with scenarios {
  with_tool(() => {
    expect last_line(run_command("book class")) == (0, "Everyone is home.")
    expect last_line(run_command("book class {box} -b 15"))
      == (1, "No way home takes exactly 15 beats. The quickest takes 16.")
    expect last_line(run_command("book class {box} -b 19"))
      == (1, "No way home takes exactly 19 beats. Try 16 or 22.")

    write_file("class", "allemande left\nswing")
    expect last_line(run_command("book class {box} -b 200"))
      == (1, "No way home takes exactly 200 beats. Try 192 or 208.")
    expect last_line(run_command("book class {box} --last-hand left"))
      == (1, "Every way home that this class knows would use the same hand twice running.")

    write_file("class", homeward_class)
    expect last_line(run_command("book class {box} --last-hand left -b 16"))
      == (1, "No way home takes exactly 16 beats. The quickest takes 22.")

    write_file("class", "swing")
    expect last_line(run_command(`book class -a "allemande left" -b 200`))
      == (1, "No way home takes exactly 200 beats.")

    write_file("class", "")
    expect last_line(run_command("book class {box} {each("", "-b 16")}"))
      == (1, "There's no way home with the figures that this class knows.")
  })
}

test "having no way at all comes before the music" with scenarios {
  question = "book class {box} --strain 5 --last-hand left {each("", "-b 20")}"
  with_tool(() => {
    write_file("class", "allemande left\nswing")
    expect last_line(run_command(question))
      == (1, "Every way home that this class knows would use the same hand twice running.")
    write_file("class", "swing")
    expect last_line(run_command(question))
      == (1, "There's no way home with the figures that this class knows.")
  })
}

test "each figure of the quickest way can have a picture" with scenarios {
  expected = """
    Formation: boxes, after the left hand
      L4> F3< L3> F2<
      F4> L1< F1> L2<

    Way 1, in 22 beats
        1-6  dosado             -> boxes
                L4> F3< L3> F2<
                F4> L1< F1> L2<
       7-14  allemande left  L  -> ring
                .   F3> L3< .
                L4v .   .   F2v
                F4^ .   .   L2^
                .   L1> F1< .
      15-22  swing              -> home
                .   F3v L3v .
                L4> .   .   F2<
                F4> .   .   L2<
                .   L1^ F1^ .

    """
  with_tool(() => {
    write_file("class", homeward_class)
    expect run_command("book class {box} --last-hand left --pictures")
      == CommandResult { stdout: expected }
  })
}
