// Keeping time with the music: --strain and --count.
import server/scenarios { CommandResult, run_command, write_file }
import ../main { box, homeward_class, last_line, long_loop_book, mixing_class, refusal, with_tool }

test "with a strain, the heading has the count and the steps go on from it" with scenarios {
  expected = """
    Formation: boxes, after the left hand, count 10
      L4> F3< L3> F2<
      F4> L1< F1> L2<

    Way 1, in 22 beats
      11-16  dosado             -> boxes
      17-24  allemande left  L  -> ring
      25-32  swing              -> home

    """
  with_tool(() => {
    write_file("class", homeward_class)
    expect run_command(`book class --strain 16 --after "heads square thru"`)
      == CommandResult { stdout: expected }
  })
}

test "the quickest way that fits may have a dosado just to fill time" with scenarios {
  expected = """
    Formation: square, after the left hand, count 12
      .   F1v L1v .
      L4> .   .   F2<
      F4> .   .   L2<
      .   L3^ F3^ .

    Way 1, in 52 beats
      13-16  heads lead right               -> boxes
      17-24  allemande left             L   -> ring
      25-32  swing                          -> square
      33-38  heads right and left thru  RL  -> square
      39-42  heads lead right               -> boxes
      43-48  dosado                         -> boxes
      49-56  allemande left             L   -> ring
      57-64  swing                          -> home

    """
  with_tool(() => {
    write_file("class", mixing_class)
    expect run_command(`book class --strain 16 --count 6 --after "heads right and left thru" -n 5`)
      == CommandResult { stdout: expected }
  })
}

test "a figure may fill whole strains" with scenarios {
  expected = """
    Formation: square, count 0
      .   F3v L3v .
      L4> .   .   F2<
      F4> .   .   L2<
      .   L1^ F1^ .

    Way 1, in 32 beats
       1-16  circle left    -> home
      17-32  circle left    -> home

    """
  with_tool(() => {
    write_file("class", "circle left")
    expect run_command("book class --strain 8 --beats 32") == CommandResult { stdout: expected }
  })
}

test "at home partway through a strain, there are ways as from anywhere else" with scenarios {
  expected = """
    Formation: square, count 4
      .   F3v L3v .
      L4> .   .   F2<
      F4> .   .   L2<
      .   L1^ F1^ .

    Way 1, in 12 beats
       5-10  heads right and left thru  RL  -> square
      11-16  heads right and left thru  RL  -> home

    """
  with_tool(() => {
    write_file("class", mixing_class)
    expect run_command("book class --strain 16 --count 4") == CommandResult { stdout: expected }
  })
}

test "everyone is home only at the end of a strain" with scenarios {
  count = each(0, 1, 8, 16, 1023, 1024)
  with_tool(() => {
    result = run_command("book class --strain 16 --count {count}")
    expect result.stdout.starts_with("Formation: square, count {count}\n")
    expect result.stdout.ends_with("Everyone is home.\n") == (count % 16 == 0)
  })
}

test "without a strain, the count changes nothing" with scenarios {
  question = each("", box, "{box} -b 32", "{box} -b 19")
  with_tool(() => {
    expect run_command("book class {question} --count 7") == run_command("book class {question}")
  })
}

test "the count may pass 1024, and the phrase is only the way home" with scenarios {
  with_tool(() => {
    write_file("class", "circle left")
    expect last_line(run_command(`book class --strain 16 --count 1024 -a "circle left" -b 1024`))
      == (0, "  2049-2064  circle left    -> home")
  })
}

test "only lengths that fit the music are suggested" with scenarios {
  expected = """
    Formation: boxes, after the left hand, count 10
      L4> F3< L3> F2<
      F4> L1< F1> L2<

    No way home takes exactly 28 beats. Try 22 or 38.

    """
  with_tool(() => {
    write_file("class", homeward_class)
    expect run_command(`book class --strain 16 --after "heads square thru" --beats 28`)
      == CommandResult { exit_code: 1, stdout: expected }
    expect last_line(run_command("book class {box} --strain 16 --count 4 -b 16"))
      == (1, "No way home takes exactly 16 beats. The quickest takes 28.")

    // Staying at home fits, so the music isn't the reason.
    write_file("class", "")
    expect last_line(run_command("book class --strain 16 -b 16"))
      == (1, "No way home takes exactly 16 beats.")
  })
}

test "a way of 1024 beats fits the music, and a longer one doesn't" with scenarios {
  with_tool(() => {
    write_file("class", "creep")
    write_file("book", long_loop_book(4))
    expect last_line(run_command("book class --strain 4 -a {"creep,".repeat(14)}"))
      == (0, "  1077-1080  creep    -> home")
    expect last_line(run_command("book class --strain 4 -a {"creep,".repeat(13)}"))
      == (1, "No way home fits the music.")
  })
}

test "a strain or a count that's out of range is refused, with its limits" with scenarios {
  with_tool(() => {
    expect run_command("book class --strain={each(-1, 0, 65)}")
      == refusal("--strain must be 1 to 64 (see --help)")
    expect run_command("book class --count={each(-1, 1025)}")
      == refusal("--count must be 0 to 1024 (see --help)")
  })
}

test "a set that the class can't mend has no way, whatever the music" with scenarios {
  expected = """
    Formation: boxes, count 0
      L4> F3< L3> F2<
      L1> F4< F1> L2<

    There's no way home with the figures that this class knows.

    """
  with_tool(() => {
    write_file("class", mixing_class)
    expect run_command(`book class --at "L4> F3< L3> F2< / L1> F4< F1> L2<" --strain 16`)
      == CommandResult { exit_code: 1, stdout: expected }
  })
}

test "a phrase that fits the music gets all its ways, if there are too few" with scenarios {
  expected = """
    Formation: square, count 4
      .   F3v L3v .
      L4> .   .   F2<
      F4> .   .   L2<
      .   L1^ F1^ .

    Way 1, in 28 beats
       5-10  heads right and left thru  RL  -> square
      11-16  heads right and left thru  RL  -> home
      17-24  four followers chain       RL  -> square
      25-32  four followers chain       RL  -> home

    Way 2, in 28 beats
       5-10  heads right and left thru  RL  -> square
      11-16  heads right and left thru  RL  -> home
      17-32  circle left                    -> home

    """
  with_tool(() => {
    write_file("class", mixing_class)
    expect run_command("book class --strain 16 --count 4 --beats 28 -n 4")
      == CommandResult { stdout: expected }
  })
}
