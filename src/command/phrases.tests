// Filling a phrase exactly: --beats.
import server/scenarios { CommandResult, run_command, write_file }
import ../main { box, last_line, mixing_class, refusal, with_tool }

test "a way that fills a phrase can have a picture after each figure" with scenarios {
  expected = """
    Formation: boxes
      L4> F3< L3> F2<
      F4> L1< F1> L2<

    Way 1, in 16 beats
       1-8  allemande left  L  -> ring
                .   F3> L3< .
                L4v .   .   F2v
                F4^ .   .   L2^
                .   L1> F1< .
      9-16  swing              -> home
                .   F3v L3v .
                L4> .   .   F2<
                F4> .   .   L2<
                .   L1^ F1^ .

    """
  with_tool(() => {
    expect run_command("book class {box} --beats 16 -p") == CommandResult { stdout: expected }
  })
}

test "a phrase may use a hand again after a figure without hands" with scenarios {
  expected = """
    Way 1, in 32 beats
        1-8  allemande left  L  -> ring
       9-16  swing              -> home
      17-24  allemande left  L  -> ring
      25-32  swing              -> home

    """
  with_tool(() => {
    write_file("class", "allemande left\nswing")
    expect run_command("book class -b 32").stdout.ends_with(expected)
  })
}

test "a phrase has at most 1024 beats, and no longer one is suggested" with scenarios {
  with_tool(() => {
    write_file("class", "heads right and left thru")
    for beats in [1025, 61_690] {
      expect run_command("book class -b {beats}")
        == refusal("--beats must be 1 to 1024 (see --help)")
      expect run_command("book class -l", input: ":beats {beats}").stdout
        .ends_with("Not done: a phrase has from 1 to 1024 beats\n\n> \n")
    }

    expect last_line(run_command("book class -b 1024"))
      == (1, "No way home takes exactly 1024 beats. Try 1020.")
    expect run_command("--help").stdout.contains("(1 to 1024)")
  })
}

test "a hand that would be repeated is the reason before the phrase is" with scenarios {
  expected = """
    Formation: boxes, after the left hand
      L4> F3< L3> F2<
      F4> L1< F1> L2<

    Every way home that this class knows would use the same hand twice running.

    """
  with_tool(() => {
    write_file("class", "allemande left\nswing")
    expect run_command("book class {box} --last-hand left --beats 16")
      == CommandResult { exit_code: 1, stdout: expected }
  })
}

test "a phrase that's too short is told what the quickest takes" with scenarios {
  expected = """
    Formation: boxes
      L4> F3< L1> F2<
      F4> L3< F1> L2<

    No way home takes exactly 12 beats. The quickest takes 36.

    """
  with_tool(() => {
    write_file("class", mixing_class)
    expect run_command(`book class --after "heads lead right" --beats 12`)
      == CommandResult { exit_code: 1, stdout: expected }
  })
}

test "the ways for a phrase favor figures that haven't been used yet" with scenarios {
  expected = """
    Formation: square
      .   F3v L3v .
      L4> .   .   F2<
      F4> .   .   L2<
      .   L1^ F1^ .

    Way 1, in 32 beats
       1-10  heads square thru  RLRL  -> boxes
      11-16  dosado                   -> boxes
      17-24  allemande left     L     -> ring
      25-32  swing                    -> home

    Way 2, in 32 beats
        1-8  four followers chain  RL  -> square
       9-24  circle left               -> square
      25-32  four followers chain  RL  -> home

    Way 3, in 32 beats
        1-8  allemande left        L   -> ring
       9-16  swing                     -> home
      17-24  four followers chain  RL  -> square
      25-32  four followers chain  RL  -> home

    Way 4, in 32 beats
        1-8  allemande left  L  -> ring
       9-16  swing              -> home
      17-32  circle left        -> home

    """
  with_tool(() => {
    write_file("class", mixing_class)
    expect run_command("book class --beats 32 -n 4") == CommandResult { stdout: expected }
  })
}
