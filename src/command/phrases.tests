// Filling a phrase exactly: --beats.
import server/scenarios { CommandResult, run_command, write_file }
import ../main { box, last_line, refusal, with_tool }

test "a phrase, with pictures" with scenarios {
  expected = """
    Formation: boxes
      L4> F3< L3> F2<
      F4> L1< F1> L2<

    Way 1, in 16 beats
       1-8  allemande left  L  -> ring
                .   F3> L3< .
                L4v .   .   F2v
                F4^ .   .   L2^
                .   L1> F1< .
      9-16  swing              -> home
                .   F3v L3v .
                L4> .   .   F2<
                F4> .   .   L2<
                .   L1^ F1^ .

    """
  with_tool(() => {
    expect run_command("book class {box} --beats 16 -p") == CommandResult { stdout: expected }
  })
}

test "a phrase may use a hand again after a figure without hands" with scenarios {
  expected = """
    Way 1, in 32 beats
        1-8  allemande left  L  -> ring
       9-16  swing              -> home
      17-24  allemande left  L  -> ring
      25-32  swing              -> home

    """
  with_tool(() => {
    write_file("class", "allemande left\nswing")
    expect run_command("book class -b 32").stdout.ends_with(expected)
  })
}

test "a phrase has at most 1024 beats, and no longer one is suggested" with scenarios {
  with_tool(() => {
    write_file("class", "heads right and left thru")
    for beats in [1025, 61_690] {
      expect run_command("book class -b {beats}")
        == refusal("--beats must be 1 to 1024 (see --help)")
      expect run_command("book class -l", input: ":beats {beats}").stdout
        .ends_with("Not done: a phrase has from 1 to 1024 beats\n\n> \n")
    }

    expect last_line(run_command("book class -b 1024"))
      == (1, "No way home takes exactly 1024 beats. Try 1020.")
    expect run_command("--help").stdout.contains("(1 to 1024)")
  })
}
