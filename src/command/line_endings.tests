// Where a line ends, in a file and when it's typed.
import server/scenarios { run_command, write_file }
import ../main { last_line, refusal, with_tool }
import ../samples

test "a class with other line endings has the same ways" with scenarios {
  question = `book class --after "heads lead right"`
  with_tool(() => {
    expected = run_command(question)
    expect expected.stdout.contains("Way 1, in 28 beats")
    write_file("class", samples.beginners_text().replace("\n", each("\r", "\u{2028}")))
    expect run_command(question) == expected
  })
}

test "line endings may be mixed, and a message counts them all" with scenarios {
  with_tool(() => {
    write_file("book", samples.squares_text().replace("\n", "\r"))
    write_file(
      "class",
      "# Week 1\rcircle left\rheads square thru # new\u{2028}dosado\r\nallemande left\rswing\r",
    )
    expect last_line(run_command(`book class --after "heads square thru"`))
      == (0, "  15-22  swing              -> home")

    write_file("class", "# Week 1\r\ncircle left\r\rdosado\u{2028}grand square\nswing\n")
    expect run_command("book class")
      == refusal("class:5: the book has no figure called 'grand square'")
  })
}

test "only LF ends a typed line, and the files' other endings are spaces there" with scenarios {
  space = each("\r", "\u{b}", "\u{c}", "\u{85}", "\u{2028}", "\u{2029}")
  with_tool(() => {
    expect run_command("book class -l", input: "heads lead{space}right\n")
      == run_command("book class -l", input: "heads lead right\n")
  })
}
