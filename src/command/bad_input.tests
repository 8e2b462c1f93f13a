// Files, pictures and numbers that are refused, with exit code 2.
import server/scenarios { run_command, write_file }
import ../main { box, last_line, long_loop_book, refusal, with_tool }
import ../samples

test "bad input is refused, with its place" with scenarios {
  with_tool(() => {
    expect run_command("book class -a swing") == refusal("'swing' can't start from 'square'")
    expect run_command("book class --at L1v")
      == refusal("a picture needs 8 dancers, and this one has 1")
    expect run_command("book nobody") == refusal(`"nobody": no such file or folder`)
    expect run_command("class book") == refusal("class:2: 'circle' isn't a keyword")
    for option in ["-b 0", "-b 1025", "-b 65535", "-n 0", "--last-hand both"] {
      expect run_command("book class {option}").exit_code == 2
    }

    write_file("class", "swing\ntwirl")
    expect run_command("book class") == refusal("class:2: the book has no figure called 'twirl'")
    write_file("class", "twirl\tleft")
    expect run_command("book class")
      == refusal("class:1: the book has no figure called 'twirl left'")
    write_file("book", "")
    expect run_command("book class") == refusal("book: the book doesn't say where home is")
  })
}

test "any number that's typed gets its answer, or is bad input" (number: Int) with scenarios {
  with_tool(() => {
    write_file("class", "allemande left\nswing")
    ways = run_command("book class {box} --ways={number}")
    expect last_line(ways)
      == if number >= 1 { (0, "  9-16  swing              -> home") } else { (2, "") }

    write_file("class", "circle left")
    is_phrase = 1 <= number <= 1024
    phrase = run_command("book class --beats={number}")
    expect phrase.exit_code == if is_phrase { Int(number % 16 != 0) } else { 2 }
    reply: Text = if is_phrase {
      phrase.stdout
    } else {
      "Not done: a phrase has from 1 to 1024 beats\n"
    }

    expect run_command("book class -l", input: ":beats {number}").stdout.ends_with("{reply}\n> \n")
  })
}

test "a way that's too long for the table is bad input, and one that just fits is found"
    with scenarios {
  with_tool(() => {
    write_file("class", "creep")
    write_file("book", long_loop_book(243))
    expect last_line(run_command("book class -a creep")) == (0, "  65125-65367  creep    -> home")
    expect last_line(run_command("book class -a creep -b 1024"))
      == (1, "No way home takes exactly 1024 beats. The quickest takes 65367.")
    write_file("book", long_loop_book(244))
    expect run_command("book class -a creep")
      == refusal("some way home is longer than the 65534 beats that fit")
  })
}

test "a book is refused if a figure could mean two different things" with scenarios {
  heading = "figure heads lead right\n  beats 4\n  hands none\n  from square"
  (above, some(below)) = samples.squares_text().cut_text("{heading}, heads a b g h")
    else panic("the example book has that figure")
  place = "book:{above.count("\n") + 4}"
  with_tool(() => {
    write_file("book", "{above}{heading}{below}")
    expect run_command("book class") == refusal(
      "{place}: 'heads lead right' could mean two different things here, so say who it's for"
    )
  })
}
