// What can reach the terminal, and what happens if nobody is reading.
import unicode
import server/scenarios { run_command, start_command, write_file }
import ../main { box, with_tool }
import ../samples

test "a reader that goes away ends the tool with 141" with scenarios {
  with_tool(() => {
    process = start_command("book class")
    process.close_output()
    expect process.wait_for_exit(1m) == 141
  })
}

test "an escape in a formation's name or a typed line doesn't reach the terminal" with scenarios {
  with_tool(() => {
    write_file("book", samples.squares_text().replace("boxes", "boxes\u{1b}[2J"))
    screen = run_command("book class {box} -l", input: "twirl\u{1b}[A\n").stdout
    expect screen.starts_with("Formation: boxes\u{fffd}[2J\n")
    expect screen.ends_with("Not done: the book has no figure called 'twirl\u{fffd}[A'\n\n> \n")
  })
}

test "an escape in the name of a refused figure doesn't reach the terminal" with scenarios {
  with_tool(() => {
    write_file("book", samples.squares_text().replace("figure swing", "figure swing\u{1b}[2J"))
    write_file("class", "swing\u{1b}[2J")
    options = each("", `-a "allemande left" -b 1`, `-a "allemande left" --strain 3`)
    result = run_command("book class {options} --first swing\u{1b}[2J")
    expect result.exit_code == 1 and result.stdout.contains("begins with 'swing\u{fffd}[2J'")
  })
}

fn is_safe_to_print(text: Str) -> Bool {
  text.char_list().all(letter => letter == '\n' or not letter.is_unsafe_to_print())
}

test "nothing in the book or typed can control the terminal" (odd: Text) with scenarios {
  // Every name has the odd text in it, and so has each kind of line that's refused.
  name = "x{odd.replace("\n", "").replace("#", "").replace(",", "")}x"
  lines = [
    name,
    "swing {name}",
    "pass thru",
    "half sashay, slide thru",
    ":at {name}",
    ":{name}",
    ":first {name}",
    ":first swing {name}",
  ]

  // A line ending is only a space when it's typed, but in a file it would end the name.
  written = unicode
    .split_where(name, letter => letter is '\n'..='\r' | '\u{85}' | '\u{2028}' | '\u{2029}')
    .join(" ")
  with_tool(() => {
    renamed = samples.squares_text().replace("boxes", written).replace("ring", "ring {written}")
    write_file("book", renamed.replace("swing", "swing {written}"))
    write_file("class", "allemande left\nswing {written}")
    for line in lines {
      live = run_command("book class {box} -l", input: line)
      expect live.exit_code == 0 and is_safe_to_print(live.stdout)
    }

    write_file("class", "twirl {name}")
    refused = run_command("book class")
    expect refused.exit_code == 2 and is_safe_to_print(refused.stderr)
  })
}
