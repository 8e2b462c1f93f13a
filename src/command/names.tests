// How the names of figures and formations are matched and checked.
import unicode
import server/scenarios { run_command, write_file }
import ../main { box, last_line, refusal, with_tool }
import ../samples

// Returns the example book, with another name for the formation that home is in.
fn with_square_called(name: Str) -> Text {
  samples.squares_text()
    .replace("formation square\n", "formation {name}\n")
    .replace("from square", "from {name}")
}

test "a formation can't be called home" with scenarios {
  with_tool(() => {
    write_file("book", with_square_called(each("home", "Home")))
    expect run_command(`book class -a "heads square thru"`)
      == refusal("book:6: a formation can't be called 'home', which means that everyone is home")
  })
}

// Text to put beside a word, and whether a reader would see that it's there.
table Extra     | text: Str  | is_seen: Bool {
  nothing       | ""         | false
  wide_space    | "\u{3000}" | false
  left_to_right | "\u{200e}" | false
  right_to_left | "\u{200f}" | false
  arabic_mark   | " \u{61c}" | false
  accent        | "\u{301}"  | true
  escape        | "\u{1b}"   | true
  word          | " square " | true
}

test "a step says home only if everyone is, whatever its formation is called" with scenarios {
  (before, after) = (each(Extra.all), each(Extra.all))
  name = "{before.text}{each("home", "hOME", "ho\u{200e}me")}{after.text}"
  with_tool(() => {
    write_file("book", with_square_called(name))
    write_file("class", "four followers chain")

    // The followers cross the set, and then come back.
    result = run_command("book class -b 16")
    ends = result.stdout.lines().filter_map(line => line.cut_text("-> ").1)
    says_home = ends.map(end => unicode.trim(end).lower_ascii() == "home")
    expect says_home.is_empty() or says_home == [false, true]
    expect result.exit_code == if before.is_seen or after.is_seen { 0 } else { 2 }
  })
}

test "a figure is called by its name without the invisible characters" with scenarios {
  with_tool(() => {
    write_file("book", samples.squares_text().replace("figure swing\n", "figure swing\u{200e}\n"))
    write_file("class", "\u{200b}dosado\nallemande left\n{each("swing\u{200e}", "swing")}\n")
    expect last_line(run_command(`book class -a "allemande left"`))
      == (0, "  1-8  swing    -> home")
    calls = each("allemande left, swing", "alle\u{ad}mande left, \u{200e}, swing")
    expect last_line(run_command("book class -a \"{calls}\"")) == (0, "Everyone is home.")
  })
}

test "a book is refused if invisible characters are all that tell names apart" with scenarios {
  with_tool(() => {
    write_file("book", samples.squares_text().replace("promenade three quarters", "swing\u{200e}"))
    twice = run_command("book class")
    expect twice.exit_code == 2 and twice.stderr.contains("there's already a figure called 'swing")

    write_file("book", with_square_called("home\u{200b}"))
    expect run_command(`book class -a "four followers chain"`)
      == refusal("book:6: a formation can't be called 'home', which means that everyone is home")
  })
}

test "a figure can be called home" with scenarios {
  with_tool(() => {
    write_file("book", samples.squares_text().replace("figure swing\n", "figure home\n"))
    write_file("class", "allemande left\nhome")
    expect last_line(run_command("book class {box}")) == (0, "  9-16  home               -> home")
  })
}
