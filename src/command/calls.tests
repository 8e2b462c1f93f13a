// The figures that have been danced already: --after.
import server/scenarios { run_command, write_file }
import ../main { last_line, refusal, with_tool }

test "a second --after adds to the first" with scenarios {
  with_tool(() => {
    expect run_command(`book class -a "four followers chain" --after "heads lead right"`)
      == run_command(`book class --after "four followers chain, heads lead right"`)
    expect run_command(`book class --after "heads lead right" --after "circle left"`)
      == refusal("'circle left' can't start from 'boxes'")

    write_file("class", "dosado\nallemande left\nswing\nfour followers chain")
    calls = `--after "four followers chain" -a "heads square thru, dosado"`
    expect last_line(run_command("book class -n 1 {calls}"))
      == (0, "  17-24  four followers chain  RL  -> home")
  })
}

// The first few keep the set in a square, so most lists get some way before they're refused.
table Called | text: Str {
  chain      | "four followers chain"
  heads_thru | "heads right and left thru"
  sides_thru | "sides right and left thru"
  circle     | "circle left"
  nothing    | ""
  lead_right | "heads lead right"
  unknown    | "twirl"
}

// Each ends one quoted list and begins another, apart from the comma.
table Separator | text: Str {
  comma         | ", "
  short         | `" -a "`
  long          | `" --after "`
  joined        | `" -p --after="`
}

test "every figure is counted, however the list is split among the options" (
  calls: [(Separator, Called); 4],
) with scenarios {
  split = calls.map(((separator, called)) => "{separator.text}{called.text}").join("")
  whole = calls.map(((_, called)) => "{called.text}").join(",")
  with_tool(() => {
    expect run_command("book class -p -a \"{split}\"")
      == run_command("book class -p -a \"{whole}\"")
  })
}
