import ./samples { after, squares }

// These tests take their sequences from square dancing, so they check the example book's pictures
// as well as the code. Callers know these two positions as the zero box and zero lines.
const zero_box = "heads square thru"
const zero_lines = "heads lead right, circle to a line"

test "well-known sequences come home" {
  example = squares()
  for calls in [
    "heads square thru, allemande left, swing",
    "sides square thru, allemande left, right and left grand, promenade halfway",
    "heads lead right, circle to a line, allemande left, promenade three quarters",
    "heads slide thru, centers square thru three, allemande left, swing",
    "allemande left, weave the ring, promenade halfway",
    "four followers chain, four followers chain",
  ] {
    expect after(example, calls) == example.home
  }
}

test "well-known modules leave everyone where they were" {
  example = squares()
  across = "right and left thru, dive thru, centers pass thru"
  for (start, calls) in [
    (zero_box, "{across}, {across}"),
    (
      zero_box,
      "right and left thru, pass thru, trade by, right and left thru, pass thru, trade by",
    ),
    (zero_box, "swing thru, swing thru, swing thru, swing thru, recycle, step to a wave, recycle"),
    (zero_box, "square thru three, trade by, square thru three, trade by"),
    (zero_lines, "square thru three, partner trade"),
    (zero_lines, "flutterwheel, flutterwheel"),
    (zero_lines, "followers chain, followers chain"),
    (zero_lines, "pass thru, partner trade, right and left thru"),
  ] {
    expect after(example, "{start}, {calls}") == after(example, start)
  }
}

test "well-known modules bring everyone to their corner" {
  example = squares()
  promenades = ["a quarter", "halfway", "three quarters", "all the way"]
  calls = each(
    "{zero_lines}, touch a quarter, column circulate, leaders run",
    "{zero_box}, swing thru, ends circulate, centers trade, leaders run, bend the line",
    "{zero_box}, right and left thru, veer left, ferris wheel, centers pass thru",
    "heads slide thru, centers pass thru, right and left thru, pass thru, trade by",
  )
  expect promenades.any(far => {
    after(example, "{calls}, allemande left, promenade {far}") == example.home
  })
}
