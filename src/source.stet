// Splits a book or a class into numbered lines, without their comments.

// The text has an LF for each line ending.
pub type Source { text: Text }

// The number counts from 1. The content has no comment, and no spaces around it.
pub data Line { number: Int, content: Str }

pub type Lines { parts: Parts, count: Int = 0 }

// CR LF comes before CR, since it's one ending.
const other_line_endings: List<Text> = [
  "\r\n",
  "\r",
  "\u{b}",
  "\u{c}",
  "\u{85}",
  "\u{2028}",
  "\u{2029}",
]

pub fn Source.new(text: Str) -> Source {
  // Some editors add a byte-order mark to a file that has one already.
  var plain: Text = text.trim_prefix("\u{feff}").trim_prefix("\u{feff}")
  for ending in other_line_endings {
    if plain.contains(ending) { plain = plain.replace(ending, "\n") }
  }

  Source { text: plain }
}

pub fn Source.lines(self) -> Lines { Lines { parts: @text.split('\n') } }

pub Lines is Iterator {
  inline fn next(edit self) -> Line? {
    whole = try @parts.next()
    @count += 1
    Line { number: @count, content: whole.cut('#').0.trim() }
  }
}
