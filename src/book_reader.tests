const lines_book = """
  formation facing lines  # This has two ways round.
    v v v v
    ^ ^ ^ ^

  home
    F4v L4v F3v L3v
    L1^ F1^ L2^ F2^

  """

// Returns what's wrong with the book, if these lines, with ; between them, are added from line 8.
fn mistake_in(more: Str) -> Text? {
  _ = read_book(lines_book + more.replace(";", "\n")) catch e {
    return "{e.line else 0}: {e.message}"
  }

  none
}

test "home is drawn as it was read" {
  result = read_book(lines_book)
  expect result.picture_of(result.home).rows() == ["F4v L4v F3v L3v", "L1^ F1^ L2^ F2^"]
}

test "a formation is listed once for each way round" {
  expect read_book(lines_book).formations.size == 2
  expect read_book(lines_book + "formation file\n> > > > > > > >").formations.size == 6
  square = "formation square\n. v v\n> . . <\n> . . <\n. ^ ^"
  expect read_book(lines_book + square).formations.size == 3
}

test "a byte-order mark and CR LF are accepted" {
  expect read_book("\u{feff}" + lines_book.replace("\n", "\r\n")) == read_book(lines_book)
}

test "a book needs a home, in a formation that it has" {
  expect read_book("") fails Mistake { line: none, .. }
  expect read_book("\nhom") fails Mistake { line: 2, message: "'hom' isn't a keyword" }
  expect read_book(lines_book.replace("F2^", "F2>")) fails Mistake { line: 5, .. }
  expect read_book(lines_book.replace("F2^", "F1^")) fails Mistake { line: 5, .. }
}

test "mistakes in formations" {
  expect mistake_in("home") == "8: the book already says where home is"
  expect mistake_in("formation") == "8: a formation needs a name"
  expect mistake_in("formation a, b") == "8: a name can't have a comma, or begin with a colon"
  expect mistake_in("formation Facing  Lines")
    == "8: there's already a formation called 'Facing Lines'"
  expect mistake_in("formation x;> <;> <;> <;> <")
    == "8: this is the same formation as 'facing lines'"
  expect mistake_in("formation x;> <") == "8: a picture needs 8 dancers, and this one has 2"
  expect mistake_in("formation x;a> > > > > > > >")
    == "8: a formation is drawn with only arrows and periods"
}
