import unicode
import ./tracking
import ./samples { squares }

const lines_book = """
  formation facing lines  # This has two ways round.
    v v v v
    ^ ^ ^ ^

  home
    F4v L4v F3v L3v
    L1^ F1^ L2^ F2^

  """

// Returns what's wrong with the book, if these lines, with ; between them, are added from line 8.
fn mistake_in(more: Str) -> Text? {
  _ = read_book(lines_book + more.replace(";", "\n")) catch e {
    return "{e.line else 0}: {e.message}"
  }

  none
}

test "home is drawn as it was read" {
  result = read_book(lines_book)
  expect samples.rows(result.picture_of(result.home)) == ["F4v L4v F3v L3v", "L1^ F1^ L2^ F2^"]
}

test "a formation is listed once for each way round" {
  expect read_book(lines_book).formations.size == 2
  expect read_book(lines_book + "formation file\n> > > > > > > >").formations.size == 6
  square = "formation square\n. v v\n> . . <\n> . . <\n. ^ ^"
  expect read_book(lines_book + square).formations.size == 3
}

test "a byte-order mark and CR LF are accepted" {
  expect read_book("\u{feff}" + lines_book.replace("\n", "\r\n")) == read_book(lines_book)
}

test "a book needs a home, in a formation that it has" {
  expect read_book("") fails Mistake { line: none, .. }
  expect read_book("\nhom") fails Mistake { line: 2, message: "'hom' isn't a keyword" }
  expect read_book(lines_book.replace("F2^", "F2>")) fails Mistake { line: 5, .. }
  expect read_book(lines_book.replace("F2^", "F1^")) fails Mistake { line: 5, .. }
}

test "a mistake in a formation is reported with its line" {
  expect mistake_in("home") == "8: the book already says where home is"
  expect mistake_in("formation") == "8: a formation needs a name"
  expect mistake_in("formation a, b") == "8: a name can't have a comma, or begin with a colon"
  expect mistake_in("formation Facing  Lines")
    == "8: there's already a formation called 'Facing Lines'"
  expect mistake_in("formation x;> <;> <;> <;> <")
    == "8: this is the same formation as 'facing lines'"
  expect mistake_in("formation x;> <") == "8: a picture needs 8 dancers, and this one has 2"
  expect mistake_in("formation x;a> > > > > > > >")
    == "8: a formation is drawn with only arrows and periods"
}

const heading = "figure trade;beats 4;hands right left;"
const trade = "av bv cv dv | bv av cv dv;e^ f^ g^ h^ | e^ f^ g^ h^"

test "a figure is danced whichever way its formation is turned" {
  more = "{heading}from facing lines, L4 b;{trade}"
  result = read_book(lines_book + more.replace(";", "\n"))
  [only] = result.figures else panic("there's one figure")
  expect only.name == "trade" and only.beats == 4 and only.hands == [Hand.right, :left]

  var before = result.picture_of(result.home)
  var after = Picture.parse(["L4v F4v F3v L3v", "L1^ F1^ L2^ F2^"])
  for _ in 0..4 {
    expect only.dance(book.position_of(result.formations, before))
      == book.position_of(result.formations, after)
    expect only.dance(book.position_of(result.formations, after)) is none
    before = samples.turned(before)
    after = samples.turned(after)
  }
}

test "a figure that doesn't say which of two like lines it's for is refused" {
  ambiguous = "11: 'trade' could mean two different things here, so say who it's for"
  expect mistake_in("{heading}from facing lines;{trade}") == ambiguous
  expect mistake_in("{heading}from facing lines, heads a b;{trade}") == ambiguous
  expect mistake_in("{heading}from facing lines, heads a b c d;{trade}") is none
}

test "a mistake in a figure's heading is reported with its line" {
  move = "from facing lines, L4 b;{trade}"
  expect mistake_in("beats 4") == "8: this line has to be part of a figure"
  expect mistake_in("figure x;beats 4;{move}")
    == "8: a figure needs a line for beats, then hands, and then from"
  expect mistake_in("figure x;beat 4") == "8: expected a keyword next, but found 'beat 4'"
  expect mistake_in("figure x;beats {each("0", "256", "-1", "four")};hands none;{move}")
    == "9: beats should be a whole number from 1 to 255"
  expect mistake_in("figure x;beats 4;hands {each("", "both", "none left")};{move}")
    == "10: hands should be none, or a list such as: right left"
  expect mistake_in("figure x;beats 4;hands right left left;{move}")
    == "10: this uses the left hand twice running"
  expect mistake_in("{heading}{move};beats 2") == "14: 'trade' already has its beats"
  expect mistake_in("{heading}{move};figure TRADE") == "14: there's already a figure called 'TRADE'"
}

fn mistake_in_move(from: Str, rows: Str) -> Text? { mistake_in("{heading}from {from};{rows}") }

test "a mistake in a move is reported with its line" {
  expect mistake_in_move("waves", trade) == "11: the picture on the left shows 'facing lines'"
  expect mistake_in_move("facing lines", trade.replace("av bv", "a^ bv"))
    == "11: the picture on the left isn't a formation from further up"
  expect mistake_in_move("facing lines", trade.replace("bv av", "bv a^"))
    == "11: the picture on the right isn't a formation from further up"
  expect mistake_in_move("facing lines", "av bv")
    == "11: 'av bv' needs a | between the two pictures"
  expect mistake_in_move("facing lines", trade.replace(each("bv av", "av bv"), "av av"))
    == "11: each dancer needs a different label, and the same one in both pictures"
  expect mistake_in_move("facing lines", trade.replace("a", "F2"))
    == "11: label the dancers with letters, and write a condition such as: F2 a"
  expect mistake_in_move("facing lines, heads", trade)
    == "11: a condition needs a group, and then labels"
  expect mistake_in_move("facing lines, tall a", trade)
    == "11: 'tall' isn't leaders, followers, heads, sides or a dancer"
  expect mistake_in_move("facing lines, heads z", trade) == "11: nobody is labeled 'z'"
  expect mistake_in_move("facing lines, heads a, sides a", trade)
    == "11: no dancers meet these conditions"
}

test "a class lists each of its figures once" {
  example = squares()
  taught = read_class("# Week 1\nswing\n\n  Pass   Thru  # review this\nswing", example)
  expect taught.map(number => example.figures[number].name) == ["swing", "pass thru"]
  expect read_class("", example).is_empty()
  expect read_class("swing\nswung", example) fails Mistake {
    line: 2,
    message: "the book has no figure called 'swung'",
  }
}

table Ending          | text: Str {
  lf                  | "\n"
  cr                  | "\r"
  cr_lf               | "\r\n"
  vertical_tab        | "\u{b}"
  form_feed           | "\u{c}"
  next_line           | "\u{85}"
  line_separator      | "\u{2028}"
  paragraph_separator | "\u{2029}"
}

// The last has characters that share bytes with an ending, or are next to one.
table Comment  | text: Str {
  nothing      | ""
  bare         | "#"
  figure       | " # swing"
  near_endings | " #\t\u{e}\u{1c}\u{84}\u{145}\u{2005}\u{2027}\u{202a}\u{20a8}\u{3028} twirl"
}

data Trailer { comment: Comment, ending: Ending }

// Returns a file with these lines, which take the trailers in turn.
fn file_of(lines: [Str], trailers: [Trailer]) -> Text {
  var text = ""
  for n, line in lines {
    Trailer { comment, ending } = trailers[n % trailers.size]
    text.add("{line}{comment.text}")

    // Without a space between them, a CR and an LF would be one ending.
    if text.ends_with("\r") and ending == :lf { text.push(' ') }
    text.add(ending.text)
  }

  text
}

test "every figure that a class lists is taught, however its lines end" (
  listed: List<u8?>,
  trailers: [Trailer; 7],
) {
  example = squares()
  numbers = listed.map(line => line.map(n => Size(n % example.figures.size)))
  lines = numbers.map(line => if line is some(n) { example.figures[n].name[..] } else { "" })
  text = file_of(lines, trailers)
  expect read_class(text, example) == Set.of(numbers.filter_map(line => line)).keys()
  expect read_class("{text}twirl", example) fails Mistake { line: some(n), .. }
    and n == lines.size + 1
}

test "a book is the same however its lines end" (trailers: [Trailer; 7]) {
  plain = samples.squares_text()
  text = file_of(plain.lines(), trailers)
  expect read_book(text) == squares()
  expect read_book("{text}figure") fails Mistake { line: some(n), .. }
    and n == plain.lines().size + 1
}

test "a name is the same however its accents, capitals and spaces were typed" {
  move = "beats 4;hands none;from facing\u{a0}lines, L4 b;{trade}"
  first = "figure grand chass\u{e9};{move}"
  other = each("grand chasse\u{301}", "GRAND CHASS\u{c9}", "\u{a0}grand\u{a0}chass\u{e9}\u{3000}")
  result = read_book(lines_book + first.replace(";", "\n"))
  expect read_class("\u{a0}\n{other}", result) == [0]
  expect mistake_in("{first};figure {other};{move}") is some(mistake)
    and mistake.starts_with("14: there's already a figure called")
  expect mistake_in("{first};figure grand chasse;{move}") is none
}

test "a space of any kind isn't a name, and doesn't hide a colon" {
  expect mistake_in("figure {each("\u{a0}", "\u{200b}")}") == "8: a figure needs a name"
  expect mistake_in("figure \u{a0}:x") == "8: a name can't have a comma, or begin with a colon"
}

fn every_character() -> List<Char> {
  List.filled_by(0x110000, code => Char.of(u32(code))).filter_map(letter => letter)
}

test "no invisible character counts, wherever a name is matched or checked" {
  set_time_limit(120s)
  move = "beats 4;hands none;from facing lines, L4 b;{trade}"
  one_figure = read_book(lines_book + "figure x;{move}".replace(";", "\n"))
  for c in every_character().filter(letter => unicode.is_default_ignorable(letter)) {
    expect read_class("{c}\n{c} x{c}", one_figure) == [0]
    expect mistake_in("figure {c} {c}") == "8: a figure needs a name"
    expect mistake_in("formation {c}") == "8: a formation needs a name"
    expect mistake_in("figure {c} :x") == "8: a name can't have a comma, or begin with a colon"
    expect mistake_in("formation ho{c}me")
      == "8: a formation can't be called 'home', which means that everyone is home"
    expect mistake_in("formation facing {c} lines")
      == "8: there's already a formation called 'facing {c} lines'"
    expect mistake_in("figure \u{e9};{move.replace("facing", "fa{c}cing")};figure e{c}\u{301}")
      == "14: there's already a figure called 'e{c}\u{301}'"
  }
}

test "printing leaves out only invisible characters" {
  set_time_limit(120s)
  for letters in every_character().filter(c => not unicode.is_default_ignorable(c)).chunks(256) {
    expect book.as_printed(letters.map(c => "{c}").join("")).char_count() == letters.size
  }
}

// A part of a name, what's left of it without invisible characters, and what a reader then sees.
table Piece   | text: Str  | visible: Str | seen: Str {
  nothing     | ""         | ""           | ""
  letter      | "x"        | "x"          | "x"
  space       | " "        | " "          | " "
  mark        | "\u{200e}" | ""           | ""
  soft_hyphen | "\u{ad}"   | ""           | ""
  override    | "\u{202e}" | ""           | "\u{fffd}"
  escape      | "\u{1b}"   | "\u{1b}"     | "\u{fffd}"
  bell        | "\u{7}"    | "\u{7}"      | "\u{fffd}"
  stand_in    | "\u{fffd}" | "\u{fffd}"   | "\u{fffd}"
}

fn spelled(pieces: [Piece], part: fn(Piece) -> Text) -> Text {
  "swing{pieces.map(piece => part(piece)).join("")}".words().list().join(" ")
}

test "a printed name calls just that figure" {
  set_time_limit(120s)
  (first, second) = ([each(Piece.all), each(Piece.all)], [each(Piece.all), each(Piece.all)])
  names = [first, second].map(pieces => spelled(pieces, piece => piece.text))
  looks = [first, second].map(pieces => {
    [spelled(pieces, piece => piece.visible), spelled(pieces, piece => piece.seen)]
  })

  figures =
    names.map(name => "figure {name};beats 4;hands none;from facing lines, L4 b;{trade}").join(";")
  if looks[0].any(look => looks[1].has(look)) {
    expect mistake_in(figures) == "14: there's already a figure called '{names[1]}'"
    return
  }

  result = read_book(lines_book + figures.replace(";", "\n"))
  for number, figure in result.figures {
    for name in [figure.name, book.as_printed(figure.name), looks[number][0], looks[number][1]] {
      expect tracking.read_figure(result, name) == number and read_class(name, result) == [number]
    }
  }
}
