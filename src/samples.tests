// The example book and its classes, for other modules' tests.
import ./book { Book }
import ./book_reader
import ./figure { Position }
import ./model
import ./picture { Picture }
import ./question { Floor }

const squares_bytes: [u8] = embed "../examples/squares.book"

pub fn squares_text() -> Text { squares_bytes.utf8_lossy() }

pub fn squares() -> Book { book_reader.read_book(squares_text()) }

// Everyone is home, with both hands free and no music.
pub fn home(of: Book) -> Floor { Floor { position: of.home, last_hand: none } }

// Returns where these figures lead from home.
pub fn after(of: Book, calls: Str) -> Position {
  var now = of.home
  for name in calls.split(',') {
    number = of.find_figure(name) else panic("no figure is called {name}")
    now = of.figures[number].dance(now) else panic("{name} can't be danced here")
  }

  now
}

// Returns the picture after a quarter turn clockwise.
pub fn turned(drawn: Picture) -> Picture {
  (layout, spots) = picture.turned(drawn.layout)
  var labels = copy drawn.labels
  for spot, label in drawn.labels { labels[spots[spot]] = label }
  Picture { layout, labels }
}

pub fn rows(drawn: Picture) -> List<Text> {
  var text = ""
  drawn.draw("", edit text)
  text.lines().map(line => "{line}")
}

pub fn figures(of: Book, names: Str) -> List<Size> {
  book_reader.read_class(names.replace(",", "\n"), of)
}

const beginners_bytes: [u8] = embed "../examples/beginners.class"

pub fn beginners_text() -> Text { beginners_bytes.utf8_lossy() }

pub fn beginners(of: Book) -> List<Size> { book_reader.read_class(beginners_text(), of) }

// This class knows every figure that treats opposite dancers alike. It was taught them in reverse,
// so that the class's order isn't the book's.
pub fn symmetric_class(of: Book) -> List<Size> {
  model.every_figure(of).filter(number => not of.figures[number].name.starts_with("L1")).reversed()
}
