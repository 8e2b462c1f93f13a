// The figures that can be called next.
import ./book { Book }
import ./figure { Figure }
import ./referee { Floor, Step }

pub data Option { figure: Size, beats: Size, next: Floor }

pub fn Option.step(self) -> Step { Step { figure: @figure, after: @next.position } }

// Returns each taught figure that the formation and the last hand allow.
pub fn options_from(book: Book, taught: [Size], floor: Floor) -> List<Option> {
  taught.filter_map(number => {
    figure = book.figures[number]
    if not figure.can_follow(floor.last_hand) { return none }
    Option { figure: number, beats: figure.beats, next: try floor_after(figure, floor) }
  })
}

// Returns none if the figure can't start from there. It doesn't look at the last hand.
pub fn floor_after(figure: Figure, floor: Floor) -> Floor? {
  Floor {
    position: try figure.dance(floor.position),
    last_hand: figure.hand_after(floor.last_hand),
  }
}
