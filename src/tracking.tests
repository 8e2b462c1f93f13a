import ./model { Sketch }
import ./samples { squares }

const zero_box = "L4> F3< L3> F2< / F4> L1< F1> L2<"

fn from_home(calls: Str) -> Floor {
  example = squares()
  follow_calls(example, samples.home(example), calls)
}

test "calls lead to a position, a last hand and a count" {
  position = read_position(squares(), zero_box)
  expect from_home("Heads square thru,") == Floor { position, last_hand: :left, count: 10 }
  expect from_home("Heads square thru, dosado,") == Floor { position, last_hand: none, count: 16 }
  expect from_home("") == samples.home(squares())
}

test "the count goes on from where it was, whether or not a figure fits, and may pass 1024" {
  start = Floor { ..samples.home(squares()), count: 1020, strain: 16 }
  expect follow_calls(squares(), start, "circle left, forward and back")
    == Floor { ..start, count: 1044 }
}

test "what has been danced may have used a hand twice" {
  expect from_home("heads square thru, allemande left, swing").position == squares().home
}

test "a call that can't be danced is refused" {
  expect from_home("swing, twirl") fails Refusal { message: "'swing' can't start from 'square'" }
  expect from_home("dosado?") fails Refusal { message: "the book has no figure called 'dosado?'" }
  expect from_home("heads square thru, half sashay, slide thru") fails Refusal {
    message: "'slide thru' needs other dancers on these spots of 'boxes'",
  }
}

test "a picture needs every dancer, in a formation that the book has" {
  expect read_position(squares(), zero_box.replace("L4", "L3")) fails Refusal {
    message: "the picture has to name each of L1 to L4 and F1 to F4 once",
  }

  expect read_position(squares(), zero_box.replace("L4>", "L4^")) fails Refusal {
    message: "the book has no formation with these spots and facings",
  }

  expect read_position(squares(), "L1^") fails Refusal {
    message: "a picture needs 8 dancers, and this one has 1",
  }
}

type Number = Int where 0 <= it < 6

test "typed names are followed as the model dances them" (sketch: Sketch, numbers: [Number; 3]) {
  var expected = sketch.start(), calls = ""
  for number in numbers {
    calls.add(" FIGURE  {number} , ,")
    figure = sketch.book().figures[number]
    after = model.step(figure, Floor { ..expected, last_hand: none }) else {
      expect follow_calls(sketch.book(), sketch.start(), calls) fails Refusal { .. }
      return
    }

    expected = Floor { ..after, count: expected.count + figure.beats }
    expect follow_calls(sketch.book(), sketch.start(), calls) == expected
  }
}
