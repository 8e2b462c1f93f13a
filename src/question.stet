// What the teacher asks. The floor lasts from one line of a live session to the next, and the rest
// of a question is for one answer.
import ./figure { Hand, Position }
import ./music { PhraseBeats, Strain }

// Where the dancers are, the hand that they used last, if any, and how many beats have gone by.
// With a strain, a way from here has to fit the music.
pub data Floor { position: Position, last_hand: Hand?, count: Size = 0, strain: Strain? = none }

pub fn Floor.after_waiting(self, beats: Size) -> Floor { Floor { ..self, count: @count + beats } }

// A way from the floor has to take exactly the phrase's beats, if there's one, and begin with the
// `first` figure, which is a place in the book, if one has been chosen.
pub data Question { floor: Floor, phrase: PhraseBeats? = none, first: Size? = none }

pub fn Question.after_waiting(self, beats: Size) -> Question {
  Question { ..self, floor: @floor.after_waiting(beats) }
}

pub fn Question.at_any_length(self) -> Question { Question { ..self, phrase: none } }

// Leaves out both the phrase and the strain.
pub fn Question.without_music(self) -> Question {
  Question { floor: Floor { ..@floor, strain: none }, first: @first }
}
