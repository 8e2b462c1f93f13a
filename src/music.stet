// The music comes in strains of equal length. One ends at every multiple of that in the count.

pub const max_strain_beats = 64

pub type Strain = Int where 1 <= it <= max_strain_beats

// A timetable grows with a phrase's length, and no dance needs a longer one.
pub const max_phrase_beats = 1024

// The program may ask itself for a way of no beats, but the teacher can't.
pub type PhraseBeats = Int where 0 <= it <= max_phrase_beats
pub type TypedPhrase = Int where 1 <= it <= max_phrase_beats

pub const max_set_count = 1024

// The count can be set this high. Figures and waits may take it higher.
pub type SetCount = Int where 0 <= it <= max_set_count

pub const max_wait_beats = 1024

pub type Wait = Int where 1 <= it <= max_wait_beats

// A way that's longer than this doesn't fit the music.
pub const max_fitting_beats = 1024

// Returns whether a figure fits the music, in a way that ends with a strain `rest` beats after it.
// Counting back from that end, it doesn't matter where the way began.
pub fn can_come_before(strain: Strain, beats: Size, rest: Size) -> Bool {
  claim result == fits_before(strain, beats, rest)

  rest % strain + beats <= strain or (rest % strain == 0 and beats % strain == 0)
}

// Returns whether a figure fits the music if it follows this count. The rule is the same forward.
pub fn can_come_after(strain: Strain, beats: Size, count: Size) -> Bool {
  claim result == fits_before(strain, beats, count)

  can_come_before(strain, beats, count)
}

// This is `can_come_before` for claims.
pub spec fn fits_before(strain: Strain, beats: Int, rest: Int) -> Bool {
  opaque
  rest % strain + beats <= strain or (rest % strain == 0 and beats % strain == 0)
}
