// The music comes in strains of equal length. One ends at every multiple of that in the count.

pub const max_strain_beats = 64

pub type Strain = Int where 1 <= it <= max_strain_beats

// A way that's longer than this doesn't fit the music.
pub const max_fitting_beats = 1024
