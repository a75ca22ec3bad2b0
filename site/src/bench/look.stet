// The printed clue that the player is looking at in the survey, whose squares are outlined.
import ../rules/clue { Clue }

// How they picked it out, which decides what ends the look. The first two are on the grid.
pub type Way = pointer | key | hint_words

pub data Look { printed: Clue, way: Way }
