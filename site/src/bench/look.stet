// The printed clue that the player is looking at in the survey, whose squares are outlined.
import ../rules/clue { Clue }

// How they picked it out, which decides what ends the look.
pub type Way = pointer | key

pub data Look { printed: Clue, way: Way }
