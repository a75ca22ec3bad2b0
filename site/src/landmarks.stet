// The ids of the elements that are measured or scrolled to from another file. An element takes its
// id from here, so this is the list of what depends on it.

// grid_watch.stet measures whichever of these two grids is on the bench, and waits for one of them
// while a job is being fetched.
pub const pad = "pad"
pub const light_table = "light-table"
pub const fetching = "fetching"

// `show_paper` in bench/mat.stet scrolls to these, and to the pad.
pub const edits = "edits"
pub const squares = "squares"
