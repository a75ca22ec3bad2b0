// Boards, clues and marks for the other tests to share.
import ./board { Board }
import ./clue { Clue }
import ./jobs { Job }
import ./notation
import ./survey { Mark }

// The top row is full, the middle row is empty, and any one square of the bottom row is shaded.
pub fn three_answers() -> Board { notation.read_board("3 / r00=3 r10=0 r20=1 / r c") }

pub fn job_of(id: Str) -> Job { jobs.find(id) else panic("there's no job {id}") }

pub fn board_of(id: Str) -> Board { job_of(id).puzzle }

pub fn extra(word: Str) -> Clue { notation.read_clue(word) else panic("not a clue") }

pub fn picture(shading: [Bool]) -> Text {
  shading.map(is_shaded => if is_shaded { "#" } else { "." }).join("")
}

// Reads "#" as shaded, "." as clear, "?" as a flag and "_" as unmarked, and skips the rest.
pub fn marks_of(text: Str) -> List<Mark> { text.bytes.filter_map(mark_of) }

table mark_of(symbol: u8) -> Mark? {
  '#'  => :shaded
  '.'  => :clear
  '?'  => :either
  '_'  => :blank
  else => none
}
