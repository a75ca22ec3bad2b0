// A job is an order from the book or a walk-in, solved and ready for the bench.
import ./board { Board }
import ./orders { order_book }
import ./setter { Grade }

// `id` names the job in the page's address and in saved work.
pub data Job { id: Text, grade: Grade, title: Text, note: Text, puzzle: Board }

pub fn find(id: Str) -> Job? {
  if read_ticket(id) is some(ticket) { return walk_in(ticket) }
  order_book.first_where(order => order.id == id)
}

// A walk-in is set on the spot, from its grade and its ticket's number.
pub data Ticket { grade: Grade, number: Int }

pub fn Ticket.id(self) -> Text { "{@grade.name}-{@number}" }

pub fn read_ticket(id: Str) -> Ticket? {
  (grade, some(number)) = id.cut('-') else return none
  Ticket { grade: try Grade.from_name(grade), number: try number.parse_digits(10) }
}

fn walk_in(ticket: Ticket) -> Job {
  Job {
    id: ticket.id(),
    grade: ticket.grade,
    title: "Walk-in {ticket.number}",
    note: "I found this on the doorstep. It looks like that same setter's work.",
    puzzle: setter.set_board(ticket.grade, ticket.number),
  }
}
