// The ways to get a job onto the bench, other than picking one from a shelf.
import router
import ./ledger
import ./rules/jobs { Job, Ticket }
import ./rules/orders { order_book }
import ./rules/setter { Grade }

// The first order after `current` that isn't mended, going round to the start of the book.
pub fn next_order(current: Str) -> Job? {
  start = order_book.find_where(order => order.id == current).map(at => at + 1) else 0
  (order_book[start..] + order_book[..start]).first_where(
    order => ledger.work_on(order).stage() != :mended
  )
}

pub fn take_walk_in(grade: Grade) {
  ticket = Ticket { grade, number: 10_000 + Random.below(90_000) }
  router.push("?job={ticket.id()}")
}
