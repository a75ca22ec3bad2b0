test "every order suits its grade, and logic finds all its forced squares" {
  job = find("{each(1..=18)}") else panic("no such order")
  setter.expect_to_suit(job.grade, job.puzzle)
}

test "the orders are numbered in turn" {
  expect order_book.map(order => order.id) == List.filled_by(18, i => "{i + 1}")
}

test "a customer who counts the answers has counted right" {
  expect ["1", "2", "9", "17", "18"].map(id => find(id)?.puzzle.answers.size else 0)
    == [3, 2, 5, 6, 8]
}

test "a ticket is read back from its id, and nothing else is a ticket" {
  ticket = Ticket { grade: :master, number: 4711 }
  expect read_ticket(ticket.id()) == ticket
  expect read_ticket(
    each("", "master", "master-", "master--1", "boss-1", "master-99999999999999999999")
  ) is none
}

// Saved work and shared links rely on this. Three of the orders began as these walk-ins.
test "a walk-in's ticket keeps its board from one version to the next" {
  (ticket, order) = each(("apprentice-9", "1"), ("journeyman-23", "12"), ("master-25", "17"))
  expect find(ticket)?.puzzle == find(order)?.puzzle
}
