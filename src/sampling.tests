import ./fixtures { bully, calculating, known_rates, seats_of, waiting }

const stranger: Kind = 5

test "kinds that have never met are brought together" {
  var plan = Plan(2, seats_of([calculating, stranger, waiting, waiting]))
  before = plan.pairs()
  expect take_sample(edit plan, known_rates(), 2, 100) == before
  expect plan.pairs() == [
    Pair { first: 0, second: 1, purpose: :sampling },
    Pair { first: 3, second: 2, purpose: :sampling },
  ]
}

test "a pairing is sampled again only when it's stale, and may be drawn from the bench" {
  var plan = Plan(1, seats_of([calculating, waiting, bully]))
  expect take_sample(edit plan, known_rates(), 101, 100) == []
  expect take_sample(edit plan, known_rates(), 102, 100) == [Pair { first: 0, second: 1 }]
  expect plan.pairs() == [Pair { first: 0, second: 2, purpose: :sampling }]
}

test "a sample doesn't bench a task that's due" {
  var seats = seats_of([calculating, waiting, stranger])
  for edit seat in seats[..2] { seat.is_due = true }
  var plan = Plan(1, seats)
  expect take_sample(edit plan, known_rates(), 2, 100) == []
}

test "a pairing that's about to run anyway isn't sampled" {
  var plan = Plan(2, seats_of([stranger; 4]))
  expect take_sample(edit plan, known_rates(), 2, 100) == []
}
