import random
import ./fixtures { bully, calculating, known_rates, random_plan, seats_of, waiting }

const stranger: Kind = 5

test "kinds that have never met are brought together" {
  var plan = Plan(2, seats_of([calculating, stranger, waiting, waiting]))
  before = plan.pairs()
  expect take_sample(edit plan, known_rates(), 2, 100) == before
  expect plan.pairs() == [
    Pair { first: 0, second: 1, purpose: :sampling },
    Pair { first: 3, second: 2, purpose: :sampling },
  ]
}

test "a pairing is sampled again only when it's stale, and may be drawn from the bench" {
  var plan = Plan(1, seats_of([calculating, waiting, bully]))
  expect take_sample(edit plan, known_rates(), 101, 100) == []
  expect take_sample(edit plan, known_rates(), 102, 100) == [Pair { first: 0, second: 1 }]
  expect plan.pairs() == [Pair { first: 0, second: 2, purpose: :sampling }]
}

test "a sample doesn't bench a task that's due" {
  var seats = seats_of([calculating, waiting, stranger])
  for edit seat in seats[..2] { seat.is_due = true }
  var plan = Plan(1, seats)
  expect take_sample(edit plan, known_rates(), 2, 100) == []
}

test "a pairing that's about to run anyway isn't sampled" {
  var plan = Plan(2, seats_of([stranger; 4]))
  expect take_sample(edit plan, known_rates(), 2, 100) == []
}

test "the pairs given up are just those of the cores that a sample marks" (seed: Int) {
  var rng = random.new(seed), plan = random_plan(edit rng)
  for core in 0..plan.cores {
    if rng.chance(0.3) { plan.reserve(core, :fairness) }
  }

  before = plan.pairs()
  given_up = take_sample(edit plan, known_rates(), 2, 100)
  after = plan.pairs()
  expect given_up.size == after.count(pair => pair.purpose is :sampling)
  for core, pair in after {
    if pair.purpose is :sampling {
      expect before[core].purpose is :throughput and given_up.has(before[core])
    } else {
      expect pair == before[core]
    }
  }
}
