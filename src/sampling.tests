import random
import ./fixtures { bully, calculating, known_rates, random_plan, seats_of, memory_bound }
import ./hardware { Pair }

const stranger: Kind = 5

// Says whether there was a sample to take.
fn sample(edit plan: Plan, round: RoundNumber) -> Bool {
  (thread, other) = stalest_swap(plan, known_rates(), round, 100) else return false
  take_sample(edit plan, thread, other)
  true
}

test "kinds that have never met are brought together" {
  var plan = Plan(2, seats_of([calculating, stranger, memory_bound, memory_bound]))
  expect sample(edit plan, 2)
  expect plan.pairs() == [
    Pair { first: 0, second: 1, purpose: :sampling },
    Pair { first: 3, second: 2, purpose: :sampling },
  ]
}

test "a pairing is sampled again only when it's stale, and may be drawn from the bench" {
  var plan = Plan(1, seats_of([calculating, memory_bound, bully]))
  expect not sample(edit plan, 101)
  expect sample(edit plan, 102)
  expect plan.pairs() == [Pair { first: 0, second: 2, purpose: :sampling }]
}

test "a sample doesn't bench a task that's due" {
  var seats = seats_of([calculating, memory_bound, stranger])
  for edit seat in seats[..2] { seat.is_due = true }
  var plan = Plan(1, seats)
  expect not sample(edit plan, 2)
}

test "a pairing that's about to run anyway isn't sampled" {
  var plan = Plan(2, seats_of([stranger; 4]))
  expect not sample(edit plan, 2)
}

test "a sample changes just the cores that it marks" (seed: Int) {
  var rng = random.new(seed), plan = random_plan(edit rng)
  for core in 0..plan.cores {
    if rng.chance(0.3) { plan.reserve(core, :fairness) }
  }

  before = plan.pairs()
  is_taken = sample(edit plan, 2)
  after = plan.pairs()
  expect is_taken == after.any(pair => pair.purpose is :sampling)
  for core, pair in after {
    if pair.purpose is :sampling {
      expect before[core].purpose is :throughput
    } else {
      expect pair == before[core]
    }
  }
}
