import random
import ./fixtures {
  calculating, known_rates, plain_total, random_plan, random_rates, seats_of, memory_bound,
}

test "opposites end up together" {
  var plan = Plan(2, seats_of([calculating, memory_bound, memory_bound, calculating]))
  swap_between_cores(edit plan, known_rates())
  for core in 0..2 { expect plan.seats[core].kind != plan.partner_kind(core) }
}

test "a tie isn't worth a swap" {
  seats = seats_of([calculating, memory_bound, memory_bound, calculating])
  var plan = Plan(2, seats)
  swap_between_cores(edit plan, Rates())
  expect plan.seats == seats
}

test "a reserved core keeps its pair" {
  seats = seats_of([calculating, memory_bound, memory_bound, calculating])
  var plan = Plan(2, seats)
  plan.reserve(each(0..4), :fairness)
  swap_between_cores(edit plan, known_rates())
  expect plan.seats == seats
}

test "no swap between cores is left that would raise the total" (seed: Int) {
  var rng = random.new(seed), plan = random_plan(edit rng)
  rates = random_rates(edit rng)
  before = plan.seats
  swap_between_cores(edit plan, rates)

  total = plain_total(plan.seats, plan.cores, rates)
  expect plan.seats == before or total > plain_total(before, plan.cores, rates)
  for a in 0..plan.threads() {
    for b in 0..a {
      var seats = copy plan.seats
      seats.swap(a, b)
      expect plain_total(seats, plan.cores, rates) <= total
    }
  }
}
