import random
import ./fixtures {
  bully, calculating, known_rates, plain_total, random_plan, random_rates, seats_of, memory_bound,
}
import ./hardware { Pair }
import ./plan { Seat }

// Returns the pair that runs, if task 2 would add 500 to the core by replacing the bully, task 1.
fn pair_with_bully(net_debt: Int, is_due: Bool) -> Pair {
  var seats = seats_of([calculating, bully, memory_bound])
  seats[1] = Seat { ..seats[1], net_debt, is_due }
  var plan = Plan(1, seats)
  bring_in_partners(edit plan, known_rates(), 5)
  plan.pair(0)
}

test "a bad partner is passed over until it's owed enough, or is due" {
  expect pair_with_bully(2499, is_due: false) == Pair { first: 0, second: 2 }
  expect pair_with_bully(2500, is_due: false) == Pair { first: 0, second: 1 }
  expect pair_with_bully(0, is_due: true) == Pair { first: 0, second: 1 }
}

test "several tasks of one kind can be brought in, but not onto a reserved core" {
  var plan = Plan(3, seats_of(List.filled(6, calculating) + [memory_bound; 3]))
  plan.reserve(0, :fairness)
  bring_in_partners(edit plan, known_rates(), 5)
  expect plan.pairs().filter_map(pair => pair.second) == [5, 6, 7]
}

test "any change raises the total" (seed: Int) {
  var rng = random.new(seed), plan = random_plan(edit rng)
  rates = random_rates(edit rng)
  before = plan.seats
  bring_in_partners(edit plan, rates, 5)
  expect plan.seats == before
    or plain_total(plan.seats, plan.cores, rates) > plain_total(before, plan.cores, rates)
}
