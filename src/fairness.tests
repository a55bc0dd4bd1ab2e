import random
import ./fixtures { random_plan, random_rates }
import ./hardware { Pair, Task }

fn debtor(task: Task, net_debt: Int) -> Seat { Seat { task, kind: 0, net_debt } }

test "the promise comes first, and then what's owed" {
  due = Seat { ..debtor(0, -900), is_due: true }
  plan = line_up(1, 5, [due], [debtor(1, 100), debtor(2, 500), debtor(3, 300)])
  expect plan.pairs() == [Pair { first: 2, second: 0 }]
  expect plan.seats[2..] == [debtor(3, 300), debtor(1, 100)]
}

test "a spare thread goes to the task that's owed the most" {
  plan = line_up(2, 5, [], [debtor(0, 100), debtor(1, 500), debtor(2, 300)])
  expect plan.pairs() == [Pair { first: 1, second: none }, Pair { first: 2, second: 0 }]
}

test "past twice the tolerance, a task gets a core to itself" {
  expect line_up(1, 5, [], [debtor(0, 10_000), debtor(1, 0)]).pairs()
    == [Pair { first: 0, second: 1 }]
  expect line_up(1, 5, [], [debtor(0, 10_001), debtor(1, 0)]).pairs()
    == [Pair { first: 0, second: none }]
  due = Seat { ..debtor(0, 10_001), is_due: true }
  expect line_up(1, 5, [due], [debtor(1, 0)]).pairs() == [Pair { first: 0, second: none }]
}

test "a task that's due doesn't get a core to itself ahead of one that's owed more" {
  due = Seat { ..debtor(0, 10_001), is_due: true }
  expect line_up(1, 5, [due], [debtor(1, 99_000)]).pairs() == [Pair { first: 1, second: 0 }]
}

test "no debt takes the thread of a task that's due" {
  due = Seat { ..debtor(1, 0), is_due: true }
  expect line_up(1, 5, [due], [debtor(0, 99_000)]).pairs() == [Pair { first: 0, second: 1 }]
}

test "each task that's far behind gets the gentlest partner that's left" (seed: Int) {
  var rng = random.new(seed)
  drawn = random_plan(edit rng)
  rates = random_rates(edit rng)
  seats = drawn.seats
    .filter(seat => seat.task is not none)
    .map(seat => Seat { ..seat, is_due: false, net_debt: 1000 * rng.below(12) })
  var plan = line_up(drawn.cores, 5, [], seats)
  give_gentle_partners(edit plan, rates, 5)

  for core, seat in plan.seats[..plan.cores] {
    expect plan.is_reserved(core) == (seat.net_debt > 5000)
    if not plan.is_reserved(core) { continue }
    for other in plan.seats[plan.cores..plan.sibling(core)] {
      expect rates.beside(seat.kind, other.kind) <= rates.beside(seat.kind, plan.partner_kind(core))
    }
  }
}
