import ./hardware { Pair, Task }

fn owed(task: Task, amount: Int) -> Seat { Seat { task, kind: 0, owed: amount } }

test "the promise comes first, and then what's owed" {
  due = Seat { ..owed(0, -900), is_due: true }
  plan = line_up(1, [due], [owed(1, 100), owed(2, 500), owed(3, 300)])
  expect plan.pairs() == [Pair { first: 2, second: 0 }]
  expect plan.seats[2..] == [owed(3, 300), owed(1, 100)]
}

test "a spare thread goes to the task that's owed the most" {
  plan = line_up(2, [], [owed(0, 100), owed(1, 500), owed(2, 300)])
  expect plan.pairs() == [Pair { first: 1, second: none }, Pair { first: 2, second: 0 }]
}
