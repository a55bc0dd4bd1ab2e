import random

expect shortest_promise(8, 4) == 1
expect shortest_promise(9, 4) == 2
expect shortest_promise(1, 4) == 1

test "tasks that would run out of time together are made due early" {
  var turns = Turns(5, 1, 4), due_counts = List<Int>()
  for _ in 0..4 {
    due = turns.queue[..turns.due_count()]
    due_counts.push(due.size)
    turns.advance(List.filled_by(5, task => not due.has(u32(task))))
  }

  expect due_counts == [0, 1, 2, 2]
}

test "the promise holds, however readiness and the free threads are chosen" (seed: Int) {
  var rng = random.new(seed)
  (tasks, cores) = (rng.between(1, 20), rng.between(1, 3))
  promise = shortest_promise(tasks, cores) + rng.below(3)
  (block_chance, run_chance) = (0.1 * F64(rng.below(3)), 0.1 * F64(rng.below(3)))
  var turns = Turns(tasks, cores, promise), last_served = List.filled(tasks, 0)
  for round in 1..=60 {
    due = turns.queue[..turns.due_count()]
    expect due.size <= 2 * cores
    for task in 0..tasks {
      if due.has(u32(task)) or rng.chance(block_chance) or rng.chance(run_chance) {
        last_served[task] = round
      }

      expect round - last_served[task] < promise
    }

    turns.advance(last_served.map(served => served != round))
  }
}
