import random
import ./fixtures { fewest_to_run }

expect shortest_promise(8, 4) == 1
expect shortest_promise(9, 4) == 2
expect shortest_promise(1, 4) == 1

test "tasks that would run out of time together are made due early" {
  var turns = Turns(5, 1, 4), due_counts = List<Int>()
  for _ in 0..4 {
    line = turns.line([true; 5])
    due = line[..turns.due_count(line)]
    due_counts.push(due.size)
    turns.advance(line, List.filled_by(5, task => not due.has(u32(task))))
  }

  expect due_counts == [0, 1, 2, 2]
}

test "no turn is saved for a task that isn't ready" {
  turns = Turns(4, 1, 2)
  expect turns.due_count(turns.line([true; 4])) == 2
  blocked = each(0..4)
  expect turns.due_count(turns.line(List.filled_by(4, task => task != blocked))) == 1
}

test "the fewest due tasks keep the promise, however readiness and free threads go" (seed: Int) {
  var rng = random.new(seed)
  (tasks, cores) = (rng.between(1, 20), rng.between(1, 3))
  promise = shortest_promise(tasks, cores) + rng.below(3)
  (block_chance, run_chance) = (0.1 * F64(rng.below(3)), 0.1 * F64(rng.below(3)))
  var turns = Turns(tasks, cores, promise), last_served = List.filled(tasks, 0)
  for round in 1..=60 {
    ready = List.filled_by(tasks, _ => not rng.chance(block_chance))
    line = turns.line(ready)
    due = line[..turns.due_count(line)]
    expect due.size <= 2 * cores
    expect due.size == fewest_to_run(line.map(task => last_served[task] + promise - round), cores)
    for task in 0..tasks {
      if due.has(u32(task)) or not ready[task] or rng.chance(run_chance) {
        last_served[task] = round
      }

      expect round - last_served[task] < promise
    }

    turns.advance(line, last_served.map(served => served != round))
  }
}
