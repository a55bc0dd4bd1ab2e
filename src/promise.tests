import random
import ./fixtures { fewest_to_run }

expect shortest_promise(8, 4) == 1
expect shortest_promise(9, 4) == 2
expect shortest_promise(1, 4) == 1

test "tasks that would run out of time together are made due early" {
  var keeper = PromiseKeeper(5, 1, 4), due_counts = List<Int>()
  for _ in 0..4 {
    line = keeper.line([true; 5])
    due = line[..keeper.due_count(line)]
    due_counts.push(due.size)
    keeper.advance(line, List.filled_by(5, task => not due.has(u32(task))))
  }

  expect due_counts == [0, 1, 2, 2]
}

test "no turn is saved for a task that isn't ready" {
  keeper = PromiseKeeper(4, 1, 2)
  expect keeper.due_count(keeper.line([true; 4])) == 2
  blocked = each(0..4)
  expect keeper.due_count(keeper.line(List.filled_by(4, task => task != blocked))) == 1
}

test "the fewest due tasks keep the promise, however readiness and free threads go" (seed: Int) {
  var rng = random.new(seed)
  (tasks, cores) = (rng.between(1, 20), rng.between(1, 3))
  promise = shortest_promise(tasks, cores) + rng.below(3)
  (block_chance, run_chance) = (0.1 * F64(rng.below(3)), 0.1 * F64(rng.below(3)))
  var keeper = PromiseKeeper(tasks, cores, promise), last_served = List.filled(tasks, 0)
  for round in 1..=60 {
    ready = List.filled_by(tasks, _ => not rng.chance(block_chance))
    line = keeper.line(ready)
    due = line[..keeper.due_count(line)]
    expect due.size <= 2 * cores
    expect due.size == fewest_to_run(line.map(task => last_served[task] + promise - round), cores)
    for task in 0..tasks {
      if due.has(u32(task)) or not ready[task] or rng.chance(run_chance) {
        last_served[task] = round
      }

      expect round - last_served[task] < promise
    }

    keeper.advance(line, last_served.map(served => served != round))
  }
}

test "a task that's due can wait if another runs in its place, but not both" {
  keeper = PromiseKeeper(3, 1, 2)
  line = keeper.line([true; 3])
  expect line[..keeper.due_count(line)] == [0]
  expect keeper.with_more_waiting(line, [false, false, true], [true, false, false])
    == [true, false, true]
  expect keeper.with_more_waiting(line, [false, false, true], [true, true, false])
    == [false, true, true]
}

test "a task that's asked to wait is refused only if some task would then be late" (seed: Int) {
  var rng = random.new(seed)
  (tasks, cores) = (rng.between(1, 20), rng.between(1, 3))
  promise = shortest_promise(tasks, cores) + rng.below(3)
  var keeper = PromiseKeeper(tasks, cores, promise)
  for _ in 0..40 {
    line = keeper.line(List.filled_by(tasks, _ => not rng.chance(0.1)))
    not_due = line[keeper.due_count(line)..]
    is_waiting = List.filled_by(tasks, task => not_due.has(u32(task)) and rng.chance(0.7))
    is_asked = List.filled_by(tasks, _ => rng.chance(0.6))
    will_wait = keeper.with_more_waiting(line, is_waiting, is_asked)

    rounds_left =
      line.filter(task => will_wait[task]).map(task => promise - 1 - keeper.waited[task])
    expect fewest_to_run(rounds_left, cores) == 0
    for task in line {
      if is_asked[task] and not will_wait[task] {
        expect not is_waiting[task]
        expect fewest_to_run(rounds_left + [promise - 1 - keeper.waited[task]], cores) > 0
      } else {
        expect will_wait[task] == (is_waiting[task] or is_asked[task])
      }
    }

    keeper.advance(line, will_wait)
  }
}
