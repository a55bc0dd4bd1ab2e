import random
import ./arbitrary { Arbitrary }
import ./fixtures { made }
import ./ledger { Ledger }

test "a score counts progress, and the waits and lag of ready tasks only" {
  var score = Score(3)
  ready = [true, true, false]
  score.add(ready, [made(0, 1000)])
  score.add(ready, [made(0, 1000)])
  score.add(ready, [made(1, 1000)])
  score.add([false; 3], [])
  expect (score.progress, score.longest_wait, score.worst_lag) == (3000, 2, 1000.0)
}

test "a wait ends when its task stops being ready" {
  var score = Score(2)
  for ready in [[true, true], [false, false], [true, true]] { score.add(ready, []) }
  expect score.longest_wait == 1
}

test "with a core each, no task waits or lags" (seed: Int) {
  var trial = Trial(5, 4, seed), policy = Arbitrary(5, 5, 2, seed)
  for _ in 0..40 { _ = trial.play(edit policy) }
  expect (trial.score.longest_wait, trial.score.worst_lag) == (0, 0.0)
}

test "equal turns don't give equal progress" {
  var trial = Trial(14, 40, 1), policy = Arbitrary(14, 4, 2, 1)
  for _ in 0..500 { _ = trial.play(edit policy) }
  expect trial.score.longest_wait == 1
  expect trial.score.worst_lag > 30_000.0
}

test "a sample costs what the pairs that it replaced would have made, less its own progress" {
  truth = Machine(4, 40, 1)
  sampled = Pair { first: 0, second: 1, purpose: :sampling }
  choice = Choice {
    pairs: [
      sampled,
      Pair { first: none, second: none, purpose: :sampling },
      Pair { first: 2, second: 3 },
    ],
    without_sample: [
      Pair { first: 0, second: none },
      Pair { first: none, second: 1 },
      Pair { first: 2, second: 3 },
    ],
  }

  var score = Score(4), ran = copy truth
  score.charge_sampling(choice, truth)
  observed = ran.run([sampled]).sum(reading => reading.progress)
  expect score.sampling_core_rounds == 2
  expect score.sampling_cost == 2000 - truth.true_progress(sampled)
  expect (observed - truth.true_progress(sampled)).abs() <= observed / 20
}

test "a sample also costs a split that it prevents on another core" {
  truth = Machine(4, 40, 1)
  (sampled, shared) = (Pair { first: 0, second: 1 }, Pair { first: 2, second: 3 })
  var score = Score(4)
  score.charge_sampling(
    Choice {
      pairs: [Pair { ..sampled, purpose: :sampling }, shared],
      without_sample: [sampled, Pair { ..shared, second: none }],
    },
    truth,
  )
  expect score.sampling_core_rounds == 1
  expect score.sampling_cost == 1000 - truth.true_progress(shared)
}

test "whoever was ready before, a debt is within 0.05 of the report's lag" (seed: Int) {
  // Among many tasks, a rounding error can be large. Among a few, small ones can add up.
  (tasks, repeats) = each((400, 3), (4, 200))
  var rng = random.new(seed), ledger = Ledger(tasks), score = Score(tasks)
  cycle = List.filled_by(rng.between(2, 5), _ => {
    ready_count = rng.between(0, if rng.chance(0.5) { 2 } else { tasks })
    var ready = List.filled_by(tasks, task => task < ready_count)
    rng.shuffle(edit ready)
    running = List.filled_by(tasks, at => u32(at)).filter(task => ready[task] and rng.chance(0.7))
    (ready, running.map(task => made(task, rng.between(1, 1000))))
  })

  for _ in 0..repeats {
    for (ready, readings) in cycle {
      ledger.settle(ready, readings)
      score.add(ready, readings)
      for task, owed in ledger.owed { expect (F64(owed) - score.tasks[task].lag).abs() <= 50.0 }
    }
  }
}
