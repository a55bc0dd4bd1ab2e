import ./arbitrary { Arbitrary }

test "a score counts progress, and the waits and lag of ready tasks only" {
  var score = Score(3)
  reading = Reading { task: 0, partner: none, progress: 1000, memory: 0, vector: 0 }
  ready = [true, true, false]
  score.add(ready, [reading])
  score.add(ready, [reading])
  score.add(ready, [Reading { ..reading, task: 1 }])
  score.add([false; 3], [])
  expect (score.progress, score.longest_wait, score.worst_lag) == (3000, 2, 1000.0)
}

test "with a core each, no task waits or lags" (seed: Int) {
  var trial = Trial(5, 4, seed), policy = Arbitrary(5, seed)
  for _ in 0..40 { _ = trial.play(edit policy) }
  expect (trial.score.longest_wait, trial.score.worst_lag) == (0, 0.0)
}

test "equal turns don't give equal progress" {
  var trial = Trial(14, 40, 1), policy = Arbitrary(4, 1)
  for _ in 0..500 { _ = trial.play(edit policy) }
  expect trial.score.longest_wait == 1
  expect trial.score.worst_lag > 30_000.0
}
