test "where there's nothing to choose, both sides score the same" (seed: Int) {
  var comparison = Comparison(Settings { tasks: 7, cores: 7, promise: 1 }, 3, seed), counted = 0
  for _ in 0..40 {
    counted += comparison.play().readings.sum(reading => reading.progress)
  }

  expect comparison.learned.score == comparison.baseline.score
  expect comparison.learned.score.progress == counted
  expect counted < 40 * 7 * 1000  // Some tasks waited for input, so the phases had to agree too.
}
