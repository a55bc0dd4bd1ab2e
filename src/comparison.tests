import ./hardware { Pair }
import ./machine { Machine }

test "where there's nothing to choose, both sides score the same" (seed: Int) {
  var comparison = Comparison(Settings { tasks: 7, cores: 7, promise: 1 }, 3, seed), counted = 0
  for _ in 0..40 {
    counted += comparison.play().readings.sum(reading => reading.progress)
  }

  expect comparison.learned.score == comparison.baseline.score
  expect comparison.learned.score.progress == counted
  expect counted < 40 * 7 * 1000  // Some tasks waited for input, so the phases had to agree too.
}

test "arbitrary pairing makes the progress of the average pair" {
  (phase, seed) = (1_000_000_000, 4)  // No task leaves its first phase.
  var comparison = Comparison(Settings { tasks: 4, cores: 1, promise: 4 }, phase, seed)
  for _ in 0..1200 { _ = comparison.play() }

  truth = Machine(4, phase, seed)
  var expected = 0
  for first in 0..4 {
    for second in 0..first {
      expected += 200 * truth.true_progress(Pair { first: u32(first), second: u32(second) })
    }
  }

  expect (comparison.baseline.score.progress - expected).abs() < expected / 30
}
