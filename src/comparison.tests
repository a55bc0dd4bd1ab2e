import ./hardware { Pair }
import ./machine { Machine }

test "where there's nothing to choose, both sides score the same" (seed: Int) {
  var comparison = Comparison(Settings { tasks: 7, cores: 7, promise: 1 }, 3, seed), counted = 0
  for _ in 0..40 {
    counted += comparison.play().readings.sum(reading => reading.progress)
  }

  expect comparison.learned.score == comparison.baseline.score
  expect comparison.learned.score.progress == counted
  expect counted < 40 * 7 * 1000  // Some tasks waited for input, so the phases had to agree too.
}

test "arbitrary pairing makes the progress of the average pair" {
  (phase, seed) = (1_000_000_000, 4)  // No task leaves its first phase.
  var comparison = Comparison(Settings { tasks: 4, cores: 1, promise: 4 }, phase, seed)
  for _ in 0..1200 { _ = comparison.play() }

  truth = Machine(4, phase, seed)
  var expected = 0
  for first in 0..4 {
    for second in 0..first {
      expected += 200 * truth.true_progress(Pair { first: u32(first), second: u32(second) })
    }
  }

  expect (comparison.baseline.score.progress - expected).abs() < expected / 30
}

test "each side ends with its own last task, whichever ends first" {
  file =
    "task a run_network:9\ntask b find_seeds:9\ntask c run_network:9\ntask d count_kmers:4 at 3"
  settings = Settings { tasks: 4, cores: 1, promise: 4 }
  var leads = List<Int>()
  for seed in 0..20 {
    var comparison = Comparison.for_pipeline(settings, Frozen.of(pipeline.parse(file)), seed)
    comparison.play_to_end((_, _) => {})
    for side in [comparison.learned, comparison.baseline] {
      execution = try side.execution()
      expect List.filled_by(4, task => execution.last_round(u32(task))).max()
        == side.rounds_played()

      // A task's last round counts in full.
      expect 31_000 < side.score.progress < 35_000
    }

    leads.push(comparison.baseline.rounds_played() - comparison.learned.rounds_played())
  }

  expect leads.any(lead => lead > 0) and leads.any(lead => lead < 0)
}
