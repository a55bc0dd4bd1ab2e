// Runs the scheduler and arbitrary pairing side by side, on two copies of one machine.
import ./arbitrary { Arbitrary }
import ./hardware { Rounds }
import ./scheduler { Scheduler, Settings }
import ./trial { Round, Trial }

pub type Comparison {
  pub readonly scheduler: Scheduler,
  pub readonly learned: Trial,
  arbitrary: Arbitrary,
  pub readonly baseline: Trial,
  pub readonly rounds: Size = 0,
}

pub fn Comparison.new(settings: Settings, phase_rounds: Rounds, seed: Int) -> Comparison {
  start = Trial(settings.tasks, phase_rounds, seed)
  Comparison {
    scheduler: Scheduler(settings),
    learned: start,
    arbitrary: Arbitrary(settings.cores, seed),
    baseline: start,
  }
}

// Plays a round on each machine, and returns the scheduler's.
pub fn Comparison.play(edit self) -> Round {
  @rounds += 1
  _ = @baseline.play(edit @arbitrary)
  @learned.play(edit @scheduler)
}
