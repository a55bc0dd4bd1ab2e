// Runs the scheduler and arbitrary pairing side by side, on two copies of one machine.
import ./arbitrary { Arbitrary }
import ./hardware { Rounds, Task, is_ready, threads_given }
import ./pipeline { Pipeline }
import ./scheduler { Scheduler, Settings }
import ./trial { Round, Trial }

pub type Comparison {
  pub readonly scheduler: Scheduler,
  pub readonly learned: Trial,
  arbitrary: Arbitrary,
  pub readonly baseline: Trial,
}
  // Going by what the machine ran, no ready task has ever been left out for a whole promise.
  claim @learned.score.longest_wait < @scheduler.settings.promise
  // The scheduler's count of each wait agrees with the score's.
  claim @learned.score.tasks.size == @scheduler.settings.tasks
  claim every task, scored in @learned.score.tasks {
    scored.waited == @scheduler.keeper.waited[task]
  }
  // Both sides have the same cores, and one has played fewer rounds only if it has finished.
  claim @arbitrary.cores == @scheduler.settings.cores
  claim @baseline.rounds_played() >= @learned.rounds_played() or @baseline.is_finished()
  claim @baseline.rounds_played() <= @learned.rounds_played() or @learned.is_finished()

pub fn Comparison.new(settings: Settings, phase_rounds: Rounds, seed: Int) -> Comparison {
  claim result.scheduler.settings == settings
  claim identical(result.learned, result.baseline) and result.learned.score.progress == 0

  Comparison.starting_from(Trial(settings.tasks, phase_rounds, seed), settings, seed)
}

pub fn Comparison.for_pipeline(
  settings: Settings,
  pipeline: Frozen<Pipeline>,
  seed: Int,
) -> Comparison {
  require settings.tasks == pipeline.jobs.size
  claim result.scheduler.settings == settings
  claim identical(result.learned, result.baseline) and result.learned.score.progress == 0

  Comparison.starting_from(Trial.for_pipeline(pipeline, seed), settings, seed)
}

fn Comparison.starting_from(take start: Trial, settings: Settings, seed: Int) -> Comparison {
  proved require start.rounds_played() == 0 and start.score.longest_wait == 0
  proved require start.score.tasks.size == settings.tasks
  proved require every scored in start.score.tasks { scored.waited == 0 }

  Comparison {
    scheduler: Scheduler(settings),
    learned: start,
    arbitrary: Arbitrary(settings.tasks, settings.cores, settings.promise, seed),
    baseline: start,
  }
}

// Plays and returns a round of the scheduler's. The baseline plays one too, unless it has finished.
pub fn Comparison.play(edit self) -> Round {
  claim @scheduler.settings == old @scheduler.settings
  claim result.pairs.size == @scheduler.settings.cores
  claim every task: Task {
    threads_given(result.pairs, task) <= Int(is_ready(result.ready, task))
  }

  claim every task: Task {
    if task < @scheduler.settings.tasks {
      is_waiting = is_ready(result.ready, task) and threads_given(result.pairs, task) == 0
      @learned.score.tasks[task].waited
        == if is_waiting { (old @learned.score.tasks)[task].waited + 1 } else { 0 }
    }
  }

  // Each round is settled once, and nothing else changes a debt.
  claim @scheduler.ledger.is_settlement_of(old @scheduler.ledger, result.ready, result.readings)

  // Only what really ran is scored, so nothing is given back for sampling or fairness.
  claim @learned.score.progress
    == old @learned.score.progress + result.readings.sum(reading => reading.progress)

  if not @baseline.is_finished() { _ = @baseline.play(edit @arbitrary) }
  @learned.play(edit @scheduler)
}

// Plays a pipeline until each side has finished, and passes on each of the scheduler's rounds.
pub fn Comparison.play_to_end<E>(edit self, handle: fn(Int, Round) fails E) {
  claim @scheduler.settings == old @scheduler.settings
  claim if succeeds { @learned.is_finished() and @baseline.is_finished() }

  while not @learned.is_finished() {
    round = @play()
    handle(@learned.rounds_played(), round)
  }

  while not @baseline.is_finished() { _ = @baseline.play(edit @arbitrary) }
}
