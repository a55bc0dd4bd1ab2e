// Runs a policy on a machine, and scores it from the counters, without asking the policy.
import ./hardware { Count, Pair, Policy, Reading, Rounds }
import ./machine { Machine }

pub type Trial { machine: Machine, pub readonly score: Score }

pub fn Trial.new(tasks: Count, phase_rounds: Rounds, seed: Int) -> Trial {
  Trial { machine: Machine(tasks, phase_rounds, seed), score: Score(tasks) }
}

pub data Round { pairs: List<Pair>, readings: List<Reading> }

pub fn Trial.play<P: Policy>(edit self, edit policy: P) -> Round uses nothing {
  ready = @machine.ready()
  pairs = policy.choose(ready)
  readings = @machine.run(pairs)
  policy.observe(ready, readings)
  @score.add(ready, readings)
  Round { pairs, readings }
}

type TaskScore {
  waited: Int = 0,
  lag: F64 = 0.0,  // How far it's behind an equal share of the rounds in which it was ready.
}

pub type Score {
  tasks: List<TaskScore>,
  pub readonly progress: Int = 0,
  // The most rounds in a row for which a ready task didn't run.
  pub readonly longest_wait: Int = 0,
  // The furthest that any task has been behind an equal share of the progress.
  pub readonly worst_lag: F64 = 0.0,
}

fn Score.new(tasks: Count) -> Score { Score { tasks: List.filled(tasks, TaskScore {}) } }

fn Score.add(edit self, ready: [Bool], readings: [Reading]) {
  progress = readings.sum(reading => reading.progress)
  @progress += progress

  ready_count = ready.count(is_ready => is_ready)
  if ready_count == 0 { return }
  share = F64(progress) / F64(ready_count)
  for task, is_ready in ready {
    if is_ready {
      @tasks[task].waited += 1
      @tasks[task].lag += share
    }
  }

  for reading in readings {
    @tasks[reading.task].waited = 0
    @tasks[reading.task].lag -= F64(reading.progress)
  }

  for task in @tasks {
    if task.waited > @longest_wait { @longest_wait = task.waited }
    if task.lag > @worst_lag { @worst_lag = task.lag }
  }
}
