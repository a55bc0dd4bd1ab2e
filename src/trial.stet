// Runs a policy on a machine, and scores it by what really happened, and not by its estimates.
import ./execution { Execution }
import ./hardware { Choice, Count, Pair, Policy, Reading, Rounds, Task, threads_given, times_read }
import ./machine { Machine }
import ./pipeline { Pipeline }

pub type Trial { machine: Machine, pub readonly score: Score }

pub fn Trial.new(tasks: Count, phase_rounds: Rounds, seed: Int) -> Trial {
  Trial { machine: Machine(tasks, phase_rounds, seed), score: Score(tasks) }
}

pub fn Trial.for_pipeline(pipeline: Frozen<Pipeline>, seed: Int) -> Trial {
  Trial { machine: Machine.for_pipeline(pipeline, seed), score: Score(pipeline.jobs.size) }
}

pub fn Trial.rounds_played(self) -> Int { @machine.round }

pub fn Trial.execution(self) -> read Execution? { @machine.execution() }

// The built-in mix never finishes.
pub fn Trial.is_finished(self) -> Bool {
  claim if result {
    @execution() is some(execution)
      and every task in 0..execution.pipeline.jobs.size { execution.work_left(task) <= 0 }
  }

  @execution() is some(execution) and execution.is_finished()
}

pub data Round { ready: List<Bool>, pairs: List<Pair>, readings: List<Reading> }

pub fn Trial.play<P: Policy>(edit self, edit policy: P) -> Round uses nothing {
  claim @rounds_played() == (old self).rounds_played() + 1
  claim @score.progress == old @score.progress + result.readings.sum(reading => reading.progress)
  claim any Machine.run returned counted { counted == result.readings }
  claim Machine.run.calls.size == 1
  claim result.ready == (old @machine).ready()
  claim every task: Task {
    times_read(result.readings, task) == threads_given(result.pairs, task)
  }

  ready = @machine.ready()
  choice = policy.choose(ready)
  @score.charge_sampling(choice, @machine)
  readings = @machine.run(choice.pairs)
  policy.observe(ready, readings)
  @score.add(ready, readings)
  Round { ready, pairs: choice.pairs, readings }
}

pub type TaskScore {
  pub readonly waited: Int = 0,
  // How far it's behind an equal share of the rounds in which it was ready.
  pub readonly lag: F64 = 0.0,
}

pub type Score {
  pub readonly tasks: List<TaskScore>,
  pub readonly progress: Int = 0,
  // The most rounds in a row for which a ready task didn't run.
  pub readonly longest_wait: Int = 0,
  // The furthest that any task has been behind an equal share of the progress.
  pub readonly worst_lag: F64 = 0.0,
  pub readonly sampling_core_rounds: Int = 0,
  // How much more progress their rounds would have made without the samples.
  pub readonly sampling_cost: Int = 0,
}

fn Score.new(tasks: Count) -> Score { Score { tasks: List.filled(tasks, TaskScore {}) } }

fn Score.charge_sampling(edit self, choice: Choice, truth: Machine) {
  @sampling_core_rounds += choice.pairs.count(pair => pair.purpose is :sampling)
  without_sample = choice.without_sample else return
  for core, pair in choice.pairs {
    given_up = without_sample[core]
    if given_up != pair {
      @sampling_cost += truth.true_progress(given_up) - truth.true_progress(pair)
    }
  }
}

fn Score.add(edit self, ready: [Bool], readings: [Reading]) {
  require ready.size == @tasks.size
  claim @progress == old @progress + readings.sum(reading => reading.progress)
  claim @tasks.size == old @tasks.size
  claim every task: Task {
    if task < @tasks.size {
      is_waiting = ready[task] and times_read(readings, task) == 0
      @tasks[task].waited == if is_waiting { (old @tasks)[task].waited + 1 } else { 0 }
    }
  }

  claim @longest_wait >= old @longest_wait and every task in @tasks { task.waited <= @longest_wait }
  claim @longest_wait == old @longest_wait or any task in @tasks { task.waited == @longest_wait }

  progress = readings.sum(reading => reading.progress)
  @progress += progress

  ready_count = ready.count(is_ready => is_ready)
  share = if ready_count == 0 { 0.0 } else { F64(progress) / F64(ready_count) }
  for task, is_ready in ready {
    if is_ready {
      @tasks[task].waited += 1
      @tasks[task].lag += share
    } else {
      @tasks[task].waited = 0
    }
  }

  for reading in readings {
    @tasks[reading.task].waited = 0
    @tasks[reading.task].lag -= F64(reading.progress)
  }

  for task in @tasks {
    if task.waited > @longest_wait { @longest_wait = task.waited }
    if task.lag > @worst_lag { @worst_lag = task.lag }
  }
}
