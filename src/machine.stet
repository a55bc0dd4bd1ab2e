// The simulated cores. The tasks' phases and demands are private to this module.
import random
import ./execution { Execution }
import ./hardware {
  Count, Pair, Percent, Progress, Reading, Rounds, Task, full_speed, made_by, threads_given,
  times_read,
}
import ./pipeline { Pipeline }
import ./workload { Demand }

const phases_per_batch = 4
const demand_spread = 8  // How far a demand may be from what's typical of its phase, in points.
const counter_noise = 3  // How far a counter may be from the demand, in points.
const speed_noise = 40   // How far a shared round's progress may be from its mean, in thousandths.

// A task of the built-in mix works through batches of reads, and waits for input after each.
type Worker {
  task: Task,
  // Only `enter_phase` draws from this, so a task has the same life however it's scheduled.
  life: random.Rng,
  phases_begun: Int,
  demand: Demand = Demand { scalar: 0, vector: 0, memory: 0, cache: 0 },
  work_left: Int = 0,
  ready_at: Int = 0,
}

type Mix { workers: List<Worker>, phase_rounds: Rounds }

type Load = mix(Mix) | pipeline(Execution)

pub type Machine { load: Load, noise: random.Rng, pub readonly round: Int = 0 }

// A phase takes `phase_rounds` on average, for a task that runs alone.
pub fn Machine.new(tasks: Count, phase_rounds: Rounds, seed: Int) -> Machine {
  workers = List.filled_by(tasks, task => Worker.new(u32(task), phase_rounds, seed))
  Machine.with_load(:mix(Mix { workers, phase_rounds }), seed)
}

pub fn Machine.for_pipeline(take pipeline: Frozen<Pipeline>, seed: Int) -> Machine {
  Machine.with_load(:pipeline(Execution(pipeline)), seed)
}

fn Machine.with_load(take load: Load, seed: Int) -> Machine {
  Machine { load, noise: random.stream(seed, -1) }
}

// Returns none for the built-in mix.
pub fn Machine.execution(self) -> read Execution? {
  if @load is :pipeline(execution) { execution } else { none }
}

// Says, for each task, whether it can run in the coming round.
pub fn Machine.ready(self) -> List<Bool> {
  claim if @load is :pipeline(execution) {
    result.size == execution.pipeline.jobs.size
      and every task, is_ready in result { is_ready == execution.may_run(task, @round + 1) }
  }

  match @load {
    :mix(mix) => mix.workers.map(worker => worker.ready_at <= @round)
    :pipeline(execution) => execution.ready(@round + 1)
  }
}

// Runs one round. It panics if a task isn't ready, or is on two threads.
pub fn Machine.run(edit self, pairs: [Pair]) -> List<Reading> {
  claim every task: Task { times_read(result, task) == threads_given(pairs, task) }
  claim every reading in result { reading.progress > 0 }  // No partner can stop a task.

  // A pipeline's work is done by just the progress that the counters show.
  claim if old @load is :pipeline(before) {
    @load is :pipeline(now)
      and now.pipeline == before.pipeline
      and every task in 0..now.pipeline.jobs.size {
        now.work_left(task) == before.work_left(task) - made_by(task, result)
      }
  }

  var readings = List<Reading>()
  readings.reserve(2 * pairs.size)
  for pair in pairs {
    if pair.first is some(task) { readings.push(@measure(task, pair.second)) }
    if pair.second is some(task) { readings.push(@measure(task, pair.first)) }
  }

  // Phases change only now, so that both threads of a core have met the same contention.
  match edit @load {
    :mix(mix) => mix.advance(@round, readings)
    :pipeline(execution) => execution.advance(@round + 1, readings)
  }

  @round += 1
  readings
}

// Returns the progress that this pair would make in the coming round, apart from noise. This is the
// hidden truth, so package.stet keeps it from everything but the code that scores a trial.
pub fn Machine.true_progress(self, pair: Pair) -> Int {
  var progress = 0
  if pair.first is some(task) { progress += @mean_speed(task, pair.second) }
  if pair.second is some(task) { progress += @mean_speed(task, pair.first) }
  progress
}

fn Machine.demand(self, task: Task) -> Demand {
  match @load {
    :mix(mix) => mix.workers[task].demand
    :pipeline(execution) => execution.demand(task)
  }
}

fn Machine.mean_speed(self, task: Task, partner: Task?) -> Progress {
  other = partner else return full_speed
  workload.speed_beside(@demand(task), @demand(other))
}

fn Machine.measure(edit self, task: Task, partner: Task?) -> Reading {
  demand = @demand(task)
  luck = if partner is none { 0 } else { @noise.between(-speed_noise, speed_noise) }
  Reading {
    task,
    partner,
    progress: @mean_speed(task, partner) * (1000 + luck) / 1000,
    memory: vary(edit @noise, demand.memory, counter_noise),
    vector: vary(edit @noise, demand.vector, counter_noise),
  }
}

fn Mix.advance(edit self, round: Int, readings: [Reading]) {
  for reading in readings {
    edit worker = @workers[reading.task]
    if worker.ready_at > round { panic("a task was run twice, or while it wasn't ready") }
    worker.ready_at = round + 1
    worker.work_left -= reading.progress
    while worker.work_left <= 0 { worker.enter_phase(@phase_rounds) }
  }
}

// Starts a task at a random point of a batch, so that the tasks don't change phase in step.
fn Worker.new(task: Task, phase_rounds: Rounds, seed: Int) -> Worker {
  var life = random.stream(seed, task)
  phases_begun = life.below(phases_per_batch)
  percent_left = life.between(1, 100)
  var worker = Worker { task, life, phases_begun }
  worker.enter_phase(phase_rounds)
  Worker { ..worker, work_left: worker.work_left * percent_left / 100, ready_at: 0 }
}

fn Worker.enter_phase(edit self, phase_rounds: Rounds) {
  if @phases_begun % phases_per_batch == 0 {
    @ready_at += @life.between(1, phase_rounds.ceil_div(2))
  }

  @demand = draw_demand(edit @life, workload.typical_demand(@task, @phases_begun))
  mean_work = phase_rounds * full_speed
  @work_left += @life.between(mean_work / 2, mean_work * 3 / 2)
  @phases_begun += 1
}

fn draw_demand(edit rng: random.Rng, typical: Demand) -> Demand {
  Demand {
    scalar: vary(edit rng, typical.scalar, demand_spread),
    vector: vary(edit rng, typical.vector, demand_spread),
    memory: vary(edit rng, typical.memory, demand_spread),
    cache: vary(edit rng, typical.cache, demand_spread),
  }
}

// A share saturates at none and at all.
fn vary(edit rng: random.Rng, share: Percent, spread: Percent) -> Percent {
  (share + rng.between(-spread, spread)).clamp(0, 100)
}
