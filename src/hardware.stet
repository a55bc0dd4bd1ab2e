// All that a scheduler and the machine have in common: pairs go in, and counters come out.

// These two limits keep the built-in mix's progress, at most 10^18, inside an Int.
pub const max_count = 1_000_000
pub const max_rounds = 1_000_000_000

// A number of tasks or of cores.
pub type Count = Int where 1 <= it <= max_count
pub type Rounds = Int where 1 <= it <= max_rounds

// Rounds are numbered from 1. A pipeline runs until it's done, which may be after `max_rounds`.
pub type RoundNumber = Int where it >= 1

// Tasks are numbered from 0.
pub type Task = u32

// What a task gets done in one round with a core to itself.
pub const full_speed = 1000

pub type Progress = Int where 0 <= it <= full_speed
pub type Percent = Int where 0 <= it <= 100

// Why a core has the pair that it has.
pub type Purpose = throughput | sampling | fairness

// What a core's two threads run for a round. A thread with none is idle.
pub data Pair { first: Task?, second: Task?, purpose: Purpose = :throughput }

pub spec fn is_ready(ready: [Bool], task: Task) -> Bool { task < ready.size and ready[task] }

// On how many threads these pairs run a task.
pub spec fn threads_given(pairs: [Pair], task: Task) -> Int {
  pairs.sum(pair => Int(pair.first == task) + Int(pair.second == task))
}

pub data Choice {
  pairs: List<Pair>,  // There's one for each core.
  // If the round takes a sample, what each core would have run otherwise, with any splits.
  without_sample: List<Pair>? = none,
}

// One thread's counters, after a round.
pub data Reading {
  task: Task,
  partner: Task?,
  progress: Progress,
  memory: Percent,  // The share of the task's own work that waited for memory.
  vector: Percent,  // The share that used the vector unit.
}

pub spec fn times_read(readings: [Reading], task: Task) -> Int {
  readings.count(reading => reading.task == task)
}

// The progress that these readings show for a task.
pub spec fn made_by(task: Int, readings: [Reading]) -> Int {
  readings.sum(reading => if reading.task == task { reading.progress } else { 0 })
}

// A way of pairing tasks. It's told nothing but these arguments.
pub trait Policy {
  // `ready` says, for each task, whether it can run.
  choose(edit self, ready: [Bool]) -> Choice

  // Takes in the counters of the round that it last chose.
  observe(edit self, ready: [Bool], readings: [Reading])
}
