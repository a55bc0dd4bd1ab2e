// How far each of a pipeline's tasks has got on one machine.
import ./hardware { Progress, Reading, RoundNumber, Task, full_speed }
import ./pipeline { Pipeline, Step }
import ./workload { Demand }

type Standing {
  steps_done: Size = 0,
  made: Size = 0,  // Its progress since the last of those steps ended.
  // How many of its `after` tasks have finished, up to the first that hasn't.
  after_done: Size = 0,
  last_round: Int = 0,  // This is 0 until it has run.
}

pub type Execution { pub readonly pipeline: Frozen<Pipeline>, standings: List<Standing> }

pub fn Execution.new(take pipeline: Frozen<Pipeline>) -> Execution {
  standings = List.filled(pipeline.jobs.size, Standing {})
  Execution { pipeline, standings }
}

fn Execution.is_done(self, task: Size) -> Bool {
  @standings[task].steps_done == @pipeline.jobs[task].steps.size
}

pub fn Execution.is_finished(self) -> Bool {
  for task in reverse 0..@standings.size {
    if not @is_done(task) { return false }
  }

  true
}

// Says, for each task, whether it can run in `round`, which is the coming one.
pub fn Execution.ready(self, round: RoundNumber) -> List<Bool> {
  List.filled_by(@standings.size, task => @is_ready(task, round))
}

fn Execution.is_ready(self, task: Size, round: RoundNumber) -> Bool {
  job = @pipeline.jobs[task]
  round >= job.at and @standings[task].after_done == job.after.size and not @is_done(task)
}

// The task mustn't have finished.
pub fn Execution.demand(self, task: Task) -> Demand {
  @pipeline.jobs[task].steps[@standings[task].steps_done].demand
}

// Ends a round. It panics if a task wasn't ready, or was on two threads.
pub fn Execution.advance(edit self, round: RoundNumber, readings: [Reading]) {
  for reading in readings {
    task = reading.task
    if not @is_ready(task, round) or @standings[task].last_round == round {
      panic("a task was run twice, or while it wasn't ready")
    }

    @standings[task].add_progress(@pipeline.jobs[task].steps, reading.progress, round)
  }

  if readings.any(reading => @is_done(reading.task)) { @count_after_done() }
}

fn Standing.add_progress(edit self, steps: [Step], progress: Progress, round: RoundNumber) {
  @last_round = round
  @made += progress

  // A step has at least a round's work, so what's spare can't finish the next one too.
  work = steps[@steps_done].work * full_speed
  if @made >= work {
    @made -= work
    @steps_done += 1
  }
}

// Each task's count resumes where it stopped, so a long `after` isn't searched again and again.
fn Execution.count_after_done(edit self) {
  for task, job in @pipeline.jobs {
    while job.after.get(@standings[task].after_done) is some(earlier) and @is_done(earlier) {
      @standings[task].after_done += 1
    }
  }
}

// The functions below are for an execution that has finished.

pub fn Execution.last_round(self, task: Task) -> Int { @standings[task].last_round }

pub fn Execution.first_ready_round(self, task: Task) -> Int {
  job = @pipeline.jobs[task]
  earlier = @last_to_finish(job.after) else return job.at
  max(job.at, @last_round(earlier) + 1)
}

pub fn Execution.critical_path(self) -> List<Task> {
  var path = List<Task>(), next = @last_to_finish(List.filled_by(@standings.size, at => u32(at)))
  while next is some(task) {
    path.push(task)
    next = @holder_of(task)
  }

  path.reversed()
}

// Returns the `after` task that finished in the round just before this one became ready.
fn Execution.holder_of(self, task: Task) -> Task? {
  earlier = try @last_to_finish(@pipeline.jobs[task].after)
  if @last_round(earlier) + 1 == @first_ready_round(task) { earlier } else { none }
}

// A tie goes to the task that's first in the file.
fn Execution.last_to_finish(self, tasks: [Task]) -> Task? {
  tasks.min_by(task => (-@last_round(task), task))
}
