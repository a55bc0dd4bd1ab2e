// How far each of a pipeline's tasks has got on one machine.
import ./hardware { Progress, Reading, RoundNumber, Task, full_speed, made_by }
import ./pipeline { Job, Pipeline, Step, max_amount }
import ./workload { Demand }

type Standing {
  steps_done: Size = 0,
  made: Size = 0,  // Its progress since the last of those steps ended.
  // How many of its `after` tasks have finished, up to the first that hasn't.
  after_done: Size = 0,
  last_round: Int = 0,  // This is 0 until it has run.
}

pub type Execution { pub readonly pipeline: Frozen<Pipeline>, standings: List<Standing> }
  claim @standings.size == @pipeline.jobs.size
  claim every task, job in @pipeline.jobs { @standings[task].is_within(job.steps) }
  // No task's `after_done` is ahead of the truth, or behind it.
  claim every task, job in @pipeline.jobs {
    are_done(job.after, @standings[task].after_done, @pipeline.jobs, @standings)
  }
  claim every task, job in @pipeline.jobs {
    if job.after.get(@standings[task].after_done) is some(next) {
      not has_done_steps(next, @pipeline.jobs, @standings)
    }
  }

spec fn Standing.is_within(self, steps: [Step]) -> Bool {
  @steps_done == steps.size
    or (steps.get(@steps_done) is some(step) and @made < step.work * full_speed)
}

spec fn has_done_steps(task: Int, jobs: [Job], standings: [Standing]) -> Bool {
  0 <= task < min(jobs.size, standings.size) and standings[task].steps_done == jobs[task].steps.size
}

spec fn are_done(after: [Task], count: Size, jobs: [Job], standings: [Standing]) -> Bool {
  count <= after.size and every at in 0..count { has_done_steps(after[at], jobs, standings) }
}

spec fn Standing.work_left(self, steps: [Step]) -> Int {
  full_speed * steps[min(@steps_done, steps.size)..].sum(step => step.work) - @made
}

// The file's work for a task, less all its progress. What's spare in its last round makes it
// negative.
pub spec fn Execution.work_left(self, task: Int) -> Int {
  if 0 <= task < @standings.size {
    @standings[task].work_left(@pipeline.jobs[task].steps)
  } else {
    0
  }
}

pub spec fn Execution.may_run(self, task: Int, round: Int) -> Bool {
  @pipeline.jobs.get(task) is some(job)
    and round >= job.at
    and @work_left(task) > 0
    and every earlier in job.after { @work_left(earlier) <= 0 }
}

pub fn Execution.new(take pipeline: Frozen<Pipeline>) -> Execution {
  claim result.pipeline == old pipeline
  claim every task, job in result.pipeline.jobs {
    result.work_left(task) == full_speed * job.steps.sum(step => step.work)
  }

  standings = List.filled(pipeline.jobs.size, Standing {})
  Execution { pipeline, standings }
}

fn Standing.is_done(self, job: Job) -> Bool { @steps_done == job.steps.size }

pub fn Execution.is_finished(self) -> Bool {
  claim result == every task in 0..@pipeline.jobs.size { @work_left(task) <= 0 }

  for task in reverse 0..@standings.size {
    if not @standings[task].is_done(@pipeline.jobs[task]) { return false }
  }

  true
}

// Says, for each task, whether it can run in `round`, which is the coming one.
pub fn Execution.ready(self, round: RoundNumber) -> List<Bool> {
  claim result.size == @pipeline.jobs.size
  claim every task, is_ready in result { is_ready == @may_run(task, round) }

  List.filled_by(@standings.size, task => @is_ready(task, round))
}

fn Execution.is_ready(self, task: Size, round: RoundNumber) -> Bool {
  job = @pipeline.jobs[task]
  round >= job.at
    and @standings[task].after_done == job.after.size
    and not @standings[task].is_done(job)
}

// Once every task's round has come, some task can run for as long as any has work left.
pub proof fn never_stuck(execution: Execution, round: Int, unfinished: Task) {
  require round >= max_amount, execution.work_left(unfinished) > 0
  claim any task: Task { execution.may_run(task, round) }
  decreases unfinished

  after = execution.pipeline.jobs[unfinished].after
  if after.find_where(earlier => execution.work_left(earlier) > 0) is some(at) {
    never_stuck(execution, round, after[at])
  }
}

// The task mustn't have finished.
pub fn Execution.demand(self, task: Task) -> Demand {
  @pipeline.jobs[task].steps[@standings[task].steps_done].demand
}

// Ends a round. It panics if a task wasn't ready, or was on two threads.
pub fn Execution.advance(edit self, round: RoundNumber, readings: [Reading]) {
  claim @pipeline == old @pipeline
  claim every task in 0..@pipeline.jobs.size {
    @work_left(task) == (old self).work_left(task) - made_by(task, readings)
  }

  if not readings.all(reading => @is_ready(reading.task, round)) {
    panic("a task was run while it wasn't ready")
  }

  for reading in readings {
    task = reading.task
    if @standings[task].last_round == round { panic("a task was run twice") }
    @standings[task].add_progress(@pipeline.jobs[task].steps, reading.progress, round)
  }

  count_after_done(@pipeline.jobs, edit @standings)
}

fn Standing.add_progress(edit self, steps: [Step], progress: Progress, round: RoundNumber) {
  proved require @is_within(steps)
  claim @is_within(steps) and @work_left(steps) == (old self).work_left(steps) - progress

  @last_round = round
  @made += progress

  // A step has at least a round's work, so what's spare can't finish the next one too.
  work = steps[@steps_done].work * full_speed
  if @made >= work {
    @made -= work
    @steps_done += 1
  }
}

// Each task's count resumes where it stopped, so a long `after` isn't searched again and again.
fn count_after_done(jobs: [Job], edit standings: [Standing]) {
  proved require standings.size == jobs.size
  proved require every task, job in jobs {
    are_done(job.after, standings[task].after_done, jobs, standings)
  }

  claim every task, job in jobs {
    are_done(job.after, standings[task].after_done, jobs, standings)
  }

  claim every task, job in jobs {
    if job.after.get(standings[task].after_done) is some(next) {
      not has_done_steps(next, jobs, standings)
    }
  }

  claim every task, now in standings {
    now == Standing { ..(old standings)[task], after_done: now.after_done }
  }

  for task, job in jobs {
    while job.after.get(standings[task].after_done) is some(earlier)
        and standings[earlier].is_done(jobs[earlier]) {
      standings[task].after_done += 1
    }
  }
}

// The functions below are for an execution that has finished.

pub fn Execution.last_round(self, task: Task) -> Int { @standings[task].last_round }

pub fn Execution.first_ready_round(self, task: Task) -> Int {
  job = @pipeline.jobs[task]
  earlier = @last_to_finish(job.after) else return job.at
  max(job.at, @last_round(earlier) + 1)
}

pub fn Execution.critical_path(self) -> List<Task> {
  var path = List<Task>(), next = @last_to_finish(List.filled_by(@standings.size, at => u32(at)))
  while next is some(task) {
    path.push(task)
    next = @holder_of(task)
  }

  path.reversed()
}

// Returns the `after` task that finished in the round just before this one became ready.
fn Execution.holder_of(self, task: Task) -> Task? {
  earlier = try @last_to_finish(@pipeline.jobs[task].after)
  if @last_round(earlier) + 1 == @first_ready_round(task) { earlier } else { none }
}

// A tie goes to the task that's first in the file.
fn Execution.last_to_finish(self, tasks: [Task]) -> Task? {
  tasks.min_by(task => (-@last_round(task), task))
}
