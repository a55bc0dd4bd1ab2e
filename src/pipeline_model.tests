// Draws pipelines, and works out their runs in the slow and obvious way. The machine only supplies
// the counters. Who is ready, and in which phase, is recounted from those in each round.
import random
import ./hardware { Policy }
import ./machine { Machine }
import ./model { Played }
import ./pipeline
import ./workload { Demand }

// Task n is called tn. `demands` has an item for each round of its work.
pub data DrawnTask { demands: List<Demand>, at: Int, after: List<Int> }

pub data DrawnPipeline { file: Text, tasks: List<DrawnTask> }

pub fn draw(edit rng: random.Rng) -> DrawnPipeline {
  var file = "", tasks = List<DrawnTask>()
  phases = List.filled_by(4, number => {
    (scalar, vector) = (20 * rng.below(6), 20 * rng.below(6))
    (memory, cache) = (20 * rng.below(6), 20 * rng.below(6))
    file.add("phase p{number} {scalar} {vector} {memory} {cache}\n")
    Demand { scalar, vector, memory, cache }
  })

  for task in 0..rng.between(1, 12) {
    file.add("task t{task}")
    var demands = List<Demand>()
    for _ in 0..rng.between(1, 3) {
      (phase, work) = (rng.below(4), rng.between(1, 4))
      file.add(" p{phase}:{work}")
      demands.grow_by(work, phases[phase])
    }

    at = if rng.chance(0.25) { rng.between(2, 20) } else { 1 }
    if at > 1 { file.add(" at {at}") }
    after_count = if task > 0 and rng.chance(0.4) { rng.between(1, 3) } else { 0 }
    after = List.filled_by(after_count, _ => rng.below(task))
    if after_count > 0 {
      file.add(" after {after.map(earlier => "t{earlier}").join(" ")}")
    }

    file.add("\n")
    tasks.push(DrawnTask { demands, at, after })
  }

  DrawnPipeline { file, tasks }
}

// Plays until all the work is done, and expects each round to keep the rules.
pub fn play<P: Policy>(
  take policy: P,
  drawn: DrawnPipeline,
  promise: Int,
  seed: Int,
) -> List<Played> {
  tasks = drawn.tasks
  var machine = Machine.for_pipeline(Frozen.of(pipeline.parse(drawn.file)), seed)
  var run = List<Played>(), made = List.filled(tasks.size, 0), waited = List.filled(tasks.size, 0)
  loop {
    done = List.filled_by(tasks.size, task => made[task] >= 1000 * tasks[task].demands.size)
    if not done.has(false) { return run }

    ready = List.filled_by(tasks.size, task => {
      is_released = run.size + 1 >= tasks[task].at
      is_released and not done[task] and tasks[task].after.all(earlier => done[earlier])
    })

    round = model.play_round(edit policy, edit machine)
    ready_count = ready.count(is_ready => is_ready)
    expect round.ready == ready and round.readings.is_empty() == (ready_count == 0)
    for reading in round.readings {
      own = tasks[reading.task].demands[made[reading.task] / 1000]
      expect (reading.memory - own.memory).abs() <= 3 and (reading.vector - own.vector).abs() <= 3
      if reading.partner is some(partner) {
        mean = workload.speed_beside(own, tasks[partner].demands[made[partner] / 1000])
        expect mean * 96 / 100 <= reading.progress <= mean * 104 / 100
        expect ready_count > round.choice.pairs.size
      } else {
        expect reading.progress == 1000
      }
    }

    for task, is_ready in ready {
      own = round.readings.filter(reading => reading.task == task)
      made[task] += own.sum(reading => reading.progress)
      waited[task] = if is_ready and own.is_empty() { waited[task] + 1 } else { 0 }
      expect own.size <= Int(is_ready) and waited[task] < promise
    }

    run.push(round)
  }
}

fn ready_round(run: [Played], task: Int) -> Int {
  1 + (run.find_where(round => round.ready[task]) else panic("it was never ready"))
}

fn done_round(run: [Played], task: Int) -> Int {
  last = run.find_last_where(round => round.readings.any(reading => reading.task == task))
  1 + (last else panic("it never ran"))
}

pub fn task_row(task: Int, learned: [Played], baseline: [Played]) -> Text {
  var shared = List.filled(learned[0].ready.size, 0)
  for round in learned {
    own = round.readings.first_where(reading => reading.task == task) else continue
    if own.partner is some(partner) { shared[partner] += 1 }
  }

  most = shared.max() else 0
  partner = shared.find_where(rounds => rounds == most and most > 0).map(at => "t{at}")
  lag_text = model.lags(learned, task)[learned.size - 1].to_fixed(1).replace("-0.0", "0.0")
  "t{task} {ready_round(learned, task)} {done_round(learned, task)} {lag_text} "
    + "{partner else "(none)"} {done_round(baseline, task)}"
}

pub fn critical_path(drawn: DrawnPipeline, run: [Played]) -> Text {
  all_tasks = List.filled_by(drawn.tasks.size, task => task)
  path_ending(drawn, run, all_tasks, run.size).map(task => "t{task}").join(" > ")
}

// The path to the first of these tasks that finished in this round.
fn path_ending(drawn: DrawnPipeline, run: [Played], tasks: [Int], round: Int) -> List<Int> {
  last = tasks.filter(task => done_round(run, task) == round).min() else return []
  path_ending(drawn, run, drawn.tasks[last].after, ready_round(run, last) - 1) + [last]
}
