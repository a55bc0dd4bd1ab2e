// Works out a run's figures in the slow and obvious way, without the trial, the comparison or the
// report.
import ./hardware { Choice, Count, Pair, Policy, Reading, Rounds, Task }
import ./machine { Machine }
import ./rates { Rates }
import ./workload

pub data Played { ready: List<Bool>, choice: Choice, readings: List<Reading>, sampling_cost: Int }

pub fn play<P: Policy>(
  edit policy: P,
  tasks: Count,
  phase: Rounds,
  seed: Int,
  rounds: Size,
) -> List<Played> {
  var machine = Machine(tasks, phase, seed)
  List.filled_by(rounds, _ => play_round(edit policy, edit machine))
}

pub fn play_round<P: Policy>(edit policy: P, edit machine: Machine) -> Played {
  ready = machine.ready()
  choice = policy.choose(ready)
  unsampled = choice.without_sample else choice.pairs
  sampling_cost = unsampled.sum(pair => machine.true_progress(pair))
    - choice.pairs.sum(pair => machine.true_progress(pair))
  readings = machine.run(choice.pairs)
  policy.observe(ready, readings)
  Played { ready, choice, readings, sampling_cost }
}

pub fn progress(run: [Played]) -> Int {
  run.sum(round => round.readings.sum(reading => reading.progress))
}

// A task's lag after each round, in units of work.
pub fn lags(run: [Played], task: Int) -> List<F64> {
  var lag = 0.0
  run.map(round => {
    if round.ready[task] {
      lag += F64(progress([round])) / F64(round.ready.count(is_ready => is_ready))
    }

    lag -= F64(round.readings.sum(reading => if reading.task == task {
      reading.progress
    } else {
      0
    }))

    lag / 1000.0
  })
}

// The throughput, the worst lag and the longest wait.
pub fn score_row(run: [Played], work: Int) -> Text {
  var worst_lag = 0.0, longest_wait = 0
  for task in 0..run[0].ready.size {
    for lag in lags(run, task) { worst_lag = max(worst_lag, lag) }

    var wait = 0
    for round in run {
      has_run = round.readings.any(reading => reading.task == task)
      wait = if round.ready[task] and not has_run { wait + 1 } else { 0 }
      longest_wait = max(longest_wait, wait)
    }
  }

  throughput = F64(work) / F64(1000 * run.size)
  "{throughput.to_fixed(2)} {worst_lag.to_fixed(1)} {longest_wait}"
}

pub fn trace_lines(run: [Played], name_of: fn(Task) -> Text) -> List<Text> {
  List.filled_by(run.size, at => {
    cores = run[at].choice.pairs.map(pair => trace_text(pair, name_of))
    "round {at + 1}: {cores.join(" | ")}"
  })
}

fn trace_text(pair: Pair, name_of: fn(Task) -> Text) -> Text {
  names = [pair.first, pair.second].map(thread => thread.map(name_of) else "(idle)")
  names.join(" + ") + match pair.purpose {
    :throughput => ""
    :sampling => " [sampling]"
    :fairness => " [fairness]"
  }
}

pub fn thread_text(thread: Task?, readings: [Reading]) -> Text {
  reading = readings.first_where(reading => reading.task == thread) else return "(idle)"
  "{workload.name_of(reading.task)} {kind_name(kind_shown(reading))} {speed(reading.progress)}"
}

// There's a row for each kind that has shared a core, with its speed beside each of those kinds.
pub fn table_rows(run: [Played], learned: Rates) -> List<Text> {
  shared = run.flat_map(round => round.readings.filter(reading => reading.partner is not none))
  kinds = Set.of(shared.map(kind_shown)).keys().sorted()
  if kinds.is_empty() { return ["Nothing, since no two tasks shared a core."] }

  var rows: List<Text> = [kinds.map(kind_name).join(" ")]
  for row in kinds {
    cells = kinds.map(column => {
      if learned.last_seen(row, column) is none {
        "-"
      } else {
        speed(learned.beside(own: row, partner: column))
      }
    })

    rows.push("{kind_name(row)} {cells.join(" ")}")
  }

  rows
}

fn kind_shown(reading: Reading) -> u8 { u8(4 * level(reading.memory) + level(reading.vector)) }

fn level(percent: Int) -> Int { [25, 50, 75].count(limit => percent > limit) }

fn kind_name(kind: u8) -> Text { "m{kind / 4}v{kind % 4}" }

fn speed(thousandths: Int) -> Text { "{(thousandths + 5) / 10}%" }
