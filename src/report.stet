// Words the results.
import unicode
import ./comparison { Comparison }
import ./execution { Execution }
import ./hardware { Count, Pair, Rounds, Task, full_speed }
import ./partners { Partners }
import ./pipeline { Pipeline }
import ./rates { Kind, Rates }
import ./scheduler { Scheduler }
import ./trial { Round, Score, Trial }
import ./workload

pub fn mix_trace_line(round: Int, pairs: [Pair]) -> Text {
  round_text(round, pairs, workload.name_of)
}

pub fn pipeline_trace_line(pipeline: Pipeline, round: Int, pairs: [Pair]) -> Text {
  round_text(round, pairs, task => pipeline.jobs[task].name)
}

fn round_text(round: Int, pairs: [Pair], name_of: fn(Task) -> Text) -> Text {
  "round {round}: {pairs.map(pair => pair_text(pair, name_of)).join(" | ")}\n"
}

fn pair_text(pair: Pair, name_of: fn(Task) -> Text) -> Text {
  names = "{thread_name(pair.first, name_of)} + {thread_name(pair.second, name_of)}"
  if pair.purpose is :throughput { names } else { "{names} [{pair.purpose.name}]" }
}

// The whole report. `details` are its opening sections, from `mix_details` or `pipeline_details`.
pub fn summary(comparison: Comparison, details: Text) -> Text {
  // The promise that's printed is the one that every round kept.
  spec kept = comparison.scheduler.keeper.promise
  claim result.ends_with(
    "Promise: every ready task runs within {kept.with_noun("round", "rounds")}\n"
  )

  (learned, baseline) = (totals_of(comparison.learned), totals_of(comparison.baseline))
  [
    details,
    results_table(comparison, learned, baseline),
    gain_line(learned, baseline)
      + sampling_line(comparison.learned.score, learned, comparison.scheduler.settings.cores)
      + promise_line(comparison.scheduler.settings.promise),
  ].join("\n")
}

pub fn mix_details(comparison: Comparison, last: Round) -> Text {
  [
    "Pairs chosen in round {comparison.learned.rounds_played()}, with each task's kind and speed\n"
      + pairs_table(comparison.scheduler, last),
    "Learned speed of each row's kind beside each column's\n"
      + "(m is waiting for memory and v is vector arithmetic, each from 0 to 3)\n"
      + rates_table(comparison.scheduler.rates),
  ].join("\n")
}

// Both sides have to have finished a pipeline. `partners` has counted the learned side's rounds.
pub fn pipeline_details(comparison: Comparison, partners: Partners) -> Text {
  learned = execution_of(comparison.learned)
  path = learned.critical_path().map(task => learned.pipeline.jobs[task].name)
  [
    "When each task was ready and done, with its final lag and most frequent partner\n"
      + tasks_table(comparison, partners),
    "Critical path: {path.join(" > ")}\n",
  ].join("\n")
}

fn execution_of(side: Trial) -> read Execution {
  side.execution() else panic("only a pipeline's run has a pipeline's report")
}

fn tasks_table(comparison: Comparison, partners: Partners) -> Text {
  learned = execution_of(comparison.learned)
  jobs = learned.pipeline.jobs
  var rows: List<List<Text>> = [["task", "ready", "done", "lag", "partner", "done if arbitrary"]]
  for at, partner in partners.most_frequent(jobs.size) {
    task = u32(at)
    rows.push([
      jobs[task].name,
      "{learned.first_ready_round(task)}",
      "{learned.last_round(task)}",
      lag_text(comparison.learned.score.tasks[task].lag),
      partner.map(other => jobs[other].name) else "(none)",
      "{execution_of(comparison.baseline).last_round(task)}",
    ])
  }

  unicode.format_table(rows, [:left, :right, :right, :right, :left, :right])
}

fn pairs_table(scheduler: Scheduler, round: Round) -> Text {
  speeds = Map.of(round.readings, reading => (reading.task, reading.progress))
  var rows: List<List<Text>> = [["core", "thread 0", "", "", "thread 1", "", "", "chosen for"]]
  for core, pair in round.pairs {
    var row: List<Text> = ["{core}"]
    for thread in [pair.first, pair.second] {
      row.push(thread_name(thread, workload.name_of))
      if thread is some(task) {
        row.append([rates.name_of(scheduler.kinds[task]), speed_text(speeds[task])])
      } else {
        row.append(["", ""])
      }
    }

    row.push(pair.purpose.name)
    rows.push(row)
  }

  unicode.format_table(rows, [:right, :left, :left, :right, :left, :left, :right])
}

fn rates_table(learned: Rates) -> Text {
  measured = List.filled_by(rates.unmeasured, kind => Kind(kind))
  kinds =
    measured.filter(own => measured.any(partner => learned.last_seen(own, partner) is not none))
  if kinds.is_empty() { return "Nothing, since no two tasks shared a core.\n" }

  var rows: List<List<Text>> = [[""] + kinds.map(rates.name_of)]
  for own in kinds {
    rows.push([rates.name_of(own)] + kinds.map(partner => rate_text(learned, own, partner)))
  }

  unicode.format_table(rows, List.filled(kinds.size + 1, unicode.Align.right))
}

fn rate_text(learned: Rates, own: Kind, partner: Kind) -> Text {
  if learned.last_seen(own, partner) is none {
    "-"
  } else {
    speed_text(learned.beside(own, partner))
  }
}

// A side's throughput is its work, in thousandths, over its rounds.
data Totals { work: Int, rounds: Int }

fn totals_of(side: Trial) -> Totals {
  // A pipeline's work is its file's, without the spare progress of each task's last round.
  work = match side.execution() {
    some(execution) => {
      full_speed * execution.pipeline.jobs.sum(job => job.steps.sum(step => step.work))
    }
    none => side.score.progress
  }

  Totals { work, rounds: side.rounds_played() }
}

fn results_table(comparison: Comparison, learned: Totals, baseline: Totals) -> Text {
  var title = "Results"
  var rows: List<List<Text>> = [
    ["pairing", "rounds", "throughput", "worst lag", "longest wait"],
    results_row("learned", learned, comparison.learned.score),
    results_row("arbitrary", baseline, comparison.baseline.score),
  ]

  // In the built-in mix, both sides play the same rounds, so the title has them and no column does.
  if comparison.learned.execution() is none {
    title.add(" over {learned.rounds.with_noun("round", "rounds")}")
    for edit row in rows { _ = row.remove(1) }
  }

  "{title}\n(a task alone does 1 unit of work a round, and lag is work behind an equal share)\n"
    + unicode.format_table(rows, [:left, :right, :right, :right, :right])
}

fn results_row(pairing: Str, totals: Totals, score: Score) -> List<Text> {
  throughput = F64(totals.work) / F64(totals.rounds * full_speed)
  [
    pairing,
    "{totals.rounds}",
    throughput.to_fixed(2),
    lag_text(score.worst_lag),
    "{score.longest_wait}",
  ]
}

// The learned side gains by doing more work in the same rounds, or the same work in fewer.
fn gain_line(learned: Totals, baseline: Totals) -> Text {
  require learned.rounds == baseline.rounds or learned.work == baseline.work

  gain = if learned.rounds == baseline.rounds {
    extra_work = learned.work - baseline.work
    signed_percent(extra_work, baseline.work)
  } else {
    rounds_saved = baseline.rounds - learned.rounds
    signed_percent(rounds_saved, learned.rounds)
  }

  "Throughput: {gain} against arbitrary pairing\n"
}

fn sampling_line(score: Score, totals: Totals, cores: Count) -> Text {
  "Sampling: {score.sampling_core_rounds} of {totals.rounds * cores} core-rounds, "
    + "at a cost of {percent(score.sampling_cost, totals.work, places: 2)} of the throughput\n"
}

fn promise_line(promise: Rounds) -> Text {
  "Promise: every ready task runs within {promise.with_noun("round", "rounds")}\n"
}

fn lag_text(lag: F64) -> Text {
  text = (lag / F64(full_speed)).to_fixed(1)
  if text == "-0.0" { "0.0" } else { text }
}

fn thread_name(thread: Task?, name_of: fn(Task) -> Text) -> Text {
  thread.map(name_of) else "(idle)"
}

fn speed_text(progress: Int) -> Text { percent(progress, full_speed, places: 0) }

fn signed_percent(part: Int, whole: Int) -> Text {
  if part >= 0 { "+{percent(part, whole)}" } else { percent(part, whole) }
}

fn percent(part: Int, whole: Int, places: u8 = 1) -> Text {
  "{(100.0 * F64(part) / F64(whole)).to_fixed(places)}%"
}
