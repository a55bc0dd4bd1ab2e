// Words the results.
import unicode
import ./comparison { Comparison }
import ./execution { Execution }
import ./hardware { Pair, Rounds, Task, full_speed }
import ./partners { Partners }
import ./pipeline { Pipeline }
import ./rates { Kind, Rates }
import ./scheduler { Scheduler }
import ./trial { Round, Score, Trial }
import ./workload

const results_legend =
  "(a task alone does 1 unit of work a round, and lag is work behind an equal share)\n"

pub fn trace_line(round: Int, pairs: [Pair]) -> Text { round_text(round, pairs, workload.name_of) }

pub fn pipeline_trace_line(pipeline: Pipeline, round: Int, pairs: [Pair]) -> Text {
  round_text(round, pairs, task => pipeline.jobs[task].name)
}

fn round_text(round: Int, pairs: [Pair], name_of: fn(Task) -> Text) -> Text {
  "round {round}: {pairs.map(pair => pair_text(pair, name_of)).join(" | ")}\n"
}

fn pair_text(pair: Pair, name_of: fn(Task) -> Text) -> Text {
  names = "{thread_name(pair.first, name_of)} + {thread_name(pair.second, name_of)}"
  if pair.purpose is :throughput { names } else { "{names} [{pair.purpose.name}]" }
}

pub fn summary(comparison: Comparison, last: Round) -> Text {
  // The promise that's printed is the one that every round kept.
  spec kept = comparison.scheduler.keeper.promise
  claim result.ends_with(
    "Promise: every ready task runs within {kept.with_noun("round", "rounds")}\n"
  )

  [
    "Pairs chosen in round {comparison.learned.rounds_played()}, with each task's kind and speed\n"
      + pairs_table(comparison.scheduler, last),
    "Learned speed of each row's kind beside each column's\n"
      + "(m is waiting for memory and v is vector arithmetic, each from 0 to 3)\n"
      + rates_table(comparison.scheduler.rates),
    "Results over {comparison.learned.rounds_played().with_noun("round", "rounds")}\n"
      + results_legend
      + results(comparison),
  ].join("\n")
}

// Both sides have to have finished a pipeline. `partners` has counted the learned side's rounds.
pub fn pipeline_summary(comparison: Comparison, partners: Partners) -> Text {
  spec kept = comparison.scheduler.keeper.promise
  claim result.ends_with(
    "Promise: every ready task runs within {kept.with_noun("round", "rounds")}\n"
  )

  learned = execution_of(comparison.learned)
  path = learned.critical_path().map(task => learned.pipeline.jobs[task].name)
  [
    "When each task was ready and done, with its final lag and most frequent partner\n"
      + tasks_table(comparison, partners),
    "Critical path: {path.join(" > ")}\n",
    "Results\n" + results_legend + pipeline_results(comparison, learned.pipeline),
  ].join("\n")
}

fn execution_of(side: Trial) -> read Execution {
  side.execution() else panic("only a pipeline's run has a pipeline's report")
}

fn tasks_table(comparison: Comparison, partners: Partners) -> Text {
  learned = execution_of(comparison.learned)
  jobs = learned.pipeline.jobs
  var rows: List<List<Text>> = [["task", "ready", "done", "lag", "partner", "done if arbitrary"]]
  for at, partner in partners.most_frequent(jobs.size) {
    task = u32(at)
    rows.push([
      jobs[task].name,
      "{learned.first_ready_round(task)}",
      "{learned.last_round(task)}",
      lag_text(comparison.learned.score.tasks[task].lag),
      partner.map(other => jobs[other].name) else "(none)",
      "{execution_of(comparison.baseline).last_round(task)}",
    ])
  }

  unicode.format_table(rows, [:left, :right, :right, :right, :left, :right])
}

fn pairs_table(scheduler: Scheduler, round: Round) -> Text {
  speeds = Map.of(round.readings, reading => (reading.task, reading.progress))
  var rows: List<List<Text>> = [["core", "thread 0", "", "", "thread 1", "", "", "chosen for"]]
  for core, pair in round.pairs {
    var row: List<Text> = ["{core}"]
    for thread in [pair.first, pair.second] {
      row.push(thread_name(thread, workload.name_of))
      if thread is some(task) {
        row.append([rates.name_of(scheduler.kinds[task]), speed_text(speeds[task])])
      } else {
        row.append(["", ""])
      }
    }

    row.push(pair.purpose.name)
    rows.push(row)
  }

  unicode.format_table(rows, [:right, :left, :left, :right, :left, :left, :right])
}

fn rates_table(learned: Rates) -> Text {
  measured = List.filled_by(rates.unmeasured, kind => Kind(kind))
  kinds =
    measured.filter(own => measured.any(partner => learned.last_seen(own, partner) is not none))
  if kinds.is_empty() { return "Nothing, since no two tasks shared a core.\n" }

  var rows: List<List<Text>> = [[""] + kinds.map(rates.name_of)]
  for own in kinds {
    rows.push([rates.name_of(own)] + kinds.map(partner => rate_text(learned, own, partner)))
  }

  unicode.format_table(rows, List.filled(kinds.size + 1, unicode.Align.right))
}

fn rate_text(learned: Rates, own: Kind, partner: Kind) -> Text {
  if learned.last_seen(own, partner) is none {
    "-"
  } else {
    speed_text(learned.beside(own, partner))
  }
}

fn results(comparison: Comparison) -> Text {
  learned = comparison.learned.score
  baseline = comparison.baseline.score
  rows: List<List<Text>> = [
    ["pairing", "throughput", "worst lag", "longest wait"],
    ["learned"] + score_cells(comparison.learned, learned.progress),
    ["arbitrary"] + score_cells(comparison.baseline, baseline.progress),
  ]

  unicode.format_table(rows, [:left, :right, :right, :right])
    + gain_line(learned.progress, baseline.progress)
    + sampling_line(comparison, learned.progress)
    + promise_line(comparison.scheduler.settings.promise)
}

// Throughput counts the file's work, and not the spare progress of each task's last round.
fn pipeline_results(comparison: Comparison, pipeline: Pipeline) -> Text {
  work = full_speed * pipeline.jobs.sum(job => job.steps.sum(step => step.work))
  learned = comparison.learned
  baseline = comparison.baseline
  rows: List<List<Text>> = [
    ["pairing", "rounds", "throughput", "worst lag", "longest wait"],
    ["learned", "{learned.rounds_played()}"] + score_cells(learned, work),
    ["arbitrary", "{baseline.rounds_played()}"] + score_cells(baseline, work),
  ]

  // Both sides did the same work, so their throughputs are in the inverse ratio of their rounds.
  unicode.format_table(rows, [:left, :right, :right, :right, :right])
    + gain_line(baseline.rounds_played(), learned.rounds_played())
    + sampling_line(comparison, work)
    + promise_line(comparison.scheduler.settings.promise)
}

// The two numbers are in the ratio of the sides' throughputs.
fn gain_line(learned: Int, baseline: Int) -> Text {
  sign = if learned >= baseline { "+" } else { "" }
  "\nThroughput: {sign}{percent(learned - baseline, baseline)} against arbitrary pairing\n"
}

fn sampling_line(comparison: Comparison, work: Int) -> Text {
  score = comparison.learned.score
  core_rounds = comparison.learned.rounds_played() * comparison.scheduler.settings.cores
  "Sampling: {score.sampling_core_rounds} of {core_rounds} core-rounds, "
    + "at a cost of {percent(score.sampling_cost, work, places: 2)} of the throughput\n"
}

fn promise_line(promise: Rounds) -> Text {
  "Promise: every ready task runs within {promise.with_noun("round", "rounds")}\n"
}

fn score_cells(side: Trial, work: Int) -> List<Text> {
  throughput = F64(work) / F64(side.rounds_played() * full_speed)
  [throughput.to_fixed(2), lag_text(side.score.worst_lag), "{side.score.longest_wait}"]
}

fn lag_text(lag: F64) -> Text {
  text = (lag / F64(full_speed)).to_fixed(1)
  if text == "-0.0" { "0.0" } else { text }
}

fn thread_name(thread: Task?, name_of: fn(Task) -> Text) -> Text {
  thread.map(name_of) else "(idle)"
}

fn speed_text(progress: Int) -> Text { percent(progress, full_speed, places: 0) }

fn percent(part: Int, whole: Int, places: u8 = 1) -> Text {
  "{(100.0 * F64(part) / F64(whole)).to_fixed(places)}%"
}
