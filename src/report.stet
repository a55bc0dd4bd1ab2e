// Words the results.
import unicode
import ./comparison { Comparison }
import ./hardware { Pair, Task, full_speed }
import ./rates { Kind, Rates }
import ./scheduler { Scheduler }
import ./trial { Round, Score }
import ./workload

pub fn trace_line(round: Int, pairs: [Pair]) -> Text {
  "round {round}: {pairs.map(pair_text).join(" | ")}\n"
}

fn pair_text(pair: Pair) -> Text {
  names = "{thread_name(pair.first)} + {thread_name(pair.second)}"
  if pair.purpose is :throughput { names } else { "{names} [{pair.purpose.name}]" }
}

pub fn summary(comparison: Comparison, last: Round) -> Text {
  // The promise that's printed is the one that every round kept.
  spec kept = comparison.scheduler.turns.promise
  claim result.ends_with(
    "Promise: every ready task runs within {kept.with_noun("round", "rounds")}\n"
  )

  [
    "Pairs chosen in round {comparison.rounds}, with each task's kind and speed\n"
      + pairs_table(comparison.scheduler, last),
    "Learned speed of each row's kind beside each column's\n"
      + "(m is waiting for memory and v is vector arithmetic, each from 0 to 3)\n"
      + rates_table(comparison.scheduler.rates),
    "Results over {comparison.rounds.with_noun("round", "rounds")}\n"
      + "(a task alone does 1 unit of work a round, and lag is work behind an equal share)\n"
      + results(comparison),
  ].join("\n")
}

fn pairs_table(scheduler: Scheduler, round: Round) -> Text {
  speeds = Map.of(round.readings, reading => (reading.task, reading.progress))
  var rows: List<List<Text>> = [["core", "thread 0", "", "", "thread 1", "", "", "chosen for"]]
  for core, pair in round.pairs {
    var row: List<Text> = ["{core}"]
    for thread in [pair.first, pair.second] {
      row.push(thread_name(thread))
      if thread is some(task) {
        row.append([rates.name_of(scheduler.kinds[task]), speed_text(speeds[task])])
      } else {
        row.append(["", ""])
      }
    }

    row.push(pair.purpose.name)
    rows.push(row)
  }

  unicode.format_table(rows, [:right, :left, :left, :right, :left, :left, :right])
}

fn rates_table(learned: Rates) -> Text {
  measured = List.filled_by(rates.unmeasured, kind => Kind(kind))
  kinds =
    measured.filter(own => measured.any(partner => learned.last_seen(own, partner) is not none))
  if kinds.is_empty() { return "Nothing, since no two tasks shared a core.\n" }

  var rows: List<List<Text>> = [[""] + kinds.map(rates.name_of)]
  for own in kinds {
    rows.push([rates.name_of(own)] + kinds.map(partner => rate_text(learned, own, partner)))
  }

  unicode.format_table(rows, List.filled(kinds.size + 1, unicode.Align.right))
}

fn rate_text(learned: Rates, own: Kind, partner: Kind) -> Text {
  if learned.last_seen(own, partner) is none {
    "-"
  } else {
    speed_text(learned.beside(own, partner))
  }
}

fn results(comparison: Comparison) -> Text {
  learned = comparison.learned.score
  baseline = comparison.baseline.score
  rows: List<List<Text>> = [
    ["pairing", "throughput", "worst lag", "longest wait"],
    score_row("learned", learned, comparison.rounds),
    score_row("arbitrary", baseline, comparison.rounds),
  ]

  gain = learned.progress - baseline.progress
  sign = if gain >= 0 { "+" } else { "" }
  promise = comparison.scheduler.settings.promise
  unicode.format_table(rows, [:left, :right, :right, :right])
    + "\nThroughput: {sign}{percent(gain, baseline.progress)} against arbitrary pairing\n"
    + sampling_line(learned, comparison.rounds * comparison.scheduler.settings.cores)
    + "Promise: every ready task runs within {promise.with_noun("round", "rounds")}\n"
}

fn sampling_line(score: Score, core_rounds: Int) -> Text {
  "Sampling: {score.sampling_core_rounds} of {core_rounds} core-rounds, "
    + "at a cost of {percent(score.sampling_cost, score.progress, places: 2)} of the throughput\n"
}

fn score_row(name: Str, score: Score, rounds: Size) -> List<Text> {
  throughput = F64(score.progress) / F64(rounds * full_speed)
  lag = score.worst_lag / F64(full_speed)
  [name, throughput.to_fixed(2), lag.to_fixed(1), "{score.longest_wait}"]
}

fn thread_name(thread: Task?) -> Text { thread.map(workload.name_of) else "(idle)" }

fn speed_text(progress: Int) -> Text { percent(progress, full_speed, places: 0) }

fn percent(part: Int, whole: Int, places: u8 = 1) -> Text {
  "{(100.0 * F64(part) / F64(whole)).to_fixed(places)}%"
}
