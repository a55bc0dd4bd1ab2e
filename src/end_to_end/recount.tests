// Compares all that generated runs print with a slow recount, from the two models.
import random
import server/scenarios { run_command, write_file }
import ../arbitrary { Arbitrary }
import ../hardware { Rounds }
import ../main { with_tool }
import ../model { Played }
import ../pipeline_model
import ../scheduler { Settings }
import ../promise { shortest_promise }
import ../workload

const legend = "(a task alone does 1 unit of work a round, and lag is work behind an equal share)"

// How both kinds of report end. `work` is the learned side's, and `gain` is a percentage.
fn closing_lines(settings: Settings, learned: [Played], work: Int, gain: F64) -> List<Text> {
  sign = if gain < 0.0 { "-" } else { "+" }
  cost = F64(100 * learned.sum(round => round.sampling_cost)) / F64(work)
  samples = learned.sum(round => round.choice.pairs.count(pair => pair.purpose is :sampling))
  [
    "",
    "Throughput: {sign}{gain.abs().to_fixed(1)}% against arbitrary pairing",
    "Sampling: {samples} of {learned.size * settings.cores} core-rounds, "
      + "at a cost of {cost.to_fixed(2)}% of the throughput",
    "Promise: every ready task runs within {settings.promise.with_noun("round")}",
  ]
}

// What a run of the built-in mix with --trace should print, with one space between words.
fn expected_mix_lines(settings: Settings, phase: Rounds, seed: Int, rounds: Size) -> List<Text> {
  var learner = scheduler.Scheduler(settings)
  var arbitrary = Arbitrary(settings.tasks, settings.cores, settings.promise, seed)
  learned = model.play(edit learner, settings.tasks, phase, seed, rounds)
  baseline = model.play(edit arbitrary, settings.tasks, phase, seed, rounds)

  var lines = model.trace_lines(learned, workload.name_of)
  lines.push("Pairs chosen in round {rounds}, with each task's kind and speed")
  lines.push("core thread 0 thread 1 chosen for")
  last = learned[rounds - 1]
  for core, pair in last.choice.pairs {
    threads = [pair.first, pair.second].map(thread => model.thread_text(thread, last.readings))
    lines.push("{core} {threads.join(" ")} {pair.purpose.name}")
  }

  lines.append([
    "",
    "Learned speed of each row's kind beside each column's",
    "(m is waiting for memory and v is vector arithmetic, each from 0 to 3)",
  ])
  lines.append(model.table_rows(learned, learner.rates))

  (ours, theirs) = (model.progress(learned), model.progress(baseline))
  lines.append([
    "",
    "Results over {rounds} rounds",
    legend,
    "pairing throughput worst lag longest wait",
    "learned {model.score_row(learned, ours)}",
    "arbitrary {model.score_row(baseline, theirs)}",
  ])

  gain = F64(100 * (ours - theirs)) / F64(theirs)
  lines + closing_lines(settings, learned, ours, gain)
}

test "every printed figure agrees with a plain recount of the run" (seed: u32) with scenarios {
  set_time_limit(120s)
  var rng = random.new(seed)
  (tasks, cores) = (rng.between(1, 30), rng.between(1, 8))
  (phase, rounds) = (rng.between(1, 8), rng.between(2, 40))
  (resample, tolerance) = (rng.between(1, 20), rng.between(1, 3))
  promise = shortest_promise(tasks, cores) + rng.below(3)
  (take_turns, flag) = each((false, ""), (true, "--take-turns"))
  settings = Settings { tasks, cores, promise, resample, tolerance, take_turns }
  with_tool(() => {
    output = run_command(
      "--tasks {tasks} --cores {cores} --promise {promise} --resample {resample} "
        + "--tolerance {tolerance} --phase {phase} --seed {seed} --rounds {rounds} --trace {flag}"
    ).stdout
    expect output.lines().map(line => line.words().list().join(" "))
      == expected_mix_lines(settings, phase, seed, rounds)
  })
}

// What a pipeline's run with --trace should print, with one space between words.
fn expected_pipeline_lines(
  settings: Settings,
  drawn: pipeline_model.DrawnPipeline,
  seed: Int,
) -> List<Text> {
  arbitrary = Arbitrary(settings.tasks, settings.cores, settings.promise, seed)
  learned = pipeline_model.play(scheduler.Scheduler(settings), drawn, settings.promise, seed)
  baseline = pipeline_model.play(arbitrary, drawn, settings.promise, seed)

  var lines = model.trace_lines(learned, task => "t{task}")
  lines.push("When each task was ready and done, with its final lag and most frequent partner")
  lines.push("task ready done lag partner done if arbitrary")
  for task in 0..settings.tasks { lines.push(pipeline_model.task_row(task, learned, baseline)) }

  work = 1000 * drawn.tasks.sum(task => task.demands.size)
  lines.append([
    "",
    "Critical path: {pipeline_model.critical_path(drawn, learned)}",
    "",
    "Results",
    legend,
    "pairing rounds throughput worst lag longest wait",
    "learned {learned.size} {model.score_row(learned, work)}",
    "arbitrary {baseline.size} {model.score_row(baseline, work)}",
  ])

  gain = F64(100 * (baseline.size - learned.size)) / F64(learned.size)
  lines + closing_lines(settings, learned, work, gain)
}

test "a pipeline keeps the rules on both sides, and prints what a recount gives" (seed: u32)
    with scenarios {
  set_time_limit(120s)
  var rng = random.new(seed)
  drawn = pipeline_model.draw(edit rng)
  (tasks, cores) = (drawn.tasks.size, rng.between(1, 3))
  (resample, tolerance) = (rng.between(1, 10), rng.between(1, 2))
  promise = shortest_promise(tasks, cores) + [0, 1, 1000][rng.below(3)]
  (take_turns, flag) = each((false, ""), (true, "--take-turns"))
  settings = Settings { tasks, cores, promise, resample, tolerance, take_turns }
  with_tool(() => {
    write_file("p.txt", drawn.file)
    output = run_command(
      "--pipeline p.txt --cores {cores} --promise {promise} --resample {resample} "
        + "--tolerance {tolerance} --seed {seed} --trace {flag}"
    ).stdout
    expect output.lines().map(line => line.words().list().join(" "))
      == expected_pipeline_lines(settings, drawn, seed)
  })
}
