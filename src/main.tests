import random
import server/scenarios { CommandResult, run_command }
import ./arbitrary { Arbitrary }
import ./model

fn with_tool(scene: fn()) { scenarios.run(main, autostart: false, scene) }

test "one task has nothing to learn, and nothing to gain" with scenarios {
  with_tool(() => {
    output = run_command("--tasks 1 --cores 2 --rounds 1").stdout
    expect output.contains("   0  basecall-0  m0v1  100%  (idle)")
    expect output.contains("Nothing, since no two tasks shared a core.\n")
    expect output.contains("learned          1.00        0.0             0\n")
    expect output.contains("Throughput: +0.0% against arbitrary pairing\n")
    expect output.contains("Sampling: 0 of 2 core-rounds, at a cost of 0.00% of the throughput\n")
  })
}

test "the seed decides the run" with scenarios {
  with_tool(() => {
    first = run_command("--rounds 20 --seed 5")
    expect first.exit_code == 0
    expect first == run_command("--rounds 20 --seed 5")
    expect first != run_command("--rounds 20 --seed 6")
  })
}

test "a promise that can't be kept is refused" with scenarios {
  with_tool(() => {
    refused = run_command("--tasks 17 --promise 2")
    expect refused is CommandResult { exit_code: 2, stdout: "", .. }
    expect refused.stderr.contains("--promise has to be at least 3")
    expect run_command("--tasks 16 --promise 2 --rounds 5").stdout.contains("within 2 rounds")
  })
}

test "a number that's out of range is refused" with scenarios {
  option =
    each("--tasks", "--cores", "--rounds", "--promise", "--phase", "--resample", "--tolerance")
  value = each("0", "1000000001")
  with_tool(() => {
    refused = run_command("{option} {value}")
    expect refused.exit_code == 2 and refused.stderr.contains(option)
  })
}

test "the trace bears out the reported waits and samples" with scenarios {
  with_tool(() => {
    // Phases this long keep every task ready.
    output =
      run_command("--tasks 9 --cores 2 --promise 3 --rounds 40 --phase 100000 --trace").stdout
    rounds = output.lines().filter(line => line.starts_with("round "))
    expect rounds.size == 40
    for start in 0..=37 {
      window = rounds[start..start + 3].join(" ") + " "
      for task in 0..9 { expect window.contains("-{task} ") }
    }

    expect output.lines().any(line => line.starts_with("learned") and line.ends_with(" 2"))
    samples = output.count("[sampling]")
    expect samples > 0 and output.contains("Sampling: {samples} of 80 core-rounds")
  })
}

// What a run with --trace should print, with one space between words.
fn expected_lines(settings: Settings, phase: Rounds, seed: Int, rounds: Size) -> List<Text> {
  var learner = scheduler.Scheduler(settings)
  var arbitrary = Arbitrary(settings.tasks, settings.cores, settings.promise, seed)
  learned = model.play(edit learner, settings.tasks, phase, seed, rounds)
  baseline = model.play(edit arbitrary, settings.tasks, phase, seed, rounds)

  var lines = List<Text>()
  for at, round in learned {
    lines.push("round {at + 1}: {round.choice.pairs.map(model.trace_text).join(" | ")}")
  }

  lines.push("Pairs chosen in round {rounds}, with each task's kind and speed")
  lines.push("core thread 0 thread 1 chosen for")
  last = learned[rounds - 1]
  for core, pair in last.choice.pairs {
    threads = [pair.first, pair.second].map(thread => model.thread_text(thread, last.readings))
    lines.push("{core} {threads.join(" ")} {pair.purpose.name}")
  }

  lines.append([
    "",
    "Learned speed of each row's kind beside each column's",
    "(m is waiting for memory and v is vector arithmetic, each from 0 to 3)",
  ])
  lines.append(model.table_rows(learned, learner.rates))

  (ours, theirs) = (model.progress(learned), model.progress(baseline))
  gain = F64(100 * (ours - theirs)) / F64(theirs)
  cost = F64(100 * learned.sum(round => round.sampling_cost)) / F64(ours)
  samples = learned.sum(round => round.choice.pairs.count(pair => pair.purpose is :sampling))
  lines.append([
    "",
    "Results over {rounds} rounds",
    "(a task alone does 1 unit of work a round, and lag is work behind an equal share)",
    "pairing throughput worst lag longest wait",
    "learned {model.score_row(learned)}",
    "arbitrary {model.score_row(baseline)}",
    "",
    "Throughput: {if gain < 0.0 { "-" } else { "+" }}{gain.abs().to_fixed(1)}% against arbitrary pairing",
    "Sampling: {samples} of {rounds * settings.cores} core-rounds, "
      + "at a cost of {cost.to_fixed(2)}% of the throughput",
    "Promise: every ready task runs within {settings.promise.with_noun("round")}",
  ])
  lines
}

test "every printed figure agrees with a plain recount of the run" (seed: u32) with scenarios {
  var rng = random.new(seed)
  (tasks, cores) = (rng.between(1, 30), rng.between(1, 8))
  (phase, rounds) = (rng.between(1, 8), rng.between(2, 40))
  (resample, tolerance) = (rng.between(1, 20), rng.between(1, 3))
  promise = turns.shortest_promise(tasks, cores) + rng.below(3)
  settings = Settings { tasks, cores, promise, resample, tolerance }
  with_tool(() => {
    output = run_command(
      "--tasks {tasks} --cores {cores} --promise {promise} --resample {resample} "
        + "--tolerance {tolerance} --phase {phase} --seed {seed} --rounds {rounds} --trace"
    ).stdout
    expect output.lines().map(line => line.words().list().join(" "))
      == expected_lines(settings, phase, seed, rounds)
  })
}

const readme: Str = embed "../README.md"

test "the default run prints what the README shows" with scenarios {
  with_tool(() => {
    lines = run_command("").stdout.lines().map(line => "    {line}".trim_end() + "\n")
    expect readme.contains("The first run prints:\n\n{lines.join("")}\nThe learned throughput")
  })
}
