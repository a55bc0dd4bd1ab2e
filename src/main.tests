import random
import server/scenarios { CommandResult, run_command, write_file }
import ./arbitrary { Arbitrary }
import ./model
import ./pipeline_model
import ./workload

fn with_tool(scene: fn()) { scenarios.run(main, autostart: false, scene) }

test "one task has nothing to learn, and nothing to gain" with scenarios {
  with_tool(() => {
    output = run_command("--tasks 1 --cores 2 --rounds 1").stdout
    expect output.contains("   0  basecall-0  m0v1  100%  (idle)")
    expect output.contains("Nothing, since no two tasks shared a core.\n")
    expect output.contains("learned          1.00        0.0             0\n")
    expect output.contains("Throughput: +0.0% against arbitrary pairing\n")
    expect output.contains("Sampling: 0 of 2 core-rounds, at a cost of 0.00% of the throughput\n")
  })
}

test "the seed decides the run" with scenarios {
  with_tool(() => {
    first = run_command("--rounds 20 --seed 5")
    expect first.exit_code == 0
    expect first == run_command("--rounds 20 --seed 5")
    expect first != run_command("--rounds 20 --seed 6")
  })
}

test "a promise that can't be kept is refused" with scenarios {
  with_tool(() => {
    refused = run_command("--tasks 17 --promise 2")
    expect refused is CommandResult { exit_code: 2, stdout: "", .. }
    expect refused.stderr.contains("--promise has to be at least 3")
    expect run_command("--tasks 16 --promise 2 --rounds 5").stdout.contains("within 2 rounds")
  })
}

test "a number that's out of range is refused" with scenarios {
  option =
    each("--tasks", "--cores", "--rounds", "--promise", "--phase", "--resample", "--tolerance")
  value = each("0", "1000000001")
  with_tool(() => {
    refused = run_command("{option} {value}")
    expect refused.exit_code == 2 and refused.stderr.contains(option)
  })
}

test "the trace bears out the reported waits and samples" with scenarios {
  with_tool(() => {
    // Phases this long keep every task ready.
    output =
      run_command("--tasks 9 --cores 2 --promise 3 --rounds 40 --phase 100000 --trace").stdout
    rounds = output.lines().filter(line => line.starts_with("round "))
    expect rounds.size == 40
    for start in 0..=37 {
      window = rounds[start..start + 3].join(" ") + " "
      for task in 0..9 { expect window.contains("-{task} ") }
    }

    expect output.lines().any(line => line.starts_with("learned") and line.ends_with(" 2"))
    samples = output.count("[sampling]")
    expect samples > 0 and output.contains("Sampling: {samples} of 80 core-rounds")
  })
}

// What a run with --trace should print, with one space between words.
fn expected_lines(settings: Settings, phase: Rounds, seed: Int, rounds: Size) -> List<Text> {
  var learner = scheduler.Scheduler(settings)
  var arbitrary = Arbitrary(settings.tasks, settings.cores, settings.promise, seed)
  learned = model.play(edit learner, settings.tasks, phase, seed, rounds)
  baseline = model.play(edit arbitrary, settings.tasks, phase, seed, rounds)

  var lines = List<Text>()
  for at, round in learned {
    cores = round.choice.pairs.map(pair => model.trace_text(pair, workload.name_of))
    lines.push("round {at + 1}: {cores.join(" | ")}")
  }

  lines.push("Pairs chosen in round {rounds}, with each task's kind and speed")
  lines.push("core thread 0 thread 1 chosen for")
  last = learned[rounds - 1]
  for core, pair in last.choice.pairs {
    threads = [pair.first, pair.second].map(thread => model.thread_text(thread, last.readings))
    lines.push("{core} {threads.join(" ")} {pair.purpose.name}")
  }

  lines.append([
    "",
    "Learned speed of each row's kind beside each column's",
    "(m is waiting for memory and v is vector arithmetic, each from 0 to 3)",
  ])
  lines.append(model.table_rows(learned, learner.rates))

  (ours, theirs) = (model.progress(learned), model.progress(baseline))
  gain = F64(100 * (ours - theirs)) / F64(theirs)
  cost = F64(100 * learned.sum(round => round.sampling_cost)) / F64(ours)
  samples = learned.sum(round => round.choice.pairs.count(pair => pair.purpose is :sampling))
  lines.append([
    "",
    "Results over {rounds} rounds",
    "(a task alone does 1 unit of work a round, and lag is work behind an equal share)",
    "pairing throughput worst lag longest wait",
    "learned {model.score_row(learned, ours)}",
    "arbitrary {model.score_row(baseline, theirs)}",
    "",
    "Throughput: {if gain < 0.0 { "-" } else { "+" }}{gain.abs().to_fixed(1)}% against arbitrary pairing",
    "Sampling: {samples} of {rounds * settings.cores} core-rounds, "
      + "at a cost of {cost.to_fixed(2)}% of the throughput",
    "Promise: every ready task runs within {settings.promise.with_noun("round")}",
  ])
  lines
}

test "every printed figure agrees with a plain recount of the run" (seed: u32) with scenarios {
  set_time_limit(120s)
  var rng = random.new(seed)
  (tasks, cores) = (rng.between(1, 30), rng.between(1, 8))
  (phase, rounds) = (rng.between(1, 8), rng.between(2, 40))
  (resample, tolerance) = (rng.between(1, 20), rng.between(1, 3))
  promise = turns.shortest_promise(tasks, cores) + rng.below(3)
  (take_turns, flag) = each((false, ""), (true, "--take-turns"))
  settings = Settings { tasks, cores, promise, resample, tolerance, take_turns }
  with_tool(() => {
    output = run_command(
      "--tasks {tasks} --cores {cores} --promise {promise} --resample {resample} "
        + "--tolerance {tolerance} --phase {phase} --seed {seed} --rounds {rounds} --trace {flag}"
    ).stdout
    expect output.lines().map(line => line.words().list().join(" "))
      == expected_lines(settings, phase, seed, rounds)
  })
}

const readme: Str = embed "../README.md"

test "the default run prints what the README shows" with scenarios {
  with_tool(() => {
    lines = run_command("").stdout.lines().map(line => "    {line}".trim_end() + "\n")
    expect readme.contains("The first run prints:\n\n{lines.join("")}\nA sample costs")
  })
}

test "the README's pipeline prints what it shows" with scenarios {
  (file, some(rest)) = (try readme.cut_text("cat > tmp/p.txt <<'END'\n").1).cut_text(
    "END\ntmp/neighbors "
  ) else {
    panic("the README writes a pipeline, and then runs it")
  }

  with_tool(() => {
    write_file("tmp/p.txt", file)
    output = run_command(rest.cut('\n').0).stdout
    lines = output.lines().map(line => "    {line}".trim_end() + "\n")
    expect rest.contains("That prints:\n\n{lines.join("")}\n###")
  })
}

test "the README lists the twelve phases" {
  expect workload.built_in_phases().size == 12
  for name, demand in workload.built_in_phases() {
    expect readme.contains(
      "| {name} | {demand.scalar} | {demand.vector} | {demand.memory} | {demand.cache} |\n"
    )
  }
}

fn expect_report(options: Str, file: Str, report: Str) {
  with_tool(() => {
    write_file("p.txt", file)
    expect run_command("--pipeline p.txt {options}") == CommandResult { stdout: "{report}\n" }
  })
}

test "a pipeline's tasks wait for their rounds and for each other" with scenarios {
  expect_report(
    "--cores 1 --trace",
    """
      # The second batch comes late.
      task call scale_signal:1 run_network:1 at 2

      task align find_seeds:2 at 6 after call  # not before round 6
      \ttask  pack\twrite_codes:2 at 3 after align
      """,
    """
      round 1: (idle) + (idle)
      round 2: call + (idle)
      round 3: call + (idle)
      round 4: (idle) + (idle)
      round 5: (idle) + (idle)
      round 6: align + (idle)
      round 7: align + (idle)
      round 8: pack + (idle)
      round 9: pack + (idle)
      When each task was ready and done, with its final lag and most frequent partner
      task   ready  done  lag  partner  done if arbitrary
      call       2     3  0.0  (none)                   3
      align      6     7  0.0  (none)                   7
      pack       8     9  0.0  (none)                   9

      Critical path: align > pack

      Results
      (a task alone does 1 unit of work a round, and lag is work behind an equal share)
      pairing    rounds  throughput  worst lag  longest wait
      learned         9        0.67        0.0             0
      arbitrary       9        0.67        0.0             0

      Throughput: +0.0% against arbitrary pairing
      Sampling: 0 of 9 core-rounds, at a cost of 0.00% of the throughput
      Promise: every ready task runs within 4 rounds
      """,
  )
}

test "the critical path takes the first of two tasks that tie" with scenarios {
  expect_report(
    "--cores 2",
    """
      phase unzip 80 5 30 20
      task split unzip:3
      task align.chr1 find_seeds:400 extend_seeds:600 after split
      task align.chr2 find_seeds:1000 after split
      task merge merge_blocks:20 after align.chr2 align.chr1
      task variants build_graph:30 score_alleles:10 at 1024 after split merge
      task qc count_kmers:40 after merge
      """,
    """
      When each task was ready and done, with its final lag and most frequent partner
      task        ready  done  lag  partner  done if arbitrary
      split           1     3  0.0  (none)                   3
      align.chr1      4  1003  0.0  (none)                1003
      align.chr2      4  1003  0.0  (none)                1003
      merge        1004  1023  0.0  (none)                1023
      variants     1024  1063  0.0  (none)                1063
      qc           1024  1063  0.0  (none)                1063

      Critical path: split > align.chr1 > merge > variants

      Results
      (a task alone does 1 unit of work a round, and lag is work behind an equal share)
      pairing    rounds  throughput  worst lag  longest wait
      learned      1063        1.98        0.0             0
      arbitrary    1063        1.98        0.0             0

      Throughput: +0.0% against arbitrary pairing
      Sampling: 0 of 2126 core-rounds, at a cost of 0.00% of the throughput
      Promise: every ready task runs within 4 rounds
      """,
  )
}

test "a task's last round counts in full, and it keeps its final lag" with scenarios {
  expect_report(
    "--cores 1 --promise 2",
    """
      phase fill_cache 10 0 20 100
      task index fill_cache:1
      task align find_seeds:3
      task pack write_codes:2 after index align
      """,
    """
      When each task was ready and done, with its final lag and most frequent partner
      task   ready  done   lag  partner  done if arbitrary
      index      1     2   0.1  align                    2
      align      1     4  -0.1  index                    4
      pack       5     6   0.0  (none)                   6

      Critical path: align > pack

      Results
      (a task alone does 1 unit of work a round, and lag is work behind an equal share)
      pairing    rounds  throughput  worst lag  longest wait
      learned         6        1.00        0.1             0
      arbitrary       6        1.00        0.1             0

      Throughput: +0.0% against arbitrary pairing
      Sampling: 0 of 6 core-rounds, at a cost of 0.00% of the throughput
      Promise: every ready task runs within 2 rounds
      """,
  )
}

test "progress carries over between the phases of tasks that share a core" with scenarios {
  expect_report(
    "--cores 1 --promise 1 --seed 7",
    """
      task graph build_graph:1 build_graph:1 build_graph:1
      task sort sort_block:3
      """,
    """
      When each task was ready and done, with its final lag and most frequent partner
      task   ready  done  lag  partner  done if arbitrary
      graph      1     5  0.0  sort                     5
      sort       1     5  0.0  graph                    5

      Critical path: graph

      Results
      (a task alone does 1 unit of work a round, and lag is work behind an equal share)
      pairing    rounds  throughput  worst lag  longest wait
      learned         5        1.20        0.0             0
      arbitrary       5        1.20        0.0             0

      Throughput: +0.0% against arbitrary pairing
      Sampling: 0 of 5 core-rounds, at a cost of 0.00% of the throughput
      Promise: every ready task runs within 1 round
      """,
  )
}

test "a bad pipeline, or an option that doesn't go with it, is refused" with scenarios {
  (options, file, complaint) = each(
    (
      "p.txt",
      "# Line 4 names a task that isn't defined yet.\n\ntask call run_network:5\n"
        + "task sort sort_block:5 after align\ntask align find_seeds:0 after call\n",
      "line 4: task align isn't defined",
    ),
    (
      "p.txt",
      "phase idle 0 0 0 0\ntask a idle:1000000\nphase find_seeds 10 10 90 40\ntask b find_seeds:1\n",
      "line 3: phase find_seeds is already defined",
    ),
    (
      "p.txt --cores 1 --promise 1",
      "task a run_network:2\ntask b find_seeds:2 after a\ntask c write_codes:2 after b\n",
      "--promise has to be at least 2",
    ),
    (
      "p.txt",
      "# One comment.\rtask a run_network:3\r\n\r\ntask b merge_blocks:3\ntask c\rwrite_codes:2\n",
      "line 5: a task needs at least one PHASE:WORK",
    ),
    ("p.txt --rounds 2000", "task a run_network:2\n", "--rounds"),
    ("p.txt --tasks 14", "task a run_network:2", "--tasks"),
    ("p.txt --phase 40", "task a run_network:2", "--phase"),
    ("p.txt --trace", "# Nothing yet.", "no tasks"),
    ("missing.txt", "task a run_network:2", "no such file"),
  )

  with_tool(() => {
    write_file("p.txt", file)
    refused = run_command("--pipeline {options}")
    expect refused is CommandResult { exit_code: 2, stdout: "", .. }
    expect refused.stderr.contains(complaint)
  })
}

// What a pipeline's run with --trace should print, with one space between words.
fn expected_pipeline_lines(
  settings: Settings,
  sample: pipeline_model.Sample,
  seed: Int,
) -> List<Text> {
  arbitrary = Arbitrary(settings.tasks, settings.cores, settings.promise, seed)
  learned = pipeline_model.play(scheduler.Scheduler(settings), sample, settings.promise, seed)
  baseline = pipeline_model.play(arbitrary, sample, settings.promise, seed)

  var lines = List<Text>()
  for at, round in learned {
    cores = round.choice.pairs.map(pair => model.trace_text(pair, task => "t{task}"))
    lines.push("round {at + 1}: {cores.join(" | ")}")
  }

  lines.push("When each task was ready and done, with its final lag and most frequent partner")
  lines.push("task ready done lag partner done if arbitrary")
  for task in 0..settings.tasks { lines.push(pipeline_model.task_row(task, learned, baseline)) }

  work = 1000 * sample.tasks.sum(task => task.demands.size)
  gain = F64(100 * (baseline.size - learned.size)) / F64(learned.size)
  cost = F64(100 * learned.sum(round => round.sampling_cost)) / F64(work)
  samples = learned.sum(round => round.choice.pairs.count(pair => pair.purpose is :sampling))
  lines.append([
    "",
    "Critical path: {pipeline_model.critical_path(sample, learned)}",
    "",
    "Results",
    "(a task alone does 1 unit of work a round, and lag is work behind an equal share)",
    "pairing rounds throughput worst lag longest wait",
    "learned {learned.size} {model.score_row(learned, work)}",
    "arbitrary {baseline.size} {model.score_row(baseline, work)}",
    "",
    "Throughput: {if gain < 0.0 { "-" } else { "+" }}{gain.abs().to_fixed(1)}% against arbitrary pairing",
    "Sampling: {samples} of {learned.size * settings.cores} core-rounds, "
      + "at a cost of {cost.to_fixed(2)}% of the throughput",
    "Promise: every ready task runs within {settings.promise.with_noun("round")}",
  ])
  lines
}

test "a pipeline keeps the rules on both sides, and prints what a recount gives" (seed: u32)
    with scenarios {
  set_time_limit(120s)
  var rng = random.new(seed)
  sample = pipeline_model.draw(edit rng)
  (tasks, cores) = (sample.tasks.size, rng.between(1, 3))
  (resample, tolerance) = (rng.between(1, 10), rng.between(1, 2))
  promise = turns.shortest_promise(tasks, cores) + [0, 1, 1000][rng.below(3)]
  (take_turns, flag) = each((false, ""), (true, "--take-turns"))
  settings = Settings { tasks, cores, promise, resample, tolerance, take_turns }
  with_tool(() => {
    write_file("p.txt", sample.file)
    output = run_command(
      "--pipeline p.txt --cores {cores} --promise {promise} --resample {resample} "
        + "--tolerance {tolerance} --seed {seed} --trace {flag}"
    ).stdout
    expect output.lines().map(line => line.words().list().join(" "))
      == expected_pipeline_lines(settings, sample, seed)
  })
}

test "bad neighbors take turns once they have met" with scenarios {
  expect_report(
    "--cores 1 --take-turns --trace",
    """
      task a count_kmers:3
      task b count_kmers:3
      """,
    """
      round 1: a + b
      round 2: a + (idle)
      round 3: b + (idle)
      round 4: a + (idle)
      round 5: b + (idle)
      round 6: a + (idle)
      round 7: b + (idle)
      When each task was ready and done, with its final lag and most frequent partner
      task  ready  done   lag  partner  done if arbitrary
      a         1     6  -0.5  b                       10
      b         1     7   0.5  a                       10

      Critical path: b

      Results
      (a task alone does 1 unit of work a round, and lag is work behind an equal share)
      pairing    rounds  throughput  worst lag  longest wait
      learned         7        0.86        0.5             1
      arbitrary      10        0.60        0.0             0

      Throughput: +42.9% against arbitrary pairing
      Sampling: 0 of 7 core-rounds, at a cost of 0.00% of the throughput
      Promise: every ready task runs within 2 rounds
      """,
  )
}

test "a stale pairing runs together again, and isn't a sample" with scenarios {
  expect_report(
    "--cores 1 --resample 2 --seed 12 --promise 20 --take-turns --trace",
    """
      task a count_kmers:5
      task b count_kmers:5
      """,
    """
      round 1: a + b
      round 2: a + (idle)
      round 3: b + (idle)
      round 4: a + b
      round 5: b + (idle)
      round 6: a + (idle)
      round 7: b + a
      round 8: b + (idle)
      round 9: a + (idle)
      round 10: b + a
      round 11: b + (idle)
      round 12: a + (idle)
      When each task was ready and done, with its final lag and most frequent partner
      task  ready  done   lag  partner  done if arbitrary
      a         1    12   0.5  b                       17
      b         1    11  -0.5  a                       17

      Critical path: a

      Results
      (a task alone does 1 unit of work a round, and lag is work behind an equal share)
      pairing    rounds  throughput  worst lag  longest wait
      learned        12        0.83        0.5             1
      arbitrary      17        0.59        0.0             0

      Throughput: +41.7% against arbitrary pairing
      Sampling: 0 of 12 core-rounds, at a cost of 0.00% of the throughput
      Promise: every ready task runs within 20 rounds
      """,
  )
}

test "taking turns does long work at nearly full speed" with scenarios {
  expect_report(
    "--cores 1 --promise 20 --take-turns",
    """
      task a count_kmers:1000
      task b count_kmers:1000
      """,
    """
      When each task was ready and done, with its final lag and most frequent partner
      task  ready  done   lag  partner  done if arbitrary
      a         1  2003   0.5  b                     3285
      b         1  2002  -0.5  a                     3284

      Critical path: a

      Results
      (a task alone does 1 unit of work a round, and lag is work behind an equal share)
      pairing    rounds  throughput  worst lag  longest wait
      learned      2003        1.00        0.5             1
      arbitrary    3285        0.61        0.6             0

      Throughput: +64.0% against arbitrary pairing
      Sampling: 0 of 2003 core-rounds, at a cost of 0.00% of the throughput
      Promise: every ready task runs within 20 rounds
      """,
  )
}

test "tasks share again when a new phase makes them good neighbors" with scenarios {
  expect_report(
    "--cores 1 --promise 20 --take-turns --trace",
    """
      task qc count_kmers:2 run_network:7
      task index merge_blocks:9
      """,
    """
      round 1: qc + index
      round 2: qc + (idle)
      round 3: index + (idle)
      round 4: qc + (idle)
      round 5: index + (idle)
      round 6: qc + (idle)
      round 7: index + qc
      round 8: index + qc
      round 9: index + qc
      round 10: index + qc
      round 11: index + qc
      round 12: index + qc
      round 13: index + qc
      round 14: index + qc
      round 15: index + (idle)
      When each task was ready and done, with its final lag and most frequent partner
      task   ready  done   lag  partner  done if arbitrary
      qc         1    14  -0.5  index                   14
      index      1    15   0.5  qc                      14

      Critical path: index

      Results
      (a task alone does 1 unit of work a round, and lag is work behind an equal share)
      pairing    rounds  throughput  worst lag  longest wait
      learned        15        1.20        0.5             1
      arbitrary      14        1.29        0.1             0

      Throughput: -6.7% against arbitrary pairing
      Sampling: 0 of 15 core-rounds, at a cost of 0.00% of the throughput
      Promise: every ready task runs within 20 rounds
      """,
  )
}

test "each core takes its own turns" with scenarios {
  expect_report(
    "--cores 2 --promise 20 --take-turns --trace",
    """
      task qc1 count_kmers:3
      task qc2 count_kmers:3
      task qc3 count_kmers:3
      task qc4 count_kmers:3
      task pack write_codes:2 after qc1 qc2 qc3 qc4
      """,
    """
      round 1: qc1 + qc4 | qc2 + qc3
      round 2: qc1 + (idle) | qc2 + (idle)
      round 3: qc4 + (idle) | qc3 + (idle)
      round 4: qc1 + (idle) | qc2 + (idle)
      round 5: qc4 + (idle) | qc3 + (idle)
      round 6: qc1 + (idle) | qc2 + (idle)
      round 7: qc4 + (idle) | qc3 + (idle)
      round 8: pack + (idle) | (idle) + (idle)
      round 9: pack + (idle) | (idle) + (idle)
      When each task was ready and done, with its final lag and most frequent partner
      task  ready  done   lag  partner  done if arbitrary
      qc1       1     6  -0.5  qc4                     10
      qc2       1     6  -0.5  qc3                     10
      qc3       1     7   0.5  qc2                     10
      qc4       1     7   0.5  qc1                     10
      pack      8     9   0.0  (none)                  12

      Critical path: qc3 > pack

      Results
      (a task alone does 1 unit of work a round, and lag is work behind an equal share)
      pairing    rounds  throughput  worst lag  longest wait
      learned         9        1.56        0.5             1
      arbitrary      12        1.17        0.0             0

      Throughput: +33.3% against arbitrary pairing
      Sampling: 0 of 18 core-rounds, at a cost of 0.00% of the throughput
      Promise: every ready task runs within 20 rounds
      """,
  )
}

test "without --take-turns, bad neighbors share" with scenarios {
  expect_report(
    "--cores 1",
    """
      task a count_kmers:3
      task b count_kmers:3
      """,
    """
      When each task was ready and done, with its final lag and most frequent partner
      task  ready  done  lag  partner  done if arbitrary
      a         1    10  0.0  b                       10
      b         1    10  0.0  a                       10

      Critical path: a

      Results
      (a task alone does 1 unit of work a round, and lag is work behind an equal share)
      pairing    rounds  throughput  worst lag  longest wait
      learned        10        0.60        0.0             0
      arbitrary      10        0.60        0.0             0

      Throughput: +0.0% against arbitrary pairing
      Sampling: 0 of 10 core-rounds, at a cost of 0.00% of the throughput
      Promise: every ready task runs within 2 rounds
      """,
  )
}

test "good neighbors in the built-in mix don't take turns" with scenarios {
  report = """
    Pairs chosen in round 5, with each task's kind and speed
    core  thread 0               thread 1             chosen for
       0  basecall-0  m0v1  59%  align-1   m0v3  58%  throughput

    Learned speed of each row's kind beside each column's
    (m is waiting for memory and v is vector arithmetic, each from 0 to 3)
          m0v1  m0v3
    m0v1     -   58%
    m0v3   60%     -

    Results over 5 rounds
    (a task alone does 1 unit of work a round, and lag is work behind an equal share)
    pairing    throughput  worst lag  longest wait
    learned          1.19        0.0             0
    arbitrary        1.19        0.0             0

    Throughput: +0.0% against arbitrary pairing
    Sampling: 0 of 5 core-rounds, at a cost of 0.00% of the throughput
    Promise: every ready task runs within 2 rounds
    """
  with_tool(() => {
    expect run_command("--tasks 2 --cores 1 --rounds 5 --take-turns")
      == CommandResult { stdout: "{report}\n" }
  })
}

test "a promise that leaves no round to wait in keeps bad neighbors together" with scenarios {
  with_tool(() => {
    write_file("p.txt", "task a count_kmers:3\ntask b count_kmers:3")
    command = "--pipeline p.txt --cores 1 --promise 1 --trace"
    shared = run_command(command)
    expect shared.exit_code == 0 and run_command("{command} --take-turns") == shared
  })
}

test "the help describes taking turns" with scenarios {
  with_tool(() => {
    expect run_command("--help").stdout
      .lines()
      .any(line => { line.contains("--take-turns") and line.contains("alone") })
  })
}

test "tasks that are left equally far behind share a core" with scenarios {
  expect_report(
    "--cores 1 --promise 2 --tolerance 1 --seed 4 --trace",
    """
      task a write_codes:8
      task b score_alleles:8
      task call count_kmers:4 run_network:6
      task index count_kmers:4 merge_blocks:6
      """,
    """
      round 1: a + b
      round 2: call + index
      round 3: a + b
      round 4: index + call
      round 5: b + a
      round 6: index + call
      round 7: b + a
      round 8: index + call [fairness]
      round 9: b + a
      round 10: index + call [fairness]
      round 11: a + b
      round 12: call + index [fairness]
      round 13: a + b
      round 14: call + index [fairness]
      round 15: a + b
      round 16: call + index [fairness]
      round 17: a + b
      round 18: index + call [fairness]
      round 19: a + b
      round 20: call + index [fairness]
      round 21: a + b
      round 22: call + index [fairness]
      round 23: call + a [fairness]
      round 24: index + call
      round 25: index + call
      round 26: index + call
      round 27: index + call
      round 28: index + call
      round 29: index + call
      round 30: index + call
      round 31: index + call
      round 32: index + call
      round 33: index + call
      When each task was ready and done, with its final lag and most frequent partner
      task   ready  done   lag  partner  done if arbitrary
      a          1    23  -2.5  b                       25
      b          1    21  -2.5  a                       29
      call       1    33   2.2  index                   31
      index      1    33   2.7  call                    28

      Critical path: call

      Results
      (a task alone does 1 unit of work a round, and lag is work behind an equal share)
      pairing    rounds  throughput  worst lag  longest wait
      learned        33        1.09        2.8             1
      arbitrary      31        1.16        1.5             1

      Throughput: -6.1% against arbitrary pairing
      Sampling: 0 of 33 core-rounds, at a cost of 0.00% of the throughput
      Promise: every ready task runs within 2 rounds
      """,
  )
}

test "the tolerance counts from the ready task that's least behind" with scenarios {
  expect_report(
    "--cores 2 --tolerance 1 --seed 5 --trace",
    """
      task call1 find_matches:10 run_network:12
      task call2 find_matches:10 run_network:12
      task index find_matches:10 merge_blocks:12
      task score score_alleles:10
      """,
    """
      round 1: call1 + score | call2 + index
      round 2: index + score | call2 + call1
      round 3: call2 + score | call1 + index
      round 4: call1 + score | index + call2
      round 5: index + score | call2 + call1
      round 6: call2 + score | call1 + index
      round 7: call1 + score | index + call2
      round 8: index + score | call2 + call1
      round 9: call2 + score | call1 + index
      round 10: call1 + score | index + call2
      round 11: index + score | call2 + call1
      round 12: call2 + score | call1 + index
      round 13: call1 + score | index + call2
      round 14: index + score | call2 + call1
      round 15: call2 + (idle) | call1 + index
      round 16: call1 + (idle) | index + call2
      round 17: index + (idle) | call2 + call1
      round 18: call2 + (idle) | call1 + index
      round 19: call1 + (idle) | index + call2
      round 20: call2 + (idle) | index + call1
      round 21: call1 + (idle) | index + call2
      round 22: call2 + (idle) | index + call1
      round 23: call1 + (idle) | index + call2
      round 24: call2 + (idle) | index + call1
      round 25: call1 + (idle) | index + call2
      round 26: call2 + (idle) | index + call1
      round 27: index + (idle) [fairness] | call1 + call2
      round 28: call1 + (idle) | index + call2
      round 29: call2 + (idle) | index + call1
      round 30: call1 + (idle) | index + call2
      round 31: call2 + (idle) | index + call1
      round 32: index + (idle) | (idle) + (idle)
      When each task was ready and done, with its final lag and most frequent partner
      task   ready  done   lag  partner  done if arbitrary
      call1      1    31   0.2  index                   32
      call2      1    31   0.0  index                   33
      index      1    32   1.1  call1                   30
      score      1    14  -1.2  call1                   14

      Critical path: index

      Results
      (a task alone does 1 unit of work a round, and lag is work behind an equal share)
      pairing    rounds  throughput  worst lag  longest wait
      learned        32        2.38        1.1             0
      arbitrary      33        2.30        1.9             0

      Throughput: +3.1% against arbitrary pairing
      Sampling: 0 of 64 core-rounds, at a cost of 0.00% of the throughput
      Promise: every ready task runs within 2 rounds
      """,
  )
}

test "a debt counts in full again when a task arrives that's owed nothing" with scenarios {
  expect_report(
    "--cores 2 --promise 2 --tolerance 1 --seed 7 --trace",
    """
      task a write_codes:5
      task b merge_blocks:5
      task c score_alleles:5
      task call hash_kmers:4 run_network:6
      task index hash_kmers:4 merge_blocks:6
      task late write_codes:3 at 15
      """,
    """
      round 1: a + call | b + c
      round 2: index + a [sampling] | call + c [sampling]
      round 3: index + call [sampling] | b + c
      round 4: index + call [sampling] | a + b [sampling]
      round 5: index + c | call + b [sampling]
      round 6: index + call [sampling] | a + c [sampling]
      round 7: a + b | call + index
      round 8: c + a | call + index
      round 9: b + c | call + index
      round 10: a + b | call + index
      round 11: index + a [fairness] | call + c
      round 12: index + (idle) | call + (idle)
      round 13: index + (idle) | call + (idle)
      round 14: index + (idle) | call + (idle)
      round 15: index + (idle) [fairness] | call + late
      round 16: call + (idle) | index + late
      round 17: call + (idle) | index + late
      round 18: call + (idle) | index + late
      When each task was ready and done, with its final lag and most frequent partner
      task   ready  done   lag  partner  done if arbitrary
      a          1    11  -0.6  b                       11
      b          1    10  -0.7  a                       12
      c          1    11  -0.4  b                       11
      call       1    18   0.2  index                   17
      index      1    18   1.1  call                    18
      late      15    18   0.3  index                   18

      Critical path: call

      Results
      (a task alone does 1 unit of work a round, and lag is work behind an equal share)
      pairing    rounds  throughput  worst lag  longest wait
      learned        18        2.11        1.1             1
      arbitrary      18        2.11        0.9             1

      Throughput: +0.0% against arbitrary pairing
      Sampling: 8 of 36 core-rounds, at a cost of 1.16% of the throughput
      Promise: every ready task runs within 2 rounds
      """,
  )
}

test "good partners aren't kept apart once the task that got ahead has ended" with scenarios {
  with_tool(() => {
    write_file(
      "p.txt",
      """
        task call1 find_matches:300 run_network:3000
        task call2 find_matches:300 run_network:3000
        task index find_matches:300 merge_blocks:3000
        task score score_alleles:300
        """,
    )

    lines = run_command("--pipeline p.txt --cores 2").stdout.lines()
    learned = lines.filter(line => line.starts_with("learned"))[0].words().list()
    expect learned[1].to_int() is some(rounds) and 4220 <= rounds <= 4260
  })
}

test "a lone carriage return ends a line, and its comment" with scenarios {
  expect_report(
    "--cores 2",
    "task a run_network:3 # first\rtask b merge_blocks:3\r\rtask c write_codes:2 after a b\r",
    """
      When each task was ready and done, with its final lag and most frequent partner
      task  ready  done  lag  partner  done if arbitrary
      a         1     3  0.0  (none)                   3
      b         1     3  0.0  (none)                   3
      c         4     5  0.0  (none)                   5

      Critical path: a > c

      Results
      (a task alone does 1 unit of work a round, and lag is work behind an equal share)
      pairing    rounds  throughput  worst lag  longest wait
      learned         5        1.60        0.0             0
      arbitrary       5        1.60        0.0             0

      Throughput: +0.0% against arbitrary pairing
      Sampling: 0 of 10 core-rounds, at a cost of 0.00% of the throughput
      Promise: every ready task runs within 2 rounds
      """,
  )
}

test "a sample costs the split that it prevents" with scenarios {
  expect_report(
    "--cores 1 --promise 20 --resample 3 --take-turns --trace",
    """
      task a count_kmers:3
      task b count_kmers:3
      task c hash_kmers:3
      """,
    """
      round 1: a + b
      round 2: c + a
      round 3: b + (idle)
      round 4: c + (idle)
      round 5: a + b [sampling]
      round 6: a + c
      round 7: a + (idle)
      round 8: b + (idle)
      round 9: b + a [sampling]
      round 10: c + a
      round 11: c + (idle)
      round 12: a + (idle)
      round 13: b + (idle)
      round 14: c + (idle)
      When each task was ready and done, with its final lag and most frequent partner
      task  ready  done   lag  partner  done if arbitrary
      a         1    12  -0.6  b                       15
      b         1    13  -0.2  a                       14
      c         1    14   0.8  a                       15

      Critical path: c

      Results
      (a task alone does 1 unit of work a round, and lag is work behind an equal share)
      pairing    rounds  throughput  worst lag  longest wait
      learned        14        0.64        0.8             3
      arbitrary      15        0.60        0.2             2

      Throughput: +7.1% against arbitrary pairing
      Sampling: 2 of 14 core-rounds, at a cost of 8.67% of the throughput
      Promise: every ready task runs within 20 rounds
      """,
  )
}

test "a sample costs no split that the promise would have held back" with scenarios {
  expect_report(
    "--cores 1 --promise 3 --resample 3 --take-turns --trace",
    """
      task a count_kmers:3
      task b count_kmers:3
      task c hash_kmers:3
      task d hash_kmers:3
      """,
    """
      round 1: a + b
      round 2: c + d
      round 3: a + c
      round 4: b + (idle)
      round 5: d + (idle)
      round 6: a + c
      round 7: a + b [sampling]
      round 8: c + d
      round 9: a + (idle)
      round 10: c + b
      round 11: c + d
      round 12: b + a [sampling]
      round 13: c + (idle)
      round 14: d + b
      round 15: d + a
      round 16: d + c [sampling]
      round 17: b + a [sampling]
      round 18: b + (idle)
      round 19: d + (idle)
      When each task was ready and done, with its final lag and most frequent partner
      task  ready  done   lag  partner  done if arbitrary
      a         1    17  -0.1  b                       19
      b         1    18  -0.3  a                       20
      c         1    16  -0.4  d                       19
      d         1    19   0.7  c                       20

      Critical path: d

      Results
      (a task alone does 1 unit of work a round, and lag is work behind an equal share)
      pairing    rounds  throughput  worst lag  longest wait
      learned        19        0.63        0.7             2
      arbitrary      20        0.60        0.2             1

      Throughput: +5.3% against arbitrary pairing
      Sampling: 4 of 19 core-rounds, at a cost of 3.81% of the throughput
      Promise: every ready task runs within 3 rounds
      """,
  )
}

test "frequent samples among tasks that take turns are costly" with scenarios {
  with_tool(() => {
    write_file(
      "p.txt",
      """
        task a count_kmers:1000
        task b count_kmers:1000
        task c hash_kmers:1000
        task d hash_kmers:1000
        """,
    )

    output = run_command("--pipeline p.txt --cores 1 --promise 20 --take-turns --resample 5").stdout
    cost = (output.cut_text("at a cost of ").1 else "").cut('%').0
    expect cost.to_float() is some(percent) and 11.5 < percent < 12.5
  })
}
