import random

test "a file is read as it's written" {
  pipeline = parse(
    "\u{feff}phase unzip 80 5 030 100\r\n\n  # a comment\n"
      + "task A-1.b_ run_network:1000000#no space\n"
      + "\ttask  b\tunzip:5 unzip:1 at 1000000 after A-1.b_"
  )

  unzip = Demand { scalar: 80, vector: 5, memory: 30, cache: 100 }
  run_network = Demand { scalar: 20, vector: 88, memory: 12, cache: 25 }
  expect pipeline.jobs == [
    Job {
      name: "A-1.b_",
      steps: [Step { demand: run_network, work: 1_000_000 }],
      at: 1,
      after: [],
    },
    Job {
      name: "b",
      steps: [Step { demand: unzip, work: 5 }, Step { demand: unzip, work: 1 }],
      at: 1_000_000,
      after: [0],
    },
  ]
}

test "no word is reserved, and tasks and phases have separate names" {
  pipeline = parse("""
    phase at 0 0 0 0
    task at at:1
    task after at:1 at 2 after at
    task 7 at:1 after after after
    task task at:1 after at 7
    """)

  expect pipeline.jobs.map(job => "{job.name} {job.at} {job.after}")
    == ["at 1 []", "after 2 [0]", "7 1 [1, 1]", "task 1 [0, 2]"]
}

fn refusal_of(file: [u8]) -> Text {
  _ = parse(file) catch e {
    return match e {
      :bad_line(number, problem) => "{number}: {problem.message.unquoted()}"
      :no_tasks => "no tasks"
    }
  }

  "accepted"
}

test "the first bad line is refused, with what's wrong" {
  (line, complaint) = each(
    ("Task b p:1", "`phase` or `task`, but found Task"),
    ("phase", "a phase takes a name and"),
    ("phase q 1 2 3", "a phase takes a name and"),
    ("phase q 1 2 3 4 5", "a phase takes a name and"),
    ("phase q 101 2 3 4", "a demand from 0 to 100, but found 101"),
    ("phase q 1 -0 3 4", "a demand"),
    ("phase q 1 2 +3 4", "a demand"),
    ("phase q 1 2 3 4.0", "a demand"),
    ("phase q:1 1 2 3 4", "a name of ASCII"),
    ("phase p 1 2 3 4", "phase p is already defined"),
    ("phase count_kmers 1 2 3 4", "phase count_kmers is already defined"),
    ("task", "a task needs a name"),
    ("task p:1", "a name of ASCII"),
    ("task é p:1", "a name of ASCII"),
    ("task a p:1", "task a is already defined"),
    ("task b", "at least one PHASE:WORK"),
    ("task b at 1 p:1", "at least one PHASE:WORK"),
    ("task b after a", "at least one PHASE:WORK"),
    ("task b p", "PHASE:WORK, but found p"),
    ("task b :1", "a name of ASCII"),
    ("task b late:1", "phase late isn't defined on an earlier line"),
    ("task b p:", "work from 1"),
    ("task b p:0", "work from 1"),
    ("task b p:1000001", "work from 1"),
    ("task b p:18446744073709551617", "work from 1"),
    ("task b p:1_000", "work from 1"),
    ("task b p:1:1", "work from 1"),
    ("task b p:1 at", "`at` needs a round"),
    ("task b p:1 at 0", "a round from 1"),
    ("task b p:1 at +1", "a round from 1"),
    ("task b p:1 at 1000001", "a round from 1"),
    ("task b p:1 at 1 at 2", "`after` or the end of the line, but found at"),
    ("task b p:1 at 1 p:1", "`after` or the end of the line"),
    ("task b p:1 after # a", "`after` needs at least one task"),
    ("task b p:1 after a at 2", "task at isn't defined"),
    ("task b p:1 after a,a", "a name of ASCII"),
    ("task b p:1 after b", "task b isn't defined"),
    ("task b p:1 after a late", "task late isn't defined on an earlier line"),
  )

  refusal =
    refusal_of("phase p 1 2 3 4\n\ntask a p:1\n{line}\nphase late 1 2 3 4\ntask late p:1\nbad")
  expect refusal.starts_with("4: ") and refusal.contains(complaint)
}

test "a file needs a task" {
  expect refusal_of(each("", "\n", "# task a run_network:1", "phase p 1 2 3 4\n")) == "no tasks"
}

test "bytes that aren't UTF-8 are refused by line, unless they're in a comment" {
  stray: [u8] = [0xe9]
  expect refusal_of(concat(["task a run_network:1 # ", stray])) == "accepted"
  expect refusal_of(concat(["\ntask a", stray, " run_network:1"])).starts_with("2: ")
}

test "every task is read, and every line counted, whatever its comment and its end" (seed: Int) {
  var rng = random.new(seed), file = List<u8>(), names = List<Text>(), last_end = ""
  line_count = rng.between(1, 12)
  for number in 1..=line_count {
    file.extend(last_end)
    start = file.size
    if number == line_count or rng.chance(0.5) {
      names.push("t{number}")
      file.extend("task t{number} run_network:1")
    }

    if rng.chance(0.3) { file.extend([" ", "\t", "\u{c}"][rng.below(3)]) }
    if rng.chance(0.5) {
      bytes = List.filled_by(rng.below(8), _ => u8(rng.below(256)))
      file.extend(concat(["#", bytes.filter(byte => byte is not '\r' | '\n')]))
    }

    // A line feed can't end an empty line after a carriage return, since the two are one end.
    is_feed_taken = last_end == "\r" and file.size == start
    last_end = ["\r", "\r\n", "\n"][rng.below(if is_feed_taken { 2 } else { 3 })]
  }

  expect parse(concat([file, each("", last_end)])).jobs.map(job => job.name) == names
  expect refusal_of(concat([file, last_end, "bad"])).starts_with("{line_count + 1}: ")
}
