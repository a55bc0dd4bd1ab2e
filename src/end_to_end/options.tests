// The options, and the runs that are refused. ../pipeline.tests has each way that a line can be
// bad.
import server/scenarios { CommandResult, run_command, write_file }
import ../main { with_tool }

test "the seed decides the run" with scenarios {
  with_tool(() => {
    first = run_command("--rounds 20 --seed 5")
    expect first.exit_code == 0
    expect first == run_command("--rounds 20 --seed 5")
    expect first != run_command("--rounds 20 --seed 6")
  })
}

test "the help describes taking turns" with scenarios {
  with_tool(() => {
    expect run_command("--help").stdout
      .lines()
      .any(line => { line.contains("--take-turns") and line.contains("alone") })
  })
}

test "a promise that can't be kept is refused" with scenarios {
  with_tool(() => {
    refused = run_command("--tasks 17 --promise 2")
    expect refused is CommandResult { exit_code: 2, stdout: "", .. }
    expect refused.stderr.contains("--promise has to be at least 3")
    expect run_command("--tasks 16 --promise 2 --rounds 5").stdout.contains("within 2 rounds")
  })
}

test "a number that's out of range is refused" with scenarios {
  option =
    each("--tasks", "--cores", "--rounds", "--promise", "--phase", "--resample", "--tolerance")
  value = each("0", "1000000001")
  with_tool(() => {
    refused = run_command("{option} {value}")
    expect refused.exit_code == 2 and refused.stderr.contains(option)
  })
}

test "a bad pipeline, or an option that doesn't go with it, is refused" with scenarios {
  (options, file, complaint) = each(
    (
      "p.txt",
      "# Line 4 names a task that isn't defined yet.\n\ntask call run_network:5\n"
        + "task sort sort_block:5 after align\ntask align find_seeds:0 after call\n",
      "line 4: task align isn't defined",
    ),
    (
      "p.txt",
      "phase idle 0 0 0 0\ntask a idle:1000000\nphase find_seeds 10 10 90 40\ntask b find_seeds:1\n",
      "line 3: phase find_seeds is already defined",
    ),
    (
      "p.txt --cores 1 --promise 1",
      "task a run_network:2\ntask b find_seeds:2 after a\ntask c write_codes:2 after b\n",
      "--promise has to be at least 2",
    ),
    (
      "p.txt",
      "# One comment.\rtask a run_network:3\r\n\r\ntask b merge_blocks:3\ntask c\rwrite_codes:2\n",
      "line 5: a task needs at least one PHASE:WORK",
    ),
    ("p.txt --rounds 2000", "task a run_network:2\n", "--rounds"),
    ("p.txt --tasks 14", "task a run_network:2", "--tasks"),
    ("p.txt --phase 40", "task a run_network:2", "--phase"),
    ("p.txt --trace", "# Nothing yet.", "no tasks"),
    ("p.txt", "# Nothing yet.\nphase unzip 80 5 30 20\n", "no tasks"),
    ("missing.txt", "task a run_network:2", "no such file"),
  )

  with_tool(() => {
    write_file("p.txt", file)
    refused = run_command("--pipeline {options}")
    expect refused is CommandResult { exit_code: 2, stdout: "", .. }
    expect refused.stderr.contains(complaint)
  })
}
