// What a run of the built-in mix prints.
import server/scenarios { run_command }
import ../main { expect_mix_report, with_tool }

test "one task has nothing to learn, and nothing to gain" with scenarios {
  with_tool(() => {
    output = run_command("--tasks 1 --cores 2 --rounds 1").stdout
    expect output.contains("   0  basecall-0  m0v1  100%  (idle)")
    expect output.contains("Nothing, since no two tasks shared a core.\n")
    expect output.contains("learned          1.00        0.0             0\n")
    expect output.contains("Throughput: +0.0% against arbitrary pairing\n")
    expect output.contains("Sampling: 0 of 2 core-rounds, at a cost of 0.00% of the throughput\n")
  })
}

test "the trace bears out the reported waits and samples" with scenarios {
  with_tool(() => {
    // Phases this long keep every task ready.
    output =
      run_command("--tasks 9 --cores 2 --promise 3 --rounds 40 --phase 100000 --trace").stdout
    rounds = output.lines().filter(line => line.starts_with("round "))
    expect rounds.size == 40
    for start in 0..=37 {
      window = rounds[start..start + 3].join(" ") + " "
      for task in 0..9 { expect window.contains("-{task} ") }
    }

    expect output.lines().any(line => line.starts_with("learned") and line.ends_with(" 2"))
    samples = output.count("[sampling]")
    expect samples > 0 and output.contains("Sampling: {samples} of 80 core-rounds")
  })
}

test "a core with no task is shown as idle" with scenarios {
  expect_mix_report(
    "--tasks 2 --cores 3 --rounds 1",
    """
      Pairs chosen in round 1, with each task's kind and speed
      core  thread 0                thread 1      chosen for
         0  basecall-0  m0v1  100%  (idle)        throughput
         1  align-1     m0v3  100%  (idle)        throughput
         2  (idle)                  (idle)        throughput

      Learned speed of each row's kind beside each column's
      (m is waiting for memory and v is vector arithmetic, each from 0 to 3)
      Nothing, since no two tasks shared a core.

      Results over 1 round
      (a task alone does 1 unit of work a round, and lag is work behind an equal share)
      pairing    throughput  worst lag  longest wait
      learned          2.00        0.0             0
      arbitrary        2.00        0.0             0

      Throughput: +0.0% against arbitrary pairing
      Sampling: 0 of 3 core-rounds, at a cost of 0.00% of the throughput
      Promise: every ready task runs within 2 rounds
      """,
  )
}
