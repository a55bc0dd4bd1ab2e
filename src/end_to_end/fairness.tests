// When a task is favored, and when it isn't.
import server/scenarios { run_command, write_file }
import ../main { expect_mix_report, expect_pipeline_report, with_tool }

test "tasks that are left equally far behind share a core" with scenarios {
  expect_pipeline_report(
    "--cores 1 --promise 2 --tolerance 1 --seed 4 --trace",
    """
      task a write_codes:8
      task b score_alleles:8
      task call count_kmers:4 run_network:6
      task index count_kmers:4 merge_blocks:6
      """,
    """
      round 1: a + b
      round 2: call + index
      round 3: a + b
      round 4: index + call
      round 5: b + a
      round 6: index + call
      round 7: b + a
      round 8: index + call [fairness]
      round 9: b + a
      round 10: index + call [fairness]
      round 11: a + b
      round 12: call + index [fairness]
      round 13: a + b
      round 14: call + index [fairness]
      round 15: a + b
      round 16: call + index [fairness]
      round 17: a + b
      round 18: index + call [fairness]
      round 19: a + b
      round 20: call + index [fairness]
      round 21: a + b
      round 22: call + index [fairness]
      round 23: call + a [fairness]
      round 24: index + call
      round 25: index + call
      round 26: index + call
      round 27: index + call
      round 28: index + call
      round 29: index + call
      round 30: index + call
      round 31: index + call
      round 32: index + call
      round 33: index + call
      When each task was ready and done, with its final lag and most frequent partner
      task   ready  done   lag  partner  done if arbitrary
      a          1    23  -2.5  b                       25
      b          1    21  -2.5  a                       29
      call       1    33   2.2  index                   31
      index      1    33   2.7  call                    28

      Critical path: call

      Results
      (a task alone does 1 unit of work a round, and lag is work behind an equal share)
      pairing    rounds  throughput  worst lag  longest wait
      learned        33        1.09        2.8             1
      arbitrary      31        1.16        1.5             1

      Throughput: -6.1% against arbitrary pairing
      Sampling: 0 of 33 core-rounds, at a cost of 0.00% of the throughput
      Promise: every ready task runs within 2 rounds
      """,
  )
}

test "the tolerance counts from the ready task that's least behind" with scenarios {
  expect_pipeline_report(
    "--cores 2 --tolerance 1 --seed 5 --trace",
    """
      task call1 find_matches:10 run_network:12
      task call2 find_matches:10 run_network:12
      task index find_matches:10 merge_blocks:12
      task score score_alleles:10
      """,
    """
      round 1: call1 + score | call2 + index
      round 2: index + score | call2 + call1
      round 3: call2 + score | call1 + index
      round 4: call1 + score | index + call2
      round 5: index + score | call2 + call1
      round 6: call2 + score | call1 + index
      round 7: call1 + score | index + call2
      round 8: index + score | call2 + call1
      round 9: call2 + score | call1 + index
      round 10: call1 + score | index + call2
      round 11: index + score | call2 + call1
      round 12: call2 + score | call1 + index
      round 13: call1 + score | index + call2
      round 14: index + score | call2 + call1
      round 15: call2 + (idle) | call1 + index
      round 16: call1 + (idle) | index + call2
      round 17: index + (idle) | call2 + call1
      round 18: call2 + (idle) | call1 + index
      round 19: call1 + (idle) | index + call2
      round 20: call2 + (idle) | index + call1
      round 21: call1 + (idle) | index + call2
      round 22: call2 + (idle) | index + call1
      round 23: call1 + (idle) | index + call2
      round 24: call2 + (idle) | index + call1
      round 25: call1 + (idle) | index + call2
      round 26: call2 + (idle) | index + call1
      round 27: index + (idle) [fairness] | call1 + call2
      round 28: call1 + (idle) | index + call2
      round 29: call2 + (idle) | index + call1
      round 30: call1 + (idle) | index + call2
      round 31: call2 + (idle) | index + call1
      round 32: index + (idle) | (idle) + (idle)
      When each task was ready and done, with its final lag and most frequent partner
      task   ready  done   lag  partner  done if arbitrary
      call1      1    31   0.2  index                   32
      call2      1    31   0.0  index                   33
      index      1    32   1.1  call1                   30
      score      1    14  -1.2  call1                   14

      Critical path: index

      Results
      (a task alone does 1 unit of work a round, and lag is work behind an equal share)
      pairing    rounds  throughput  worst lag  longest wait
      learned        32        2.38        1.1             0
      arbitrary      33        2.30        1.9             0

      Throughput: +3.1% against arbitrary pairing
      Sampling: 0 of 64 core-rounds, at a cost of 0.00% of the throughput
      Promise: every ready task runs within 2 rounds
      """,
  )
}

test "a debt counts in full again when a task arrives that's owed nothing" with scenarios {
  expect_pipeline_report(
    "--cores 2 --promise 2 --tolerance 1 --seed 7 --trace",
    """
      task a write_codes:5
      task b merge_blocks:5
      task c score_alleles:5
      task call hash_kmers:4 run_network:6
      task index hash_kmers:4 merge_blocks:6
      task late write_codes:3 at 15
      """,
    """
      round 1: a + call | b + c
      round 2: index + a [sampling] | call + c [sampling]
      round 3: index + call [sampling] | b + c
      round 4: index + call [sampling] | a + b [sampling]
      round 5: index + c | call + b [sampling]
      round 6: index + call [sampling] | a + c [sampling]
      round 7: a + b | call + index
      round 8: c + a | call + index
      round 9: b + c | call + index
      round 10: a + b | call + index
      round 11: index + a [fairness] | call + c
      round 12: index + (idle) | call + (idle)
      round 13: index + (idle) | call + (idle)
      round 14: index + (idle) | call + (idle)
      round 15: index + (idle) [fairness] | call + late
      round 16: call + (idle) | index + late
      round 17: call + (idle) | index + late
      round 18: call + (idle) | index + late
      When each task was ready and done, with its final lag and most frequent partner
      task   ready  done   lag  partner  done if arbitrary
      a          1    11  -0.6  b                       11
      b          1    10  -0.7  a                       12
      c          1    11  -0.4  b                       11
      call       1    18   0.2  index                   17
      index      1    18   1.1  call                    18
      late      15    18   0.3  index                   18

      Critical path: call

      Results
      (a task alone does 1 unit of work a round, and lag is work behind an equal share)
      pairing    rounds  throughput  worst lag  longest wait
      learned        18        2.11        1.1             1
      arbitrary      18        2.11        0.9             1

      Throughput: +0.0% against arbitrary pairing
      Sampling: 8 of 36 core-rounds, at a cost of 1.16% of the throughput
      Promise: every ready task runs within 2 rounds
      """,
  )
}

test "good partners aren't kept apart once the task that got ahead has ended" with scenarios {
  with_tool(() => {
    write_file(
      "p.txt",
      """
        task call1 find_matches:300 run_network:3000
        task call2 find_matches:300 run_network:3000
        task index find_matches:300 merge_blocks:3000
        task score score_alleles:300
        """,
    )

    lines = run_command("--pipeline p.txt --cores 2").stdout.lines()
    learned = lines.filter(line => line.starts_with("learned"))[0].words().list()
    expect learned[1].to_int() is some(rounds) and 4220 <= rounds <= 4260
  })
}

// Near ties between debts decide who runs, so this report depends on the ledger's exact rounding.
test "debts are the same to the thousandth through a long run" with scenarios {
  expect_mix_report(
    "--tasks 4 --cores 1 --phase 2 --rounds 100000",
    """
      Pairs chosen in round 100000, with each task's kind and speed
      core  thread 0             thread 1               chosen for
         0  align-1   m3v0  56%  variants-3  m2v0  58%  throughput

      Learned speed of each row's kind beside each column's
      (m is waiting for memory and v is vector arithmetic, each from 0 to 3)
            m0v1  m0v2  m0v3  m1v0  m2v0  m3v0
      m0v1     -   63%   58%   64%   70%   71%
      m0v2   62%     -   50%   71%   77%   75%
      m0v3   57%   48%   48%   72%   77%   81%
      m1v0   64%   72%   73%     -   64%   64%
      m2v0   70%   76%   76%   62%   60%   56%
      m3v0   70%   73%   80%   65%   55%   49%

      Results over 100,000 rounds
      (a task alone does 1 unit of work a round, and lag is work behind an equal share)
      pairing    throughput  worst lag  longest wait
      learned          1.38        1.7             3
      arbitrary        1.32      910.6             2

      Throughput: +4.3% against arbitrary pairing
      Sampling: 313 of 100000 core-rounds, at a cost of 0.01% of the throughput
      Promise: every ready task runs within 4 rounds
      """,
  )
}
