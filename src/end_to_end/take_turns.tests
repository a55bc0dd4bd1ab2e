// When --take-turns splits a core, and when it doesn't.
import server/scenarios { run_command, write_file }
import ../main { expect_mix_report, expect_pipeline_report, with_tool }

test "bad neighbors take turns once they have met" with scenarios {
  expect_pipeline_report(
    "--cores 1 --take-turns --trace",
    """
      task a count_kmers:3
      task b count_kmers:3
      """,
    """
      round 1: a + b
      round 2: a + (idle)
      round 3: b + (idle)
      round 4: a + (idle)
      round 5: b + (idle)
      round 6: a + (idle)
      round 7: b + (idle)
      When each task was ready and done, with its final lag and most frequent partner
      task  ready  done   lag  partner  done if arbitrary
      a         1     6  -0.5  b                       10
      b         1     7   0.5  a                       10

      Critical path: b

      Results
      (a task alone does 1 unit of work a round, and lag is work behind an equal share)
      pairing    rounds  throughput  worst lag  longest wait
      learned         7        0.86        0.5             1
      arbitrary      10        0.60        0.0             0

      Throughput: +42.9% against arbitrary pairing
      Sampling: 0 of 7 core-rounds, at a cost of 0.00% of the throughput
      Promise: every ready task runs within 2 rounds
      """,
  )
}

test "taking turns does long work at nearly full speed" with scenarios {
  expect_pipeline_report(
    "--cores 1 --promise 20 --take-turns",
    """
      task a count_kmers:1000
      task b count_kmers:1000
      """,
    """
      When each task was ready and done, with its final lag and most frequent partner
      task  ready  done   lag  partner  done if arbitrary
      a         1  2003   0.5  b                     3285
      b         1  2002  -0.5  a                     3284

      Critical path: a

      Results
      (a task alone does 1 unit of work a round, and lag is work behind an equal share)
      pairing    rounds  throughput  worst lag  longest wait
      learned      2003        1.00        0.5             1
      arbitrary    3285        0.61        0.6             0

      Throughput: +64.0% against arbitrary pairing
      Sampling: 0 of 2003 core-rounds, at a cost of 0.00% of the throughput
      Promise: every ready task runs within 20 rounds
      """,
  )
}

test "each core takes its own turns" with scenarios {
  expect_pipeline_report(
    "--cores 2 --promise 20 --take-turns --trace",
    """
      task qc1 count_kmers:3
      task qc2 count_kmers:3
      task qc3 count_kmers:3
      task qc4 count_kmers:3
      task pack write_codes:2 after qc1 qc2 qc3 qc4
      """,
    """
      round 1: qc1 + qc4 | qc2 + qc3
      round 2: qc1 + (idle) | qc2 + (idle)
      round 3: qc4 + (idle) | qc3 + (idle)
      round 4: qc1 + (idle) | qc2 + (idle)
      round 5: qc4 + (idle) | qc3 + (idle)
      round 6: qc1 + (idle) | qc2 + (idle)
      round 7: qc4 + (idle) | qc3 + (idle)
      round 8: pack + (idle) | (idle) + (idle)
      round 9: pack + (idle) | (idle) + (idle)
      When each task was ready and done, with its final lag and most frequent partner
      task  ready  done   lag  partner  done if arbitrary
      qc1       1     6  -0.5  qc4                     10
      qc2       1     6  -0.5  qc3                     10
      qc3       1     7   0.5  qc2                     10
      qc4       1     7   0.5  qc1                     10
      pack      8     9   0.0  (none)                  12

      Critical path: qc3 > pack

      Results
      (a task alone does 1 unit of work a round, and lag is work behind an equal share)
      pairing    rounds  throughput  worst lag  longest wait
      learned         9        1.56        0.5             1
      arbitrary      12        1.17        0.0             0

      Throughput: +33.3% against arbitrary pairing
      Sampling: 0 of 18 core-rounds, at a cost of 0.00% of the throughput
      Promise: every ready task runs within 20 rounds
      """,
  )
}

test "a stale pairing runs together again, and isn't a sample" with scenarios {
  expect_pipeline_report(
    "--cores 1 --resample 2 --seed 12 --promise 20 --take-turns --trace",
    """
      task a count_kmers:5
      task b count_kmers:5
      """,
    """
      round 1: a + b
      round 2: a + (idle)
      round 3: b + (idle)
      round 4: a + b
      round 5: b + (idle)
      round 6: a + (idle)
      round 7: b + a
      round 8: b + (idle)
      round 9: a + (idle)
      round 10: b + a
      round 11: b + (idle)
      round 12: a + (idle)
      When each task was ready and done, with its final lag and most frequent partner
      task  ready  done   lag  partner  done if arbitrary
      a         1    12   0.5  b                       17
      b         1    11  -0.5  a                       17

      Critical path: a

      Results
      (a task alone does 1 unit of work a round, and lag is work behind an equal share)
      pairing    rounds  throughput  worst lag  longest wait
      learned        12        0.83        0.5             1
      arbitrary      17        0.59        0.0             0

      Throughput: +41.7% against arbitrary pairing
      Sampling: 0 of 12 core-rounds, at a cost of 0.00% of the throughput
      Promise: every ready task runs within 20 rounds
      """,
  )
}

test "tasks share again when a new phase makes them good neighbors" with scenarios {
  expect_pipeline_report(
    "--cores 1 --promise 20 --take-turns --trace",
    """
      task qc count_kmers:2 run_network:7
      task index merge_blocks:9
      """,
    """
      round 1: qc + index
      round 2: qc + (idle)
      round 3: index + (idle)
      round 4: qc + (idle)
      round 5: index + (idle)
      round 6: qc + (idle)
      round 7: index + qc
      round 8: index + qc
      round 9: index + qc
      round 10: index + qc
      round 11: index + qc
      round 12: index + qc
      round 13: index + qc
      round 14: index + qc
      round 15: index + (idle)
      When each task was ready and done, with its final lag and most frequent partner
      task   ready  done   lag  partner  done if arbitrary
      qc         1    14  -0.5  index                   14
      index      1    15   0.5  qc                      14

      Critical path: index

      Results
      (a task alone does 1 unit of work a round, and lag is work behind an equal share)
      pairing    rounds  throughput  worst lag  longest wait
      learned        15        1.20        0.5             1
      arbitrary      14        1.29        0.1             0

      Throughput: -6.7% against arbitrary pairing
      Sampling: 0 of 15 core-rounds, at a cost of 0.00% of the throughput
      Promise: every ready task runs within 20 rounds
      """,
  )
}

test "without --take-turns, bad neighbors share" with scenarios {
  expect_pipeline_report(
    "--cores 1",
    """
      task a count_kmers:3
      task b count_kmers:3
      """,
    """
      When each task was ready and done, with its final lag and most frequent partner
      task  ready  done  lag  partner  done if arbitrary
      a         1    10  0.0  b                       10
      b         1    10  0.0  a                       10

      Critical path: a

      Results
      (a task alone does 1 unit of work a round, and lag is work behind an equal share)
      pairing    rounds  throughput  worst lag  longest wait
      learned        10        0.60        0.0             0
      arbitrary      10        0.60        0.0             0

      Throughput: +0.0% against arbitrary pairing
      Sampling: 0 of 10 core-rounds, at a cost of 0.00% of the throughput
      Promise: every ready task runs within 2 rounds
      """,
  )
}

test "good neighbors in the built-in mix don't take turns" with scenarios {
  expect_mix_report(
    "--tasks 2 --cores 1 --rounds 5 --take-turns",
    """
      Pairs chosen in round 5, with each task's kind and speed
      core  thread 0               thread 1             chosen for
         0  basecall-0  m0v1  59%  align-1   m0v3  58%  throughput

      Learned speed of each row's kind beside each column's
      (m is waiting for memory and v is vector arithmetic, each from 0 to 3)
            m0v1  m0v3
      m0v1     -   58%
      m0v3   60%     -

      Results over 5 rounds
      (a task alone does 1 unit of work a round, and lag is work behind an equal share)
      pairing    throughput  worst lag  longest wait
      learned          1.19        0.0             0
      arbitrary        1.19        0.0             0

      Throughput: +0.0% against arbitrary pairing
      Sampling: 0 of 5 core-rounds, at a cost of 0.00% of the throughput
      Promise: every ready task runs within 2 rounds
      """,
  )
}

test "a promise that leaves no round to wait in keeps bad neighbors together" with scenarios {
  with_tool(() => {
    write_file("p.txt", "task a count_kmers:3\ntask b count_kmers:3")
    command = "--pipeline p.txt --cores 1 --promise 1 --trace"
    shared = run_command(command)
    expect shared.exit_code == 0 and run_command("{command} --take-turns") == shared
  })
}

test "a run of the built-in mix has samples, splits and a fairness mark together" with scenarios {
  expect_mix_report(
    "--tasks 7 --cores 2 --rounds 14 --phase 3 --tolerance 1 --promise 3 --seed 29 --take-turns --trace",
    """
      round 1: basecall-0 + variants-3 | align-1 + sort-2
      round 2: sort-2 + basecall-0 [sampling] | index-5 + kmers-6
      round 3: compress-4 + index-5 [sampling] | kmers-6 + variants-3 [sampling]
      round 4: compress-4 + align-1 [sampling] | index-5 + kmers-6 [sampling]
      round 5: variants-3 + basecall-0 [sampling] | kmers-6 + sort-2 [sampling]
      round 6: variants-3 + compress-4 [sampling] | align-1 + index-5 [sampling]
      round 7: kmers-6 + compress-4 [sampling] | basecall-0 + align-1
      round 8: basecall-0 + kmers-6 [sampling] | sort-2 + compress-4
      round 9: sort-2 + kmers-6 [sampling] | align-1 + variants-3
      round 10: basecall-0 + variants-3 [sampling] | sort-2 + compress-4
      round 11: variants-3 + compress-4 [sampling] | index-5 + (idle)
      round 12: align-1 + (idle) [fairness] | kmers-6 + variants-3 [sampling]
      round 13: sort-2 + basecall-0 | kmers-6 + (idle)
      round 14: align-1 + compress-4 | index-5 + basecall-0 [sampling]
      Pairs chosen in round 14, with each task's kind and speed
      core  thread 0             thread 1               chosen for
         0  align-1   m3v0  86%  compress-4  m0v0  82%  throughput
         1  index-5   m3v0  74%  basecall-0  m0v1  73%  sampling

      Learned speed of each row's kind beside each column's
      (m is waiting for memory and v is vector arithmetic, each from 0 to 3)
            m0v0  m0v1  m0v3  m1v0  m2v0  m2v2  m3v0  m3v1
      m0v0     -     -   72%     -   81%     -   77%   60%
      m0v1     -     -   58%   68%     -     -   73%     -
      m0v3   69%   58%   46%   68%   88%   51%   78%   54%
      m1v0     -   65%   67%     -     -     -     -     -
      m2v0   80%     -   85%     -     -     -   54%   43%
      m2v2     -     -   51%     -     -     -   51%     -
      m3v0   80%   74%   80%     -   54%   53%   49%   47%
      m3v1   58%     -   52%     -   39%     -   46%     -

      Results over 14 rounds
      (a task alone does 1 unit of work a round, and lag is work behind an equal share)
      pairing    throughput  worst lag  longest wait
      learned          2.51        1.0             2
      arbitrary        2.47        1.0             2

      Throughput: +1.5% against arbitrary pairing
      Sampling: 16 of 28 core-rounds, at a cost of 7.69% of the throughput
      Promise: every ready task runs within 3 rounds
      """,
  )
}
