// Which rounds take a sample, and what that costs.
import server/scenarios { run_command, write_file }
import ../main { expect_pipeline_report, with_tool }

test "a sample costs the split that it prevents" with scenarios {
  expect_pipeline_report(
    "--cores 1 --promise 20 --resample 3 --take-turns --trace",
    """
      task a count_kmers:3
      task b count_kmers:3
      task c hash_kmers:3
      """,
    """
      round 1: a + b
      round 2: c + a
      round 3: b + (idle)
      round 4: c + (idle)
      round 5: a + b [sampling]
      round 6: a + c
      round 7: a + (idle)
      round 8: b + (idle)
      round 9: b + a [sampling]
      round 10: c + a
      round 11: c + (idle)
      round 12: a + (idle)
      round 13: b + (idle)
      round 14: c + (idle)
      When each task was ready and done, with its final lag and most frequent partner
      task  ready  done   lag  partner  done if arbitrary
      a         1    12  -0.6  b                       15
      b         1    13  -0.2  a                       14
      c         1    14   0.8  a                       15

      Critical path: c

      Results
      (a task alone does 1 unit of work a round, and lag is work behind an equal share)
      pairing    rounds  throughput  worst lag  longest wait
      learned        14        0.64        0.8             3
      arbitrary      15        0.60        0.2             2

      Throughput: +7.1% against arbitrary pairing
      Sampling: 2 of 14 core-rounds, at a cost of 8.67% of the throughput
      Promise: every ready task runs within 20 rounds
      """,
  )
}

test "a sample costs no split that the promise would have held back" with scenarios {
  expect_pipeline_report(
    "--cores 1 --promise 3 --resample 3 --take-turns --trace",
    """
      task a count_kmers:3
      task b count_kmers:3
      task c hash_kmers:3
      task d hash_kmers:3
      """,
    """
      round 1: a + b
      round 2: c + d
      round 3: a + c
      round 4: b + (idle)
      round 5: d + (idle)
      round 6: a + c
      round 7: a + b [sampling]
      round 8: c + d
      round 9: a + (idle)
      round 10: c + b
      round 11: c + d
      round 12: b + a [sampling]
      round 13: c + (idle)
      round 14: d + b
      round 15: d + a
      round 16: d + c [sampling]
      round 17: b + a [sampling]
      round 18: b + (idle)
      round 19: d + (idle)
      When each task was ready and done, with its final lag and most frequent partner
      task  ready  done   lag  partner  done if arbitrary
      a         1    17  -0.1  b                       19
      b         1    18  -0.3  a                       20
      c         1    16  -0.4  d                       19
      d         1    19   0.7  c                       20

      Critical path: d

      Results
      (a task alone does 1 unit of work a round, and lag is work behind an equal share)
      pairing    rounds  throughput  worst lag  longest wait
      learned        19        0.63        0.7             2
      arbitrary      20        0.60        0.2             1

      Throughput: +5.3% against arbitrary pairing
      Sampling: 4 of 19 core-rounds, at a cost of 3.81% of the throughput
      Promise: every ready task runs within 3 rounds
      """,
  )
}

test "frequent samples among tasks that take turns are costly" with scenarios {
  with_tool(() => {
    write_file(
      "p.txt",
      """
        task a count_kmers:1000
        task b count_kmers:1000
        task c hash_kmers:1000
        task d hash_kmers:1000
        """,
    )

    output = run_command("--pipeline p.txt --cores 1 --promise 20 --take-turns --resample 5").stdout
    cost = (output.cut_text("at a cost of ").1 else "").cut('%').0
    expect cost.to_float() is some(percent) and 11.5 < percent < 12.5
  })
}

test "a sample that's the better pair has a negative cost" with scenarios {
  expect_pipeline_report(
    "--cores 1 --trace",
    """
      task a score_alleles:6
      task b merge_blocks:8
      task c sort_block:6
      """,
    """
      round 1: a + b
      round 2: b + a
      round 3: a + b
      round 4: c + b
      round 5: c + a [sampling]
      round 6: c + a
      round 7: c + a
      round 8: c + b
      round 9: a + b
      round 10: c + b
      round 11: c + a
      round 12: c + b
      round 13: c + b
      round 14: b + (idle)
      round 15: b + (idle)
      When each task was ready and done, with its final lag and most frequent partner
      task  ready  done   lag  partner  done if arbitrary
      a         1    11  -0.7  b                       12
      b         1    15   0.3  c                       15
      c         1    13   0.4  b                       13

      Critical path: b

      Results
      (a task alone does 1 unit of work a round, and lag is work behind an equal share)
      pairing    rounds  throughput  worst lag  longest wait
      learned        15        1.33        1.5             3
      arbitrary      15        1.33        0.6             1

      Throughput: +0.0% against arbitrary pairing
      Sampling: 1 of 15 core-rounds, at a cost of -1.13% of the throughput
      Promise: every ready task runs within 4 rounds
      """,
  )
}
