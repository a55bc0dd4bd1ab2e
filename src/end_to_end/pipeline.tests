// How a pipeline's file is read, when its tasks run, and its critical path.
import server/scenarios
import ../main { expect_pipeline_report }

test "a lone carriage return ends a line, and its comment" with scenarios {
  expect_pipeline_report(
    "--cores 2",
    "task a run_network:3 # first\rtask b merge_blocks:3\r\rtask c write_codes:2 after a b\r",
    """
      When each task was ready and done, with its final lag and most frequent partner
      task  ready  done  lag  partner  done if arbitrary
      a         1     3  0.0  (none)                   3
      b         1     3  0.0  (none)                   3
      c         4     5  0.0  (none)                   5

      Critical path: a > c

      Results
      (a task alone does 1 unit of work a round, and lag is work behind an equal share)
      pairing    rounds  throughput  worst lag  longest wait
      learned         5        1.60        0.0             0
      arbitrary       5        1.60        0.0             0

      Throughput: +0.0% against arbitrary pairing
      Sampling: 0 of 10 core-rounds, at a cost of 0.00% of the throughput
      Promise: every ready task runs within 2 rounds
      """,
  )
}

test "a pipeline's tasks wait for their rounds and for each other" with scenarios {
  expect_pipeline_report(
    "--cores 1 --trace",
    """
      # The second batch comes late.
      task call scale_signal:1 run_network:1 at 2

      task align find_seeds:2 at 6 after call  # not before round 6
      \ttask  pack\twrite_codes:2 at 3 after align
      """,
    """
      round 1: (idle) + (idle)
      round 2: call + (idle)
      round 3: call + (idle)
      round 4: (idle) + (idle)
      round 5: (idle) + (idle)
      round 6: align + (idle)
      round 7: align + (idle)
      round 8: pack + (idle)
      round 9: pack + (idle)
      When each task was ready and done, with its final lag and most frequent partner
      task   ready  done  lag  partner  done if arbitrary
      call       2     3  0.0  (none)                   3
      align      6     7  0.0  (none)                   7
      pack       8     9  0.0  (none)                   9

      Critical path: align > pack

      Results
      (a task alone does 1 unit of work a round, and lag is work behind an equal share)
      pairing    rounds  throughput  worst lag  longest wait
      learned         9        0.67        0.0             0
      arbitrary       9        0.67        0.0             0

      Throughput: +0.0% against arbitrary pairing
      Sampling: 0 of 9 core-rounds, at a cost of 0.00% of the throughput
      Promise: every ready task runs within 4 rounds
      """,
  )
}

test "a task's last round counts in full, and it keeps its final lag" with scenarios {
  expect_pipeline_report(
    "--cores 1 --promise 2",
    """
      phase fill_cache 10 0 20 100
      task index fill_cache:1
      task align find_seeds:3
      task pack write_codes:2 after index align
      """,
    """
      When each task was ready and done, with its final lag and most frequent partner
      task   ready  done   lag  partner  done if arbitrary
      index      1     2   0.1  align                    2
      align      1     4  -0.1  index                    4
      pack       5     6   0.0  (none)                   6

      Critical path: align > pack

      Results
      (a task alone does 1 unit of work a round, and lag is work behind an equal share)
      pairing    rounds  throughput  worst lag  longest wait
      learned         6        1.00        0.1             0
      arbitrary       6        1.00        0.1             0

      Throughput: +0.0% against arbitrary pairing
      Sampling: 0 of 6 core-rounds, at a cost of 0.00% of the throughput
      Promise: every ready task runs within 2 rounds
      """,
  )
}

test "progress carries over between the phases of tasks that share a core" with scenarios {
  expect_pipeline_report(
    "--cores 1 --promise 1 --seed 7",
    """
      task graph build_graph:1 build_graph:1 build_graph:1
      task sort sort_block:3
      """,
    """
      When each task was ready and done, with its final lag and most frequent partner
      task   ready  done  lag  partner  done if arbitrary
      graph      1     5  0.0  sort                     5
      sort       1     5  0.0  graph                    5

      Critical path: graph

      Results
      (a task alone does 1 unit of work a round, and lag is work behind an equal share)
      pairing    rounds  throughput  worst lag  longest wait
      learned         5        1.20        0.0             0
      arbitrary       5        1.20        0.0             0

      Throughput: +0.0% against arbitrary pairing
      Sampling: 0 of 5 core-rounds, at a cost of 0.00% of the throughput
      Promise: every ready task runs within 1 round
      """,
  )
}

test "the critical path takes the first of two tasks that tie" with scenarios {
  expect_pipeline_report(
    "--cores 2",
    """
      phase unzip 80 5 30 20
      task split unzip:3
      task align.chr1 find_seeds:400 extend_seeds:600 after split
      task align.chr2 find_seeds:1000 after split
      task merge merge_blocks:20 after align.chr2 align.chr1
      task variants build_graph:30 score_alleles:10 at 1024 after split merge
      task qc count_kmers:40 after merge
      """,
    """
      When each task was ready and done, with its final lag and most frequent partner
      task        ready  done  lag  partner  done if arbitrary
      split           1     3  0.0  (none)                   3
      align.chr1      4  1003  0.0  (none)                1003
      align.chr2      4  1003  0.0  (none)                1003
      merge        1004  1023  0.0  (none)                1023
      variants     1024  1063  0.0  (none)                1063
      qc           1024  1063  0.0  (none)                1063

      Critical path: split > align.chr1 > merge > variants

      Results
      (a task alone does 1 unit of work a round, and lag is work behind an equal share)
      pairing    rounds  throughput  worst lag  longest wait
      learned      1063        1.98        0.0             0
      arbitrary    1063        1.98        0.0             0

      Throughput: +0.0% against arbitrary pairing
      Sampling: 0 of 2126 core-rounds, at a cost of 0.00% of the throughput
      Promise: every ready task runs within 4 rounds
      """,
  )
}

test "a file can have a byte-order mark, leading zeros, form feeds and keywords as names"
    with scenarios {
  expect_pipeline_report(
    "--cores 1 --trace",
    "\u{feff}phase at 080 5 30 20\ntask at at:002#no space\ntask At\u{c}at:3\n"
      + "task after at:1 at 02 after at at At\n",
    """
      round 1: at + At
      round 2: at + At
      round 3: at + At
      round 4: at + At
      round 5: At + (idle)
      round 6: after + (idle)
      When each task was ready and done, with its final lag and most frequent partner
      task   ready  done  lag  partner  done if arbitrary
      at         1     4  0.0  At                       4
      At         1     5  0.0  at                       5
      after      6     6  0.0  (none)                   6

      Critical path: At > after

      Results
      (a task alone does 1 unit of work a round, and lag is work behind an equal share)
      pairing    rounds  throughput  worst lag  longest wait
      learned         6        1.00        0.0             0
      arbitrary       6        1.00        0.0             0

      Throughput: +0.0% against arbitrary pairing
      Sampling: 0 of 6 core-rounds, at a cost of 0.00% of the throughput
      Promise: every ready task runs within 4 rounds
      """,
  )
}
