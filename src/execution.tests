import sim
import tasks as task_runner
import ./fixtures { made }

fn start(lines: Str) -> Execution {
  Execution(Frozen.of(pipeline.parse("phase p 1 2 3 4\nphase q 5 6 7 8\n{lines}")))
}

test "spare progress carries into the next phase" {
  var execution = start("task a p:1 q:1")
  execution.advance(1, [made(0, 999)])
  expect execution.demand(0).scalar == 1
  execution.advance(2, [made(0, 601)])
  expect execution.demand(0).scalar == 5
  execution.advance(3, [made(0, 399)])
  expect execution.ready(4) == [true] and not execution.is_finished()
  execution.advance(4, [made(0, 1)])
  expect execution.ready(5) == [false] and execution.is_finished()
}

test "a task waits for its round, and for all of its `after` tasks" {
  var execution = start("task a p:1\ntask b p:1\ntask c p:1 after a b\ntask d p:1 at 4 after a")
  first = u32(each(0, 1))
  execution.advance(1, [made(first, 1000)])
  expect execution.ready(2) == [first == 1, first == 0, false, false]
  execution.advance(2, [made(1 - first, 1000)])
  expect execution.ready(3) == [false, false, true, false]
  execution.advance(3, [])
  expect execution.ready(4) == [false, false, true, true]
}

test "a task that runs twice, too early or once it's done stops the run" {
  sim.allow_panics(1)
  other = u32(each(0..4))
  expect task_runner.isolated(() => {
    var execution = start("task a p:1\ntask b p:1\ntask c p:1 after b\ntask d p:1 at 3")
    execution.advance(1, [made(0, 1000)])
    execution.advance(2, [made(1, if other == 1 { 500 } else { 1000 }), made(other, 500)])
    execution.is_finished()
  }) fails task_runner.StopReport { .. }
}

// The critical path, if each task has a core to itself.
fn path_of(lines: Str) -> List<Task> {
  var execution = start(lines), round = 1
  while not execution.is_finished() {
    var readings = List<Reading>()
    for task, is_ready in execution.ready(round) {
      if is_ready { readings.push(made(u32(task), 1000)) }
    }

    execution.advance(round, readings)
    round += 1
  }

  execution.critical_path()
}

test path_of {
  "task a p:3\ntask b p:1\ntask c p:1 after b"                => [0]
  "task a p:1\ntask b p:2\ntask c p:1 after a b"              => [1, 2]
  "task a p:2\ntask b p:2\ntask c p:1 after b a"              => [0, 2]
  "task a p:1\ntask b p:2\ntask c p:1 after a"                => [1]
  "task a p:1\ntask b p:1 at 2 after a\ntask c p:1 after b"   => [0, 1, 2]
  "task a p:1\ntask b p:1 at 3 after a\ntask c p:1 after a b" => [1, 2]
}
