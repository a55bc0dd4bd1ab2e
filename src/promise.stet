// Keeps the promise that every ready task runs within so many rounds.
//
// It isn't enough to run each task when its time is up, since more of them than there are threads
// could run out of time together. So the tasks stand in a queue, and in each round, just enough of
// the ready ones at its front have to run that the rest could still be served in time.
import ./hardware { Count, Rounds, Task, is_ready }

// No scheduler could keep a shorter promise.
pub fn shortest_promise(tasks: Count, cores: Count) -> Rounds {
  claim (result - 1) * 2 * cores < tasks <= result * 2 * cores

  tasks.ceil_div(2 * cores)
}

pub type PromiseKeeper {
  pub readonly cores: Count,
  pub readonly promise: Rounds,
  // For each task, the rounds in a row for which it has been ready and hasn't run.
  pub readonly waited: List<Size>,
  pub readonly queue: List<Task>,
}
  claim every rounds in @waited { rounds < @promise }
  claim @queue.size == @waited.size <= min(@promise * 2 * @cores, hardware.max_count)
  claim every task: Task { @queue.count_of(task) == Int(task < @waited.size) }
  claim every at, task in @queue { at < (@promise - @waited[task]) * 2 * @cores }

pub fn PromiseKeeper.new(tasks: Count, cores: Count, promise: Rounds) -> PromiseKeeper {
  require promise >= shortest_promise(tasks, cores)
  claim result.cores == cores and result.promise == promise and result.waited.size == tasks

  PromiseKeeper {
    cores,
    promise,
    waited: List.filled(tasks, 0),
    queue: List.filled_by(tasks, at => u32(at)),
  }
}

// Returns the ready tasks, in the queue's order. The others need no turn yet, and saving one for
// them would take it from a task that's owed.
pub fn PromiseKeeper.line(self, ready: [Bool]) -> List<Task> {
  require ready.size == @waited.size
  claim every task: Task { result.count_of(task) == Int(is_ready(ready, task)) }
  claim @can_serve(result)

  var line = List<Task>()
  line.reserve(@queue.size)
  for at, task in @queue {
    invariant every each: Task {
      line.count_of(each) == if is_ready(ready, each) { @queue[..at].count_of(each) } else { 0 }
    }

    if ready[task] { line.push(task) }
  }

  line
}

// Running these tasks in order, on all the threads, would keep the promise to each.
pub spec fn PromiseKeeper.can_serve(self, line: [Task]) -> Bool {
  every at, task in line {
    task < @waited.size and at < (@promise - @waited[task]) * 2 * @cores
  }
}

// Returns how many tasks at the front of the line mustn't be kept waiting in this round.
pub fn PromiseKeeper.due_count(self, line: [Task]) -> Size {
  proved require @can_serve(line)
  claim result <= min(2 * @cores, line.size)
  claim every at, task in line { at - result < @later_turns(task) }

  var due = 0
  for at, task in line { due = max(due, at + 1 - @later_turns(task)) }
  due
}

// How many tasks can run after this round, and before this task's time is up.
fn PromiseKeeper.later_turns(self, task: Task) -> Int {
  (@promise - @waited[task] - 1) * 2 * @cores
}

// Says whether the rounds after this one could serve the marked tasks in order, and each in time.
pub spec fn PromiseKeeper.can_wait(self, line: [Task], is_waiting: [Bool]) -> Bool {
  every at, task in line {
    task < @waited.size
      and (not is_marked(is_waiting, task)
        or marked_count(is_waiting, line[..at]) < @later_turns(task))
  }
}

pub spec fn is_marked(marks: [Bool], task: Task) -> Bool { task < marks.size and marks[task] }

spec fn marked_count(marks: [Bool], tasks: [Task]) -> Int {
  tasks.count(task => is_marked(marks, task))
}

pub proof fn all_but_the_due_can_wait(keeper: PromiseKeeper, line: [Task], is_waiting: [Bool]) {
  require keeper.can_serve(line)
  require every task in line[..keeper.due_count(line)] { not is_marked(is_waiting, task) }
  claim keeper.can_wait(line, is_waiting)
}

pub proof fn fewer_can_wait(keeper: PromiseKeeper, line: [Task], more: [Bool], fewer: [Bool]) {
  require keeper.can_wait(line, more)
  require every task in line { is_marked(more, task) or not is_marked(fewer, task) }
  claim keeper.can_wait(line, fewer)
}

// Marks the tasks that are waiting, and as many of those that are asked to as the promise allows.
// Even a task that's due can wait, if one that's further back is running in its place.
pub fn PromiseKeeper.with_more_waiting(
  self,
  line: [Task],
  is_waiting: [Bool],
  is_asked: [Bool],
) -> List<Bool> {
  proved require is_waiting.size == @waited.size and @can_wait(line, is_waiting)
  proved require every task: Task { line.count_of(task) <= 1 }
  claim result.size == @waited.size and @can_wait(line, result)
  claim every task in line { result[task] or not is_waiting[task] }

  var will_wait = List.filled(@waited.size, false)
  var waiting_ahead = line.count(task => is_waiting[task])

  // How many more can wait, without making one that's behind them late.
  var room = line.size

  // Starting from the back leaves the threads to the tasks that have waited longest.
  for at, task in reverse line {
    invariant waiting_ahead == marked_count(is_waiting, line[..at]) and waiting_ahead <= room
    invariant every each in line[..at] { not will_wait[each] }
    invariant every place in at..line.size {
      not will_wait[line[place]]
        or room + marked_count(will_wait, line[at..place]) < @later_turns(line[place])
    }

    spec before = will_wait
    if is_waiting[task] { waiting_ahead -= 1 }
    places = min(room, @later_turns(task))
    if is_waiting[task] or (is_asked[task] and waiting_ahead < places) {
      will_wait[task] = true
      room = places - 1
    }

    prove not line[at + 1..].has(task)
    prove every place in at + 1..line.size {
      marked_count(will_wait, line[at..place])
        == Int(will_wait[task]) + marked_count(before, line[at + 1..place])
    }
  }

  will_wait
}

// Ends a round, in which `is_waiting` marks the tasks of the line that didn't run.
pub fn PromiseKeeper.advance(edit self, line: [Task], is_waiting: [Bool]) {
  proved require is_waiting.size == @waited.size and @can_serve(line)
  proved require every task in @queue { not is_waiting[task] or line.count_of(task) == 1 }
  proved require @can_wait(line, is_waiting)
  claim @cores == old @cores and @promise == old @promise and @waited.size == old @waited.size
  claim every task, rounds in @waited {
    rounds == if is_waiting[task] { (old @waited)[task] + 1 } else { 0 }
  }

  var queue = List<Task>()
  queue.reserve(@queue.size)
  for at, task in line {
    invariant queue.size == marked_count(is_waiting, line[..at])
    invariant every each: Task {
      queue.count_of(each)
        == if is_waiting.get(each) == true { line[..at].count_of(each) } else { 0 }
    }

    invariant every place, each in queue {
      each < @waited.size and is_waiting[each] and place < @later_turns(each)
    }

    if is_waiting[task] { queue.push(task) }
  }

  queue.extend(@queue.filter(task => not is_waiting[task]))
  prove is_permutation(queue, @queue)
  @queue = queue
  for task, edit rounds in @waited {
    rounds = if is_waiting[task] { rounds + 1 } else { 0 }
  }
}
