// Keeps the promise that every ready task runs within so many rounds.
//
// It isn't enough to run each task when its time is up, since more of them than there are threads
// could run out of time together. So the tasks stand in a queue, and enough of its front runs in
// each round that the rest could still be served in time.
import ./hardware { Count, Rounds, Task }

// No scheduler could keep a shorter promise.
pub fn shortest_promise(tasks: Count, cores: Count) -> Rounds {
  claim (result - 1) * 2 * cores < tasks <= result * 2 * cores

  tasks.ceil_div(2 * cores)
}

pub type Turns {
  pub readonly cores: Count,
  pub readonly promise: Rounds,
  // For each task, the rounds in a row for which it has been ready and hasn't run.
  pub readonly waited: List<Size>,
  pub readonly queue: List<Task>,
}
  claim every rounds in @waited { rounds < @promise }
  claim @queue.size == @waited.size <= min(@promise * 2 * @cores, hardware.max_count)
  claim every task: Task { @queue.count_of(task) == Int(task < @waited.size) }
  claim every at, task in @queue { at < (@promise - @waited[task]) * 2 * @cores }

pub fn Turns.new(tasks: Count, cores: Count, promise: Rounds) -> Turns {
  require promise >= shortest_promise(tasks, cores)
  claim result.cores == cores and result.promise == promise and result.waited.size == tasks

  Turns {
    cores,
    promise,
    waited: List.filled(tasks, 0),
    queue: List.filled_by(tasks, at => u32(at)),
  }
}

// Returns how many tasks at the front of the queue mustn't be kept waiting in this round.
pub fn Turns.due_count(self) -> Size {
  claim result <= min(2 * @cores, @queue.size)
  claim every at, task in @queue { at - result < @later_turns(task) }

  var due = 0
  for at, task in @queue { due = max(due, at + 1 - @later_turns(task)) }
  due
}

// How many tasks can run after this round, and before this task's time is up.
fn Turns.later_turns(self, task: Task) -> Int { (@promise - @waited[task] - 1) * 2 * @cores }

// Ends a round, in which `is_waiting` marks the tasks that were ready and didn't run.
pub fn Turns.advance(edit self, is_waiting: [Bool]) {
  proved require is_waiting.size == @waited.size
  proved require every task in @queue[..@due_count()] { not is_waiting[task] }
  claim @cores == old @cores and @promise == old @promise and @waited.size == old @waited.size
  claim every task, rounds in @waited {
    rounds == if is_waiting[task] { (old @waited)[task] + 1 } else { 0 }
  }

  spec due = @due_count()
  var front = List<Task>(), back = List<Task>()
  for at, task in @queue {
    invariant front.size + back.size == at and front.size <= max(at - due, 0)
    invariant every each: Task {
      front.count_of(each) + back.count_of(each) == @queue[..at].count_of(each)
    }

    invariant every place, each in front {
      each < @waited.size and is_waiting[each] and place < @later_turns(each)
    }

    invariant every each in back { each < @waited.size and not is_waiting[each] }

    if is_waiting[task] { front.push(task) } else { back.push(task) }
  }

  @queue = front + back
  for task, edit rounds in @waited {
    rounds = if is_waiting[task] { rounds + 1 } else { 0 }
  }
}
