// Counts the rounds for which each two tasks shared a core.
import ./hardware { Count, Pair, Task }

// A key has the lower task first.
pub type Partners { shared_rounds: Map<(Task, Task), Int> }

pub fn Partners.new() -> Partners { Partners { shared_rounds: Map() } }

pub fn Partners.add(edit self, pairs: [Pair]) {
  for pair in pairs {
    if pair is Pair { first: some(a), second: some(b), .. } {
      @shared_rounds.increment((min(a, b), max(a, b)))
    }
  }
}

// Returns each task's most frequent partner. A tie goes to the one that's first in the file.
pub fn Partners.most_frequent(self, tasks: Count) -> List<Task?> {
  var best: List<Task?> = List.filled(tasks, none), most_rounds = List.filled(tasks, 0)
  for (a, b), rounds in @shared_rounds {
    for (task, partner) in [(a, b), (b, a)] {
      wins_tie = rounds == most_rounds[task] and best[task] is some(rival) and partner < rival
      if rounds > most_rounds[task] or wins_tie {
        best[task] = partner
        most_rounds[task] = rounds
      }
    }
  }

  best
}
