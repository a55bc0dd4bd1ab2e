// The baseline: ready tasks take turns, and are paired at random.
//
// Only tasks whose turns are close can meet, so the order of the turns changes in each pass over
// the tasks, as far as the promise allows.
import random
import ./hardware { Choice, Count, Pair, Policy, Reading, Rounds, Task }

pub type Arbitrary {
  pub readonly cores: Count,
  spare_turns: Size,  // By how many places a turn can be put off without breaking the promise.
  rng: random.Rng,
  order: List<Task>,
  next: Size = 0,  // How far this pass has got through `order`.
}

pub fn Arbitrary.new(tasks: Count, cores: Count, promise: Rounds, seed: Int) -> Arbitrary {
  require promise * 2 * cores >= tasks

  var rng = random.stream(seed, -2)  // The machine has the streams from -1 up.
  var order = List.filled_by(tasks, at => u32(at))
  rng.shuffle(edit order)
  Arbitrary { cores, spare_turns: promise * 2 * cores - tasks, rng, order }
}

pub Arbitrary is Policy {
  fn choose(edit self, ready: [Bool]) -> Choice {
    claim result.pairs.size == @cores and @cores == old @cores

    var chosen = List<Task>()
    for offered in 0..@order.size {
      if chosen.size == 2 * @cores { break }
      if @next == @order.size {
        // The tasks that this round has already come to stay last, so that none is chosen twice.
        stir(edit @order[..@next - offered], @spare_turns, edit @rng)
        @next = 0
      }

      task = @order[@next]
      if ready[task] { chosen.push(task) }
      @next += 1
    }

    // Every core gets one task before any gets two, as it would from an ordinary scheduler.
    @rng.shuffle(edit chosen)
    pairs = List.filled_by(@cores, core => Pair {
      first: chosen.get(core),
      second: chosen.get(@cores + core),
    })

    Choice { pairs }
  }

  fn observe(edit self, _ready: [Bool], _readings: [Reading]) {}
}

// Reorders the tasks at random, but puts none off by more than `max_delay` places.
fn stir(edit order: [Task], max_delay: Size, edit rng: random.Rng) {
  // The sort is stable, so adding n to a task's key lets at most n - 1 others pass it.
  var keyed = List.filled_by(order.size, at => (at + rng.between(0, max_delay + 1), order[at]))
  keyed.sort_by_int(((key, _)) => key)
  for at, (_, task) in keyed { order[at] = task }
}
