import cli
import io
import ./comparison { Comparison }
import ./hardware { Count, Rounds }
import ./report
import ./scheduler { Settings }
import ./turns

// Learns which of a sequencing pipeline's tasks run well together on simulated two-thread cores,
// and compares the result with arbitrary pairing.
data Options {
  tasks: Count = 14,  // how many tasks the pipeline has
  cores: Count = 4,  // how many cores, each with two threads
  rounds: Rounds = 2000,  // how many rounds to run
  promise: Rounds?,  // run each ready task within N rounds, by default twice the fewest possible
  // sample a pairing that has been unseen for N rounds
  resample: Rounds = scheduler.default_resample,
  tolerance: Rounds = scheduler.default_tolerance,  // favor a task that is N rounds of work behind
  phase: Rounds = 40,  // how many rounds of work a phase has, on average
  seed: Int = 1,  // the same seed gives the same run
  trace: Bool,  // print the pairs of every round
}

Options is cli.Cli

fn settings_for(options: Options) -> Settings {
  // A promise is refused only if it has fewer turns than there are tasks, and is otherwise kept.
  claim fails == (options.promise is some(asked) and asked * 2 * options.cores < options.tasks)
  claim if succeeds {
    result.tasks == options.tasks
      and result.cores == options.cores
      and result.promise == (options.promise else (2 * options.tasks.ceil_div(2 * options.cores)))
  }

  shortest = turns.shortest_promise(options.tasks, options.cores)
  promise = options.promise else (2 * shortest)
  if promise < shortest {
    fail cli.invalid(
      "neighbors",
      "--promise has to be at least {shortest} for so many tasks on so few cores",
    )
  }

  Settings {
    tasks: options.tasks,
    cores: options.cores,
    promise,
    resample: options.resample,
    tolerance: options.tolerance,
  }
}

fn main() -> u8 {
  options = cli.read<Options>("neighbors") catch e { return cli.report(e) }
  settings = settings_for(options) catch e { return cli.report(e) }

  var comparison = Comparison(settings, options.phase, options.seed)
  io.with_stdout(
    print => for number in 1..=options.rounds {
      round = comparison.play()
      if options.trace { print(report.trace_line(number, round.pairs)) }
      if number == options.rounds { print(report.summary(comparison, round)) }
    }
  )

  0
}
