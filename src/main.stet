import cli
import io
import ./comparison { Comparison }
import ./hardware { Count, Rounds }
import ./partners { Partners }
import ./pipeline { Pipeline }
import ./report
import ./scheduler { Settings }
import ./promise { shortest_promise }

// Learns which of a sequencing pipeline's tasks run well together on simulated two-thread cores,
// and compares the result with arbitrary pairing.
data Options {
  pipeline: cli.File?,  // run this file's tasks to their end, in place of the built-in mix
  tasks: Count?,        // how many tasks the built-in mix has, 14 by default
  cores: Count = 4,     // how many cores, each with two threads
  rounds: Rounds?,      // how many rounds to run the built-in mix for, 2000 by default
  promise: Rounds?,     // run each ready task within N rounds, by default twice the fewest possible
  // sample a pairing that has been unseen for N rounds
  resample: Rounds = scheduler.default_resample,
  tolerance: Rounds = scheduler.default_tolerance,  // favor a task that is N rounds of work behind
  take_turns: Bool,  // run one of a core's two tasks alone if the two together have done less
  phase: Rounds?,  // the mean rounds of work in a phase of the built-in mix, 40 by default
  seed: Int = 1,  // the same seed gives the same run
  trace: Bool,  // print the pairs of every round
}
  where pipeline is none or tasks is none, "--tasks can't be used with --pipeline",
    pipeline is none or rounds is none, "--rounds can't be used with --pipeline",
    pipeline is none or phase is none, "--phase can't be used with --pipeline"

Options is cli.Cli

fn settings_for(options: Options, tasks: Count) -> Settings {
  // A promise is refused only if it has fewer turns than there are tasks, and is otherwise kept.
  claim fails == (options.promise is some(asked) and asked * 2 * options.cores < tasks)
  claim if succeeds {
    result.tasks == tasks
      and result.cores == options.cores
      and result.take_turns == options.take_turns
      and result.promise == (options.promise else (2 * tasks.ceil_div(2 * options.cores)))
  }

  shortest = shortest_promise(tasks, options.cores)
  promise = options.promise else (2 * shortest)
  if promise < shortest {
    fail cli.invalid(
      "neighbors",
      "--promise has to be at least {shortest} for so many tasks on so few cores",
    )
  }

  Settings {
    tasks,
    cores: options.cores,
    promise,
    resample: options.resample,
    tolerance: options.tolerance,
    take_turns: options.take_turns,
  }
}

fn run_mix(options: Options) {
  settings = settings_for(options, options.tasks else 14)
  rounds = options.rounds else 2000
  var comparison = Comparison(settings, options.phase else 40, options.seed)
  io.with_stdout(
    print => for number in 1..=rounds {
      round = comparison.play()
      if options.trace { print(report.mix_trace_line(number, round.pairs)) }
      if number == rounds {
        print(report.summary(comparison, report.mix_details(comparison, round)))
      }
    }
  )
}

fn run_pipeline(options: Options, accepted: Frozen<Pipeline>) {
  settings = settings_for(options, accepted.jobs.size)
  var comparison = Comparison.for_pipeline(settings, accepted, options.seed), partners = Partners()
  io.with_stdout(print => {
    comparison.play_to_end((number, round) => {
      partners.add(round.pairs)
      if options.trace {
        print(report.pipeline_trace_line(accepted, number, round.pairs))
      }
    })

    print(report.summary(comparison, report.pipeline_details(comparison, partners)))
  })
}

fn main() -> u8 {
  options = cli.read<Options>("neighbors") catch e { return cli.report(e) }
  if options.pipeline is some(file) {
    contents = io.read(file.path()) catch e { return io.report(2, "neighbors: {e}") }
    accepted = pipeline.parse(contents) catch e { return io.report(2, "neighbors: {file}: {e}") }
    run_pipeline(options, Frozen.of(accepted)) catch cli.Error(e) { return cli.report(e) }
  } else {
    run_mix(options) catch cli.Error(e) { return cli.report(e) }
  }

  0
}
