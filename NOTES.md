# Notes

## Rules that must always hold
1. Pairing decisions use only how many tasks there are, which are ready, and the counters observed so
   far. The scheduler knows nothing else from a pipeline's file.
2. Every ready task runs within the promised number of rounds, even if it's a bad partner for everyone.
3. A swap made to improve throughput raises the estimated total.
4. No task runs on two threads at once, or while it isn't ready. On both sides, a pipeline's task
   never runs before its round, before its `after` tasks have finished, or once its work is done.
5. Progress that a task loses unfairly is never forgotten, and is made up as far as rule 2 allows,
   until the task finishes. It then keeps its final lag.
6. A core is marked for fairness only if one of its tasks is more than the tolerance behind both its
   equal share and another ready task. That goes by the task's own lag, as the report counts it, give
   or take 0.1 for rounding, however many tasks came before.
7. The comparison is honest. Both sides get the same tasks, phases and cores, the learned throughput
   includes what sampling and fairness cost, and the cost of sampling includes the splits it prevents.
8. A pipeline's file is either refused, or every task in it runs until all its work is done.
9. No core is shared, even for a sample, in a round with a core for every ready task.
10. A core is split only with `--take-turns`, and only where the learned table says that one task alone
    does more than the two together.

## Other rules
### In every run
- Progress is counted in thousandths of what the task would do in a round with a core to itself.
- A shared core's progress varies by up to 4% in each round, and the two sides don't get the same
  luck. So even the same pairs can show a small gain or loss. A tiny loss is shown as -0.0%.
- No turn is saved for a task that isn't ready. Its wait starts again when it's ready.
- Making up a slowdown takes no planning ahead. In each round, the promise takes the fewest threads
  that it can, and debts get the rest.
- A gentle partner comes from the half of the running tasks that's owed less. On one core that leaves
  no choice, so two kmers can be paired "for fairness".
- Arbitrary pairing spreads the ready tasks over the cores before it shares any.
- A bad option is refused with exit code 2. The upper limits keep a run's totals within 64 bits.

### In the built-in mix
- After each four phases, a task waits for input. It isn't ready then, and earns nothing, but keeps
  what it's owed.
- Tasks are dealt in turn from seven programs. The seventh, kmers, is a bad partner for everyone.

### With `--pipeline`
- No word is reserved, so a task can be called `at` or `after`. A task and a phase can share a name,
  and capitals make a name different.
- A task can be named twice in one `after`, which changes nothing. A number can have leading zeros.
- White space is spaces, tabs and form feeds. A byte-order mark at the start of the file is skipped.
- A comment can start in the middle of a word. It can hold any bytes but a line feed or a carriage
  return, even a form feed or one of Unicode's line separators.
- There's no limit on a line's length, on a task's phases or on a run's rounds.
- Rounds with nothing ready count toward `--resample`.

### With `--take-turns`
- Whether the waiting tasks could all run in time is judged by every thread of the rounds to come.
  Since no task is known to be about to finish, none is counted on to.
- If there's room for only some of a round's splits, the tasks that have waited longest are the ones
  that keep their threads.
- Debts are compared within a core. So a task can wait while one that's owed less runs alone on another.
