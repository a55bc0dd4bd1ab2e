# Notes

## Open questions about the spec
None. The owner's answers are under "Settled by the owner", and README.md gives the accepted limits.

## Rules that must always hold
1. Pairing decisions use only how many tasks there are, which are ready, and the counters observed so
   far. The scheduler knows nothing else from a pipeline's file.
2. Every ready task runs within the promised number of rounds, even if it's a bad partner for everyone.
3. A swap made to improve throughput raises the estimated total.
4. No task runs on two threads at once, or while it isn't ready. On both sides, a pipeline's task
   never runs before its round, before its `after` tasks have finished, or once its work is done.
5. Progress that a task loses unfairly is never forgotten, and is made up as far as rule 2 allows,
   until the task finishes. It then keeps its final lag. What every ready task is owed can't be made
   up among them, and counts again when a task is ready that's owed less.
6. The comparison is honest: both ways of pairing get the same tasks, phases and cores, and the
   learned throughput includes what sampling and fairness cost.
7. Every accepted pipeline finishes, with all its work done and the promise kept.
8. No core is shared, even for a sample, in a round with a core for every ready task.
9. A core is split only where the learned table says that one task alone does more than the two
   together.
10. Without `--take-turns`, no core is split.
11. No core is marked for fairness unless one of its tasks is more than the tolerance behind both its
    equal share and another ready task.
12. Every task in a pipeline's file runs, or the file is refused.
13. The cost of sampling includes the splits that samples prevent.
14. However many tasks came before, a task is favored only for its own lag, as the report counts it,
    give or take 0.1 for rounding.

## Other rules
### Settled by the owner
- An unfair slowdown is making less progress than the other tasks that were ready in the same rounds.
  Making it up can cost throughput, and fairness wins.
- `--promise` says how many rounds are promised. The default is twice the fewest rounds in which the
  threads can serve every task.
- The promise wins over making up a slowdown. A tight promise that can be kept is neither refused nor
  warned of. One with no slack, such as 16 tasks on 4 cores within 2 rounds, forces equal turns. Only
  gentler partners, and the turns of tasks that aren't ready, are then left to give, and the lag of a
  task that's slow beside everyone keeps growing. It can with little slack too, as for 28 tasks on 1
  core within 15 rounds, or 63 on 16 within 2.
- "As far as rule 2 allows" asks for no planning ahead: in each round, the promise takes the fewest
  threads that it can, and debts get the rest. On one core, a promise with no slack also fixes the
  pairs until a task stops being ready, however their phases change. Lag can then pass arbitrary
  pairing's, as it often does for 14 tasks within 7 rounds. With long phases, neither side gets to
  choose its pairs there, and the printed gain is luck.
- No gentle partner is fetched from the waiting tasks. The free threads go by debt, and partners come
  from the half of the running tasks that's owed less. On one core that leaves no choice, so two
  kmers can be paired "for fairness".
- The promise wins over a split. That core stays shared for the round, and the task that's owed less
  doesn't run alone in its place.
- Progress is counted in thousandths of what the task would do in a round with a core to itself.
- A very large pipeline has no time to meet. What README.md says of its speed is enough.

### In every run
- "Within N rounds" counts the round in which the task runs, so the longest wait is N - 1.
- No turn is saved for a task that isn't ready. Its wait starts again when it's ready.
- A promise that no scheduler could keep with every task ready is refused with exit code 2, as is any
  other bad option.
- The options' upper limits are there to keep a run's totals within 64 bits.
- A shared core's progress varies by up to 4% in each round, and the two sides don't get the same
  luck. So even the same pairs can show a small gain or loss. A tiny loss is shown as -0.0%.
- Arbitrary pairing gives ready tasks equal turns, spreads them over the cores and pairs them at random.
  It keeps the same promise. If that has no slack, the order of its turns is drawn only once, so on
  few cores the gain depends more on the seed.
- A sample costs the true progress that its round would have made without it, less what the round makes
  with it. Both include the splits that the rules and the promise allow, on every core, and leave out
  noise. The scheduler never sees the cost, and it's negative if the round was better for the sample.

### In the built-in mix
- Tasks never finish. After each four phases, a task waits for input. It isn't ready then, and earns
  nothing, but keeps what it's owed.
- Tasks are dealt in turn from seven programs. The seventh, kmers, is a bad partner for everyone.

### With `--pipeline`
- No word is reserved, so a task can be called `at` or `after`. A task and a phase can share a name,
  and capitals make a name different.
- A task can be named twice in one `after`, which changes nothing. A number can have leading zeros.
- White space is spaces, tabs and form feeds. A comment can start in the middle of a word, and can hold
  any bytes but a line's end. A byte-order mark at the start of the file is skipped.
- Only line feeds and carriage returns end lines. A form feed or one of Unicode's line separators
  doesn't end a comment.
- There's no limit on a line's length, on a task's phases or on a run's rounds.
- Rounds with nothing ready count toward `--resample`.

### With `--take-turns`
- A split is held back for the promise only if the tasks that would then be waiting couldn't all run in
  time, on every thread of the rounds to come. Since no task is known to be about to finish, none is
  counted on to.
- If the promise has room for only some of a round's splits, the tasks that have waited longest are
  the ones that keep their threads.
- Debts are compared within a core. So a task can wait while one that's owed less runs alone on another.
