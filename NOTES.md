# Notes

## Open questions about the spec
- **What is an unfair slowdown?** Taken here as making less progress than the other tasks that were
  ready in the same rounds. Making it up can cost throughput, and fairness wins.
- **How many rounds are promised?** The spec gives no number, so `--promise` does. The default is
  twice the fewest rounds in which the threads can serve every task.
- **What do the counters count?** Progress is counted in thousandths of what the task would do in a
  round with a core to itself. Real hardware would need that speed to be measured first.

## Rules that must always hold
1. Pairing decisions use only the counters observed so far.
2. Every ready task runs within the promised number of rounds, even if it's a bad partner for everyone.
3. A swap made to improve throughput raises the estimated total.
4. No task runs on two threads at once, or while it isn't ready.
5. Progress that a task loses unfairly is never forgotten, and is made up to it.
6. The comparison is honest: both ways of pairing get the same tasks, phases and cores, and the
   learned throughput includes what sampling and fairness cost.
