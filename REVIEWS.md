# Reviews

## 2027-01-08, of 8c40e5b

### Bug: good partners are kept apart "for fairness" after everyone who was ahead has finished
Run `--pipeline p.txt --cores 1 --promise 2 --trace`, without `--take-turns`, on:

    task a     write_codes:50
    task b     write_codes:50
    task call  count_kmers:30 run_network:1000
    task index count_kmers:30 merge_blocks:1000

**The right answer:** from round 194, only `call` and `index` are left. They're equally far behind, and
each runs at 75% beside the other, so they should share the core and end near round 1525, as they do
with `--tolerance 1000`. NOTES.md lets fairness cost throughput in order to make up a slowdown. Here
nobody is left to catch up with, so parting them slows both and makes up nothing.

**What it did:** they never share again. All of the last 2,002 rounds are `call + (idle) [fairness]` or
`index + (idle) [fairness]`. The run takes 2195 rounds against arbitrary pairing's 1460 (-33.5%). Their
final lags, 10.7 and 10.2, add up to just what they do when they share. It never wears off: with
100000 in place of 1000, it's 200,195 rounds against 133,028, and the same two lags.

It needs neither a tight promise nor a single core:
- 100 tasks of `scale_signal:2`, then one of `run_network:1000` and one of `merge_blocks:1000`, with
  `--cores 1 --tolerance 1`, take 2200 rounds against arbitrary pairing's 1530.
- 8 tasks of `write_codes:60`, then 8 that alternate between `count_kmers:40 run_network:1000` and
  `count_kmers:40 merge_blocks:1000`, with `--cores 4 --promise 2`, take 2242 rounds against 1772. With
  `--tolerance 1000` they take 1578, with about the same lags.

I didn't see it with both `--promise` and `--tolerance` at their defaults.

### For the owner to decide
These follow the rules as they're written, but could hurt a user.
1. **Should the cost of sampling count the splits that it prevents?** NOTES.md says that it "can read
   low", and it can miss nearly all of the cost. Take two tasks of `count_kmers:1000` and two of
   `hash_kmers:1000`, with `--cores 1 --promise 20 --take-turns`. They take 4014 rounds. With
   `--resample 5` they take 4897, which is 18% less throughput, and the printed cost is 0.60%. With
   `--resample 1` they take 6426, and it's -0.61%, as if sampling had helped.
2. **Should a promise with no slack fix who can meet on several cores too?** NOTES.md settles that
   for one core. With 8 tasks of `write_codes:300`, then 8 of `count_kmers:300`, and
   `--cores 4 --promise 2`, the two groups never meet, and the gain is -10.3% (+22.6% with the default
   promise). With `--seed 2`, the worst lag is 63.0 against arbitrary pairing's 30.3.
3. **Should `--take-turns` trust a reading of another phase of the same kind?** Define
   `phase big 90 0 0 100` and `phase small 10 0 0 5`, and run two tasks of `big:5 small:200` on one
   core. They go on taking turns through `small`, where each would run at 94%. That's 406 rounds, or
   227 without the option.
4. **Should the default promise be longer with `--take-turns`?** README's example isn't a rare one. With
   32, 64 or 96 tasks of `count_kmers:100` on 4 cores, throughput is 3.21, where full turns would give 4.
5. **Should a lone carriage return end a comment?** It's white space, so in a file with only those for
   line ends, the first `#` silently drops all the later tasks.

The time that idle rounds and cores take is as README.md says, and the owner has settled it.

### What else was tried, with nothing found
- 4,000 random pipelines, with and without `--take-turns`. A separate script checked each trace for the
  promise, readiness, one thread for a task, needless sharing and empty cores, and recounted the learned
  side's ready, done, partner and wait figures.
- 3,000 random runs of the built-in mix, with options at their limits. None panicked or reported a
  broken promise, and with the default promise or a longer one, lag stayed within 2.6 tolerances.
- 300 runs without `--take-turns` against the build from before that option. All were identical.
- Odd files and options: empty, cut short, a byte-order mark, CRLF, control bytes, huge and signed
  numbers, repeated names, keywords as names, a link, a folder, the program's own output and a full disk.
- A million tasks with `--take-turns`, from a file (8 s) and in the built-in mix, and a million cores.

## 2027-01-08, a second review, of 9a8678e

### The bug above also happens with every scheduling option at its default
Run `--pipeline p.txt --cores 2 --trace` on:

    task call1 find_matches:300 run_network:3000
    task call2 find_matches:300 run_network:3000
    task index find_matches:300 merge_blocks:3000
    task score score_alleles:300

**The right answer:** about 4240 rounds. `score` is the only task that gets ahead, and it ends in round
428. The other three are then equally far behind, and end their first phase in round 485. Their second
phases, in a file of their own, take 3752 rounds, in which no task ever waits.

**What it did:** 4696 rounds, against arbitrary pairing's 4394. In 1,061 rounds after `score` has ended,
two tasks each have a core "for fairness" while the third waits. That makes up nothing: their lags add up
to 29.9 both in round 485 and at the end. It doesn't wear off, and the loss depends on the seed: seeds 2
to 6 take 4234 to 4576 rounds.

### Bug: after a very wide step, a task that was never behind is favored "for fairness"
Run `--pipeline p.txt --cores 50000 --trace` on the output of:

    seq -f 'task a%g run_network:1' 100000
    echo 'task solo run_network:100 at 10'
    seq -f 'task b%g run_network:100 at 11' 99999

**The right answer:** `solo` ends near round 217 with a lag near 0, as it does without the `a` tasks.
Those are all done by round 3, before it's ready, and it runs alone at full speed in round 10. So it's
owed nothing. README.md gives a whole core only to a task that's behind by twice the tolerance, and says
that only a task's share of a round's progress, and what it made, change its debt.

**What it did:** rounds 11 to 109 all have `solo + (idle) [fairness]`, and in each, a `b` task waits for
the thread that's left empty. `solo` ends in round 109 with a lag of -51.4, while the `b` tasks, which
have the same work, end in rounds 217 to 219. The total rounds don't change, and it takes thousands of
cores. With 20,000 `a` tasks of `sort_block:1` and 19,999 `b` tasks on 10,000 cores, `solo` gets 9.9 ahead.

### For the owner to decide
6. **Should identical samples be allowed to drift apart?** Take 16 tasks, each with
   `find_seeds:10 extend_seeds:10` fifty times over, and no option but `--pipeline`. The learned side keeps
   them in step, so the two phases, which are good partners, hardly meet. It takes 4131 rounds against
   arbitrary pairing's 3467, and loses 16% to 18% on each of five seeds. No core is marked for fairness,
   and `--tolerance 1000 --promise 1000` doesn't help. If half of the tasks start with the other phase,
   it takes 2622 rounds, with a worst lag of 0.8. README's list of when arbitrary pairing wins doesn't
   have this case.
7. **May a wide pipeline's memory grow with its rounds?** 20,000 tasks, dealt from the twelve phases, on
   10,000 cores, take 62 MB with a WORK of 100, 418 MB with 1000 and 1.4 GB with 4000. Five times the
   tasks and cores take 2.1 GB with 1000. The built-in mix stays at 13 MB for 20,000 tasks. README.md
   gives only 700 MB for a million tasks over 7 rounds, and NOTES.md settles time but not memory.

### What else was tried, with nothing found
- A search of 16,000 pipelines with chains and late arrivals, under the default promise and tolerance, for
  the worst lag and the worst losses. Both sides kept the promise. The worst lag found was 10.6, and the
  most that `--take-turns` was found to cost was 3.4%.
- 1,500 pipelines with tight promises. Arbitrary pairing kept each, and its results didn't change with
  `--take-turns`, `--tolerance` or `--resample`.
- A file from a pipe, a slow writer or a FIFO, odd file names, UTF-16, two files with byte-order marks
  joined together, repeated options, and the least and greatest seeds.
- Two million phases in a task, a million `phase` lines, an `after` of 200,000 tasks and a name of a
  million letters. None took 3 s.
