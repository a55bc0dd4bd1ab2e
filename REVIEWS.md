# Reviews

## 2027-01-08, of 8c40e5b

### Bug: good partners are kept apart "for fairness" after everyone who was ahead has finished
Run `--pipeline p.txt --cores 1 --promise 2 --trace`, without `--take-turns`, on:

    task a     write_codes:50
    task b     write_codes:50
    task call  count_kmers:30 run_network:1000
    task index count_kmers:30 merge_blocks:1000

**The right answer:** from round 194, only `call` and `index` are left. They're equally far behind, and
each runs at 75% beside the other, so they should share the core and end near round 1525, as they do
with `--tolerance 1000`. NOTES.md lets fairness cost throughput in order to make up a slowdown. Here
nobody is left to catch up with, so parting them slows both and makes up nothing.

**What it did:** they never share again. All of the last 2,002 rounds are `call + (idle) [fairness]` or
`index + (idle) [fairness]`. The run takes 2195 rounds against arbitrary pairing's 1460 (-33.5%). Their
final lags, 10.7 and 10.2, add up to just what they do when they share. It never wears off: with
100000 in place of 1000, it's 200,195 rounds against 133,028, and the same two lags.

It needs neither a tight promise nor a single core:
- 100 tasks of `scale_signal:2`, then one of `run_network:1000` and one of `merge_blocks:1000`, with
  `--cores 1 --tolerance 1`, take 2200 rounds against arbitrary pairing's 1530.
- 8 tasks of `write_codes:60`, then 8 that alternate between `count_kmers:40 run_network:1000` and
  `count_kmers:40 merge_blocks:1000`, with `--cores 4 --promise 2`, take 2242 rounds against 1772. With
  `--tolerance 1000` they take 1578, with about the same lags.

I didn't see it with both `--promise` and `--tolerance` at their defaults.

### For the owner to decide
These follow the rules as they're written, but could hurt a user.
1. **Should the cost of sampling count the splits that it prevents?** NOTES.md says that it "can read
   low", and it can miss nearly all of the cost. Take two tasks of `count_kmers:1000` and two of
   `hash_kmers:1000`, with `--cores 1 --promise 20 --take-turns`. They take 4014 rounds. With
   `--resample 5` they take 4897, which is 18% less throughput, and the printed cost is 0.60%. With
   `--resample 1` they take 6426, and it's -0.61%, as if sampling had helped.
2. **Should a promise with no slack fix who can meet on several cores too?** NOTES.md settles that
   for one core. With 8 tasks of `write_codes:300`, then 8 of `count_kmers:300`, and
   `--cores 4 --promise 2`, the two groups never meet, and the gain is -10.3% (+22.6% with the default
   promise). With `--seed 2`, the worst lag is 63.0 against arbitrary pairing's 30.3.
3. **Should `--take-turns` trust a reading of another phase of the same kind?** Define
   `phase big 90 0 0 100` and `phase small 10 0 0 5`, and run two tasks of `big:5 small:200` on one
   core. They go on taking turns through `small`, where each would run at 94%. That's 406 rounds, or
   227 without the option.
4. **Should the default promise be longer with `--take-turns`?** README's example isn't a rare one. With
   32, 64 or 96 tasks of `count_kmers:100` on 4 cores, throughput is 3.21, where full turns would give 4.
5. **Should a lone carriage return end a comment?** It's white space, so in a file with only those for
   line ends, the first `#` silently drops all the later tasks.

The time that idle rounds and cores take is as README.md says, and the owner has settled it.

### What else was tried, with nothing found
- 4,000 random pipelines, with and without `--take-turns`. A separate script checked each trace for the
  promise, readiness, one thread for a task, needless sharing and empty cores, and recounted the learned
  side's ready, done, partner and wait figures.
- 3,000 random runs of the built-in mix, with options at their limits. None panicked or reported a
  broken promise, and with the default promise or a longer one, lag stayed within 2.6 tolerances.
- 300 runs without `--take-turns` against the build from before that option. All were identical.
- Odd files and options: empty, cut short, a byte-order mark, CRLF, control bytes, huge and signed
  numbers, repeated names, keywords as names, a link, a folder, the program's own output and a full disk.
- A million tasks with `--take-turns`, from a file (8 s) and in the built-in mix, and a million cores.
