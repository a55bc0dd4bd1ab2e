stet 55 sha384:26ddffcae810c9e652173bd82c143449b901fbec22662ef3d37be99e9c436ea6b13803723d2f2c6d0cbd96cded67af8a

// All that this program may access. If its code needs more, stet check says what to add.
limits src/main.stet
  may run nothing
  may read $--pipeline
  // The scheduler can't read the seed from the command line, or anything else from outside.
  only src/main may use ports
  // The scheduler can't look at the hidden contention, or try pairs on a machine of its own.
  only src/trial may use src/machine.Machine.new
  only src/trial may use src/machine.Machine.for_pipeline
  only src/trial may use src/machine.Machine.true_progress
  only src/comparison may use src/trial.Trial.new
  only src/comparison may use src/trial.Trial.for_pipeline
  only src/main may use src/comparison.Comparison.new
  only src/main may use src/comparison.Comparison.for_pipeline
  only src/machine may use src/workload.speed_beside
  // Nor can it look up which program a task is, even by its name, or anything in a pipeline's file.
  only src/machine, src/pipeline, src/report may use src/workload.stet
  only src/main may use src/pipeline.stet
  only src/machine, src/trial, src/report may use src/execution.stet
  only src/main may use src/report.stet
  // A swap that may lower the estimated total is only for fairness or for a sample.
  only src/fairness, src/sampling may use src/plan.Plan.swap_onto_reserved
  only src/fairness, src/sampling may use src/plan.Plan.reserve
  only src/fairness may use src/plan.Plan.new
