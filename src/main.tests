// Runs the whole command, for the tests in end_to_end/, which has a file for each subject.
import server/scenarios { CommandResult, run_command, write_file }

pub fn with_tool(scene: fn()) { scenarios.run(main, autostart: false, scene) }

// Expects a run of the built-in mix to print exactly this report.
pub fn expect_mix_report(options: Str, report: Str) {
  with_tool(() => {
    expect run_command(options) == CommandResult { stdout: "{report}\n" }
  })
}

// Expects this pipeline to print exactly this report.
pub fn expect_pipeline_report(options: Str, file: Str, report: Str) {
  with_tool(() => {
    write_file("p.txt", file)
    expect run_command("--pipeline p.txt {options}") == CommandResult { stdout: "{report}\n" }
  })
}
