// README.md's examples and its table of phases are true.
import server/scenarios { run_command, write_file }
import ../main { with_tool }
import ../workload

const readme: Str = embed "../../README.md"

test "the default run prints what the README shows" with scenarios {
  with_tool(() => {
    lines = run_command("").stdout.lines().map(line => "    {line}".trim_end() + "\n")
    expect readme.contains("The first run prints:\n\n{lines.join("")}\nA sample costs")
  })
}

test "the README's pipeline prints what it shows" with scenarios {
  (file, some(rest)) = (try readme.cut_text("cat > tmp/p.txt <<'END'\n").1).cut_text(
    "END\ntmp/neighbors "
  ) else {
    panic("the README writes a pipeline, and then runs it")
  }

  with_tool(() => {
    write_file("tmp/p.txt", file)
    output = run_command(rest.cut('\n').0).stdout
    lines = output.lines().map(line => "    {line}".trim_end() + "\n")
    expect rest.contains("That prints:\n\n{lines.join("")}\n###")
  })
}

test "the README lists the twelve phases" {
  expect workload.built_in_phases().size == 12
  for name, demand in workload.built_in_phases() {
    expect readme.contains(
      "| {name} | {demand.scalar} | {demand.vector} | {demand.memory} | {demand.cache} |\n"
    )
  }
}
