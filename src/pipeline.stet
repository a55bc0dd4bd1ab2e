// Reads a pipeline's file. The limits in package.stet keep this module from the scheduler.
import ./hardware { Percent, Task, max_count }
import ./workload { Demand }

// The most that a WORK or a ROUND can be.
pub const max_amount = 1_000_000

pub type Amount = Int where 1 <= it <= max_amount

// One PHASE:WORK. The work is the rounds that it takes alone.
pub data Step { demand: Demand, work: Amount }

// What a `task` line says.
pub data Job { name: Text, steps: List<Step>, at: Amount, after: List<Task> }

// A task's number is the position of its job.
pub type Pipeline { pub readonly jobs: List<Job> }
  claim @jobs.size > 0 and are_valid(@jobs)

// A task waits only for earlier ones, so never for itself, even through others.
pub spec fn are_valid(jobs: [Job]) -> Bool {
  jobs.size <= max_count and every task, job in jobs {
    job.steps.size > 0 and every earlier in job.after { earlier < task }
  }
}

pub type Refusal = bad_line(Int, Problem) | no_tasks

pub type Problem { message: LogLine }

pub Refusal is Shown {
  fn text(self) -> LogLine {
    match self {
      :bad_line(number, problem) => "line {number}: {problem.message}"
      :no_tasks => "there are no tasks"
    }
  }
}

pub fn parse(file: [u8]) -> Pipeline {
  var names = Names { phases: workload.built_in_phases(), tasks: Map() }, jobs = List<Job>()
  var number = 0
  for piece in (file.strip_prefix("\u{feff}") else file).split('\n') {
    // A carriage return ends a line too, but with a line feed after it, the two are one end.
    for line in (piece.strip_suffix("\r") else piece).split('\r') {
      number += 1
      words = line.cut('#').0.words().list()
      read_line(edit names, edit jobs, words) catch e { fail Refusal.bad_line(number, e) }
    }
  }

  if jobs.is_empty() { fail Refusal.no_tasks }
  Pipeline { jobs }
}

// What the lines so far have defined.
type Names { phases: Map<Text, Demand>, tasks: Map<Text, Task> }

spec fn Names.are_below(self, count: Int) -> Bool {
  every _, task in @tasks { task < count }
}

fn read_line(edit names: Names, edit jobs: List<Job>, words: [[u8]]) {
  proved require are_valid(jobs) and names.are_below(jobs.size)
  claim are_valid(jobs) and names.are_below(jobs.size)

  keyword = words.first() else return
  if keyword == "phase" {
    (name, demand) = parse_phase(words[1..], names)
    names.phases[name] = demand
  } else if keyword == "task" {
    if jobs.size == max_count {
      fail Problem { message: "there are more than 1,000,000 tasks" }
    }

    job = parse_task(words[1..], names)
    names.tasks[job.name] = u32(jobs.size)
    jobs.push(job)
  } else {
    fail expected("`phase` or `task`", keyword)
  }
}

fn parse_phase(words: [[u8]], names: Names) -> (Text, Demand) {
  [word, scalar, vector, memory, cache] = words else fail Problem {
    message: "a phase takes a name and its scalar, vector, memory and cache demands",
  }

  name = parse_name(word)
  if names.phases.has(name) { fail Problem { message: "phase {name} is already defined" } }
  demand = Demand {
    scalar: parse_demand(scalar),
    vector: parse_demand(vector),
    memory: parse_demand(memory),
    cache: parse_demand(cache),
  }

  (name, demand)
}

// A word's place decides what it is, so `at` and `after` can be names too.
fn parse_task(words: [[u8]], names: Names) -> Job {
  name = parse_name(words.first() else fail Problem { message: "a task needs a name" })
  if names.tasks.has(name) { fail Problem { message: "task {name} is already defined" } }

  var rest = words[1..], steps = List<Step>()
  while rest.first() is some(word) and word != "at" and word != "after" {
    steps.push(parse_step(word, names))
    rest = rest[1..]
  }

  if steps.is_empty() {
    fail Problem { message: "a task needs at least one PHASE:WORK" }
  }

  var at: Amount = 1
  if rest.first() is some(word) and word == "at" {
    round = rest.get(1) else fail Problem { message: "`at` needs a round" }
    at = parse_amount(round) else fail expected("a round from 1 to 1,000,000", round)
    rest = rest[2..]
  }

  Job { name, steps, at, after: parse_after(rest, names) }
}

fn parse_step(word: [u8], names: Names) -> Step {
  (phase, some(digits)) = word.cut(':') else fail expected("PHASE:WORK", word)
  name = parse_name(phase)
  demand = names.phases.get(name) else fail undefined("phase", name)
  work = parse_amount(digits) else fail expected("work from 1 to 1,000,000", digits)
  Step { demand, work }
}

fn parse_after(words: [[u8]], names: Names) -> List<Task> {
  claim if succeeds {
    every earlier in result {
      any _, task in names.tasks { task == earlier }
    }
  }

  keyword = words.first() else return []
  if keyword != "after" { fail expected("`after` or the end of the line", keyword) }
  if words.size == 1 { fail Problem { message: "`after` needs at least one task" } }

  words[1..].map(word => {
    name = parse_name(word)
    names.tasks.get(name) else fail undefined("task", name)
  })
}

fn parse_name(word: [u8]) -> Text {
  is_name = word.all(byte => byte is 'a'..='z' | 'A'..='Z' | '0'..='9' | '_' | '-' | '.')
  if word.is_empty() or not is_name {
    fail expected("a name of ASCII letters, digits, `_`, `-` and `.`", word)
  }

  word.utf8_lossy()
}

fn parse_demand(word: [u8]) -> Percent {
  if word.parse_digits(10) is some(number) and number <= 100 { return number }
  fail expected("a demand from 0 to 100", word)
}

fn parse_amount(word: [u8]) -> Amount? { Amount.of(try word.parse_digits(10)) }

fn expected(what: LogLine, found: [u8]) -> Problem {
  Problem { message: "expected {what}, but found {found.utf8_lossy()}" }
}

fn undefined(what: LogLine, name: Str) -> Problem {
  Problem { message: "{what} {name} isn't defined on an earlier line" }
}
