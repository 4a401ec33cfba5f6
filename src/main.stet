// The command line. This is the only module that reads files or prints.
import cli
import io
import system
import ./assumptions
import ./comparison
import ./findings { Request }
import ./monitor { Rule }
import ./parser
import ./program { Program }
import ./runner { EndingKind, Outcome, Plan }
import ./schedule
import ./search { Grade, Verdict }
import ./setting { Setting }
import ./trace

// Runs threads that use semaphores and monitors, under Hoare's or Mesa's rule for a signal.
type Command =
  | run(file: cli.File, RunOptions)  // run one schedule, and print the queues at each step
  | compare(file: cli.File, CompareOptions)  // try every schedule under both rules
  | assumptions(file: cli.File, AssumptionsOptions)  // find which wake-up rules a program relies on

data RunOptions {
  signal: Rule = :mesa,  // whether a signal hands the monitor over, or only makes a waiter ready
  any_waiter: Bool,      // let a signal wake any waiter, which a schedule names as in boss@t.2
  spurious: Bool,        // let a waiter wake with no signal
  schedule: Text?,       // move these threads first, as in consumer.0:3,producer
  seed: Int?,            // then pick threads at random (with no --schedule, 1 by default)
  steps: Size?,          // stop after this many steps
  quiet: Bool,           // print only how the run ended
}

data CompareOptions {
  memory: Megabytes = 256,  // give up once the states under one rule fill about this much
  watch: Rule?,             // try only this rule, and print each step of the failure that's found
  any_waiter: Bool,         // let a signal wake any waiter
  spurious: Bool,           // let a waiter wake with no signal
}

data AssumptionsOptions {
  memory: Megabytes = 256,  // give up on a setting once its states fill about this much
}

fn CompareOptions.setting(self, rule: Rule) -> Setting {
  Setting { rule, any_waiter: @any_waiter, spurious: @spurious }
}

type Megabytes = u32 where it >= 1

Command is cli.Cli
CompareOptions is cli.Cli { memory as "--memory MB", watch as "--watch RULE" }
AssumptionsOptions is cli.Cli { memory as "--memory MB" }

RunOptions is cli.Cli {
  signal as "--signal RULE", schedule as "--schedule THREADS", quiet as "-q --quiet"
}

table Exit    | code: u8 {
  all_well    | 0
  found_bug   | 1
  bad_input   | 2
  undecided   | 3
  output_lost | 4
}

data BadInput { message: Text }

fn load(file: cli.File) -> Program {
  source = io.read_text(file.path()) catch e { fail BadInput { message: e.unquoted() } }

  // Some editors begin a file with a byte-order mark.
  parser.parse(source.trim_prefix("\u{feff}")) catch e {
    fail BadInput { message: "{file.text()}:{e.line}:{e.column}: {e.message}" }
  }
}

table exit_for(ending: EndingKind) -> Exit {
  :finished => :all_well
  :broken   => :found_bug
  :refused  => :bad_input
  :stopped  => :undecided
}

fn RunOptions.setting(self) -> Setting {
  Setting { rule: @signal, any_waiter: @any_waiter, spurious: @spurious }
}

fn plan_for(program: Program, options: RunOptions) -> Plan {
  text = options.schedule else return Plan { seed: options.seed else 1, max_steps: options.steps }
  chosen = schedule.parse(program, options.setting(), text) catch e {
    fail BadInput { message: "--schedule: {e.message}" }
  }

  Plan { chosen, seed: options.seed, max_steps: options.steps }
}

// Prints all of a run but its ending.
fn watch(
  program: Program,
  setting: Setting,
  plan: Plan,
  print: fn([u8]) fails io.Error,
) -> Outcome {
  seeded = if plan.seed is some(seed) { " The seed is {seed}." } else { "" }
  print("{setting.heading()}{seeded}\n\n")
  print(trace.start(program, setting.rule))
  outcome =
    runner.run(program, setting, plan, (step, state) => print(trace.step(program, step, state)))
  print("\n")
  outcome
}

fn run(
  program: Program,
  setting: Setting,
  plan: Plan,
  quiet: Bool,
  print: fn([u8]) fails io.Error,
) -> Exit {
  outcome = if quiet {
    runner.run_unwatched(program, setting, plan)
  } else {
    watch(program, setting, plan, print)
  }

  print(trace.ending(program, outcome))
  exit_for(outcome.ending.kind())
}

fn request_for(file: cli.File, megabytes: Megabytes) -> Request {
  Request { program: load(file), file: file.setting().exact_bytes(), megabytes }
}

// Searches under one setting, and shows the verdict before any other search begins.
fn try_setting(request: Request, setting: Setting, show: fn(Verdict) fails io.Error) -> Grade {
  verdict = search.search(request.program, setting, request.max_bytes())
  show(verdict)
  verdict.grade()
}

fn exit_for_grades(grades: [Grade]) -> Exit {
  if grades.has(:broken) { return :found_bug }
  if grades.has(:undecided) { :undecided } else { :all_well }
}

fn compare(request: Request, options: CompareOptions, print: fn([u8]) fails io.Error) -> Exit {
  grades = [Rule.hoare, :mesa].map(rule => {
    setting = options.setting(rule)
    try_setting(
      request,
      setting,
      verdict => print(comparison.finding(request, setting, verdict) + "\n"),
    )
  })

  print("{comparison.conclusion(grades[0], grades[1])}\n")
  exit_for_grades(grades)
}

// `compare --watch` prints each step of the failure that it finds, or else just the finding.
fn watch_failure(request: Request, setting: Setting, print: fn([u8]) fails io.Error) -> Exit {
  program = request.program
  grade = try_setting(request, setting, verdict => print(match verdict {
    :broken(plan) => trace.ending(program, watch(program, setting, plan, print))
    :stuck(plan, threads) =>
      trace.stuck_ending(program, watch(program, setting, plan, print), threads)
    :safe(_, _) | :undecided(_) => comparison.finding(request, setting, verdict)
  }))

  exit_for_grades([grade])
}

fn find_assumptions(request: Request, print: fn([u8]) fails io.Error) -> Exit {
  grades = assumptions.try_settings(setting => {
    try_setting(request, setting, verdict => print(assumptions.finding(request, setting, verdict)))
  })

  print("\n{grades.conclusions().join("\n")}\n")
  exit_for_grades(grades.list())
}

fn complain(exit: Exit, message: Str) -> u8 {
  io.report(exit.code, "wakeup: {system.unquoted_line(message)}")
}

fn main() -> u8 {
  command = cli.read<Command>("wakeup") catch e { return cli.report(e) }
  var exit = Exit.all_well
  io.with_stdout(print => {
    exit = match command {
      :run(file, options) => {
        program = load(file)
        run(program, options.setting(), plan_for(program, options), options.quiet, print)
      }
      :compare(file, options) if options.watch is some(rule) =>
        watch_failure(request_for(file, options.memory), options.setting(rule), print)
      :compare(file, options) => compare(request_for(file, options.memory), options, print)
      :assumptions(file, options) => find_assumptions(request_for(file, options.memory), print)
    }
  }) catch e {
    return match e {
      BadInput(bad) => complain(:bad_input, bad.message)
      io.Error(reason) => complain(:output_lost, "the output is incomplete: {reason.text()}")
    }
  }

  exit.code
}
