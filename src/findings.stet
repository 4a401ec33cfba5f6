// Puts what one search found into words, for both `compare` and `assumptions`.
import shlex
import ./program { Program }
import ./runner { Plan }
import ./search { Verdict }
import ./setting { Setting }
import ./trace

// Linux refuses an argument of 128 KB. This leaves room for a user to add options.
const max_command_bytes = 100_000

// Both commands end with this when a search has no verdict.
pub const advice = "Raise --memory to try more, or use `wakeup run` to follow one to its end."

// The program that the command line asked to search, its file's name, and the memory to use.
pub data Request { program: Program, file: List<u8>, megabytes: Int }

pub fn Request.max_bytes(self) -> Int { @megabytes * 1_000_000 }

// A file's name as one word for a shell, which is safe to print on one line.
fn shell_word(file: [u8]) -> Text {
  // A name that begins with a dash would be read as an option.
  folder = if file.starts_with("-") { "./" } else { "" }
  if file.utf8() is some(name) and not name.chars.any(c => c.is_unsafe_to_print()) {
    return "{folder}{shlex.quote(name)}"
  }

  escaped = file.map(byte => {
    if byte.is_letter() { "{Char(byte)}" } else { "\\{Int(byte).to_radix(8, 3)}" }
  })

  "{folder}$'{escaped.join("")}'"
}

fn replay_command(request: Request, setting: Setting, plan: Plan) -> Text {
  choice = if plan.seed is some(seed) {
    "--seed {seed}"
  } else {
    "--schedule {shlex.quote(plan.chosen.written(request.program))}"
  }

  file = shell_word(request.file)
  command = "wakeup run {file} --signal {setting.written()} {choice}"
  if command.size <= max_command_bytes { return command }

  // With as much memory, the search finds the same failure again.
  "wakeup compare {file} --memory {request.megabytes} --watch {setting.written()}"
}

fn counted(states: Int) -> Text { states.with_noun("state", "states") }

// The indented lines that say what was found.
pub fn details(request: Request, setting: Setting, verdict: Verdict) -> Text {
  program = request.program
  text: Text = match verdict {
    :safe(states, can_finish) => {
      note = if can_finish { "" } else { "\nNo schedule finishes, either: it runs forever." }
      "No schedule fails or deadlocks, in all {counted(states)}.{note}"
    }
    :broken(plan) => {
      outcome = runner.run_unwatched(program, setting, plan)
      if outcome.ending.kind() != :broken { panic("a failure can be replayed") }
      command = replay_command(request, setting, plan)
      "{trace.ending(program, outcome)}To watch it: {command}"
    }
    :stuck(plan, threads) => {
      outcome = runner.run_unwatched(program, setting, plan)
      command = replay_command(request, setting, plan)
      "{trace.stuck_ending(program, outcome, threads)}To watch it: {command}"
    }
    :undecided(states) => {
      seeds = search.seed_count(states).with_noun("seed", "seeds")
      runs = "the first {search.steps_per_seed.with_commas()} steps of {seeds}"
      "Undecided: nothing failed in the first {counted(states)}, or in {runs}."
    }
  }

  text.lines().map(line => "  {line}\n").join("")
}
