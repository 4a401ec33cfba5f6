import ./assumptions
import ./parser
import ./program { Program }
import ./runner { Plan }

const under_hoare = Setting { rule: :hoare }
const under_mesa = Setting { rule: :mesa }

test "the conclusion says no more than was found under each rule" {
  bad: Verdict = each(:broken(Plan {}), :stuck(Plan {}, [0]))
  grades = [:safe(1, true), bad, :undecided(1)].map(verdict => verdict.grade())
  expect grades.flat_map(hoare => grades.map(mesa => conclusion(hoare, mesa))) == [
    "The program is safe under both rules.",
    "The program relies on a signal handing the monitor over at once.",
    "No failure was found, but some schedules weren't tried. Raise --memory to try more, or use `wakeup run` to follow one to its end.",
    "The program relies on the signaler keeping the monitor.",
    "The program is broken under both rules.",
    "The program is broken under hoare, and may be under mesa.",
    "No failure was found, but some schedules weren't tried. Raise --memory to try more, or use `wakeup run` to follow one to its end.",
    "The program is broken under mesa, and may be under hoare.",
    "No failure was found, but some schedules weren't tried. Raise --memory to try more, or use `wakeup run` to follow one to its end.",
  ]
}

test "either command suggests a run whenever it ends with no verdict" {
  grades = assumptions.try_settings(_ => each(Grade.safe, :undecided))
  suggestion = "use `wakeup run`"
  expect grades.conclusions().any(line => line.contains(suggestion))
    == grades.list().has(:undecided)
  expect conclusion(grades.hoare, grades.mesa).contains(suggestion)
    == [grades.hoare, grades.mesa].has(:undecided)
}

fn finding_on(program: Program, setting: Setting, max_bytes: Int) -> Text {
  request = Request { program, file: copy "p".bytes, megabytes: 1 }
  finding(request, setting, search.search(program, setting, max_bytes))
}

fn last_line_on(source: Str) -> Text {
  text = finding_on(parser.parse(source), under_hoare, 1000)
  "{text.lines().last() else ""}"
}

test last_line_on {
  `thread t { var x }`                 => "  No schedule fails or deadlocks, in all 2 states."
  `thread t { loop {} }`               => "  No schedule finishes, either: it runs forever."
  `thread t { assert 0 }`              => "  To watch it: wakeup run p --signal hoare --schedule t"
  `thread t { repeat 50 {} assert 0 }` => "  To watch it: wakeup run p --signal hoare --seed 1"
  `thread t { repeat 50 {} }`          => "  Undecided: nothing failed in the first 8 states, or in the first 5,000 steps of 1 seed."
}

type Turns = Int where 0 <= it <= 8000
type Room = Int where 0 <= it <= 1_000_000

// Every schedule of this fails, in one of the three ways, but not until the turns are over.
fn late_failure(turns: Turns) -> Program {
  ending = each(`assert 0 }`, `down s }`, `} finally assert 0`)
  parser.parse("semaphore s = 0 thread t \{ repeat {turns} \{} {ending}")
}

// The number that a text gives for a noun, as in "5,000 steps".
fn number_of(noun: Str, text: Str) -> Size? {
  words = text.words().list()
  at = try words.find_where(word => word.starts_with(noun))
  Size.of(try words[at - 1].replace(",", "").to_int())
}

test "no run fails that an undecided finding says was tried" (turns: Turns, max_bytes: Room) {
  program = late_failure(turns)
  text = finding_on(program, under_mesa, max_bytes)
  if not text.contains("Undecided") { return }
  seeds = number_of("seed", text) else panic("it says how many seeds were tried")
  for seed in 1..=seeds {
    plan = Plan { seed, max_steps: number_of("step", text) }
    expect runner.run_unwatched(program, under_mesa, plan).ending is :out_of_steps
  }
}
