import ./parser

const verdicts: List<Verdict> = [:safe(1, true), :broken(Plan {}), :undecided(1)]

test "the conclusion says no more than was found under each rule" {
  expect verdicts.flat_map(hoare => verdicts.map(mesa => "{conclusion(hoare, mesa)}")) == [
    "The program is safe under both rules.",
    "The program relies on a signal handing the monitor over at once.",
    "No failure was found, but some schedules weren't tried. Raise --memory to try more.",
    "The program relies on the signaler keeping the monitor.",
    "The program is broken under both rules.",
    "The program is broken under hoare, and may be under mesa.",
    "No failure was found, but some schedules weren't tried. Raise --memory to try more.",
    "The program is broken under mesa, and may be under hoare.",
    "No failure was found, but some schedules weren't tried. Raise --memory to try more.",
  ]
}

fn last_line_on(source: Str) -> Text {
  program = parser.parse(source)
  text = finding("p", program, :hoare, search.search(program, :hoare, 1000))
  "{text.lines().last() else ""}"
}

test last_line_on {
  `thread t { var x }`                 => "  No schedule fails or deadlocks, in all 2 states."
  `thread t { loop {} }`               => "  No schedule finishes, either: it runs forever."
  `thread t { assert 0 }`              => "  To watch it: wakeup run p --signal hoare --schedule t"
  `thread t { repeat 50 {} assert 0 }` => "  To watch it: wakeup run p --signal hoare --seed 1"
  `thread t { repeat 50 {} }`          => "  Undecided: nothing failed in the first 8 states, or with 1 seed."
}
