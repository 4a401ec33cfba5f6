import ./expression { Reference, Slots }

const condition = Reference { slots: Slots { name: "c", first: 0 } }

fn code_of(lines: [(Action, List<Size>)]) -> List<Statement> {
  lines.map(((action, inside)) => Statement {
    action,
    source: Source { line: 1, text: "" },
    inside,
  })
}

fn accepts(lines: [(Action, List<Size>)]) -> Bool { is_well_nested(code_of(lines)) }

test "a loop may wait inside a monitor" {
  expect accepts([
    (:enter(0), []),
    (:branch(:number(1), 4), [0]),
    (:wait(0, condition), [0]),
    (:jump(1), [0]),
    (:leave(0), [0]),
  ])
}

test "only enter and leave cross the edge of a monitor's block" {
  expect not accepts([(:leave(0), [0])])
  expect not accepts([(:enter(0), [])])
  expect not accepts([(:branch(:number(1), 2), []), (:enter(0), []), (:leave(0), [0])])
  expect not accepts([(:enter(0), []), (:jump(3), [0]), (:leave(0), [0])])
  expect not accepts([(:enter(0), []), (:exit_loop(none, 3), [0]), (:leave(0), [0])])
  expect not accepts([(:enter(0), []), (:leave(1), [0])])
}

test "a thread can't enter a monitor twice, or signal from outside it" {
  expect not accepts([(:enter(0), []), (:enter(0), [0]), (:leave(0), [0, 0]), (:leave(0), [0])])
  expect not accepts([(:signal(0, condition), [])])
}

expect not accepts([(:jump(1), []), (:jump(0), [])])
expect not accepts([(:exit_loop(none, 0), [])])
