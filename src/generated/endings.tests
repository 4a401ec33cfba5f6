// Checks that a generator's programs are worth searching.
import ../agreement { compare_searches }
import ../model_programs { Team }
import ../setting { Setting }

pub const mesa = Setting { rule: :mesa }

// A generator could drift until all that it writes fails at once, and the search met no loop. So
// each way of ending has to come up `at_least` times, and not in a trivial program.
pub fn expect_every_ending(programs: [List<Team>], at_least: Int, can_break: Bool = true) {
  findings = programs.map(teams => compare_searches(teams, mesa, 1000))
  if can_break {
    expect findings.count(it => it is :breaks(steps) and steps > 5) >= at_least
  }

  expect findings.count(it => it is :stuck(steps) and steps > 5) >= at_least
  expect findings.count(it => it is :safe(states, true) and states > 50) >= at_least
  expect findings.count(it => it is :safe(states, false) and states > 50) >= at_least
}
