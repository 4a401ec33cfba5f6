// The wake-up rules that a program is run under.
import ./monitor { Rule }

pub data Setting {
  rule: Rule,
  any_waiter: Bool = false,  // A signal may wake any waiter, and not just the longest.
  spurious: Bool = false,    // A waiter may wake with no signal.
}

// Whether this has the same rule as `wider`, and no option that it lacks.
pub spec fn Setting.is_within(self, wider: Setting) -> Bool {
  @rule == wider.rule
    and (wider.any_waiter or not @any_waiter)
    and (wider.spurious or not @spurious)
}

// The sentences that begin a run, or a finding.
pub fn Setting.heading(self) -> Text {
  var text = "Under {@rule.name}, {@rule.meaning}."
  if @any_waiter { text.add(" It may wake any waiter.") }
  if @spurious { text.add(" A waiter may wake without one.") }
  text
}

// As a command line gives it, such as `mesa --spurious`.
pub fn Setting.written(self) -> Text {
  var text = "{@rule.name}"
  if @any_waiter { text.add(" --any-waiter") }
  if @spurious { text.add(" --spurious") }
  text
}
