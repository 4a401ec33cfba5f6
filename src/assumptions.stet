// Which settings `assumptions` tries a program under, what it says of each, and what their grades
// show that the program relies on.
import ./findings { Request }
import ./monitor { Rule }
import ./search { Grade, Verdict }
import ./setting { Setting }

// `options` has an item for each rule that they were tried under.
pub data Grades { hoare: Grade, mesa: Grade, options: List<OptionGrades> = [] }

// Both together aren't tried if one alone broke the program.
pub data OptionGrades { any_waiter: Grade, spurious: Grade, both: Grade? = none }

fn try_options<E>(rule: Rule, grade: fn(Setting) -> Grade fails E) -> OptionGrades {
  any_waiter = grade(Setting { rule, any_waiter: true })
  spurious = grade(Setting { rule, spurious: true })
  if any_waiter == :broken or spurious == :broken { return OptionGrades { any_waiter, spurious } }
  both = grade(Setting { rule, any_waiter: true, spurious: true })
  OptionGrades { any_waiter, spurious, both }
}

// Options are only tried on top of a setting that isn't broken, as they can't mend one that is.
pub fn try_settings<E>(grade: fn(Setting) -> Grade fails E) -> Grades {
  var grades = Grades {
    hoare: grade(Setting { rule: :hoare }),
    mesa: grade(Setting { rule: :mesa }),
  }

  if grades.hoare == :broken and grades.mesa == :broken { return grades }
  grades.options.push(try_options(if grades.mesa == :broken { :hoare } else { :mesa }, grade))

  // An option that does no harm under mesa can still break a program under hoare.
  if grades.are_all_safe() { grades.options.push(try_options(:hoare, grade)) }
  grades
}

// A line with the setting and its grade, which has details only if it's broken.
pub fn finding(request: Request, setting: Setting, verdict: Verdict) -> Text {
  note = if verdict is :safe(_, false) { ", but no schedule finishes" } else { "" }
  line = "{setting.written()}: {verdict.grade().name}{note}\n"
  if verdict.grade() != :broken { return line }
  line + findings.details(request, setting, verdict)
}

pub fn Grades.list(self) -> List<Grade> {
  var all: List<Grade?> = [@hoare, @mesa]
  for tried in @options { all.append([tried.any_waiter, tried.spurious, tried.both]) }
  all.filter_map(grade => grade)
}

fn Grades.are_all_safe(self) -> Bool { @list().all(grade => grade == :safe) }

pub fn Grades.conclusions(self) -> List<Text> {
  lines: List<(Text, Bool)> = [
    ("It's broken under both rules.", @hoare == :broken and @mesa == :broken),
    (
      "It relies on a signal handing the monitor over at once.",
      @hoare != :broken and @mesa == :broken,
    ),
    ("It relies on the signaler keeping the monitor.", @hoare == :broken and @mesa != :broken),
    (
      "It relies on a signal waking the longest waiter.",
      @options.any(it => it.any_waiter == :broken),
    ),
    ("It relies on no waiter waking without a signal.", @options.any(it => it.spurious == :broken)),
    ("It breaks with both options together.", @options.any(it => it.both == :broken)),
    ("Some schedules weren't tried. {findings.advice}", @list().has(:undecided)),
    ("It relies on none of these assumptions.", @are_all_safe()),
  ]

  lines.filter(line => line.1).map(line => line.0)
}
