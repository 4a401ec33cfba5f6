// Which settings to try a program under, and what their grades show that it relies on.
import ./search { Grade }
import ./setting { Setting }

// A grade is none if its setting wasn't tried.
pub data Grades {
  hoare: Grade,
  mesa: Grade,
  any_waiter: Grade? = none,
  spurious: Grade? = none,
  both_options: Grade? = none,
}

// Options are only tried on top of a setting that isn't broken, as they can't mend one that is.
pub fn try_settings<E>(grade: fn(Setting) -> Grade fails E) -> Grades {
  var grades = Grades {
    hoare: grade(Setting { rule: :hoare }),
    mesa: grade(Setting { rule: :mesa }),
  }

  if grades.hoare == :broken and grades.mesa == :broken { return grades }
  plain = Setting { rule: if grades.mesa == :broken { :hoare } else { :mesa } }
  grades.any_waiter = grade(Setting { ..plain, any_waiter: true })
  grades.spurious = grade(Setting { ..plain, spurious: true })
  if grades.any_waiter == :broken or grades.spurious == :broken { return grades }
  grades.both_options = grade(Setting { ..plain, any_waiter: true, spurious: true })
  grades
}

pub fn Grades.list(self) -> List<Grade> {
  all: [Grade?; 5] = [@hoare, @mesa, @any_waiter, @spurious, @both_options]
  all.filter_map(grade => grade)
}

pub fn Grades.conclusions(self) -> List<Str> {
  lines: List<(Str, Bool)> = [
    ("It's broken under both rules.", @hoare == :broken and @mesa == :broken),
    (
      "It relies on a signal handing the monitor over at once.",
      @hoare != :broken and @mesa == :broken,
    ),
    ("It relies on the signaler keeping the monitor.", @hoare == :broken and @mesa != :broken),
    ("It relies on a signal waking the longest waiter.", @any_waiter == :broken),
    ("It relies on no waiter waking without a signal.", @spurious == :broken),
    ("It breaks with both options together.", @both_options == :broken),
    ("Some schedules weren't tried. Raise --memory to try more.", @list().has(:undecided)),
    ("It relies on none of these assumptions.", @list().all(grade => grade == :safe)),
  ]

  lines.filter(line => line.1).map(line => line.0)
}
