// Gives these grades in turn, and returns the settings that were asked about.
fn settings_tried(grades: [Grade]) -> Text {
  var asked = List<Text>()
  _ = try_settings(setting => {
    asked.push(setting.written())
    grades[asked.size - 1]
  })

  asked.join(", ")
}

expect settings_tried([:broken, :broken]) == "hoare, mesa"

const five_safe = [Grade.safe; 5]
const first_five = "hoare, mesa, mesa --any-waiter, mesa --spurious, mesa --any-waiter --spurious"

test "the options are tried under mesa unless it's broken, and together unless one breaks it" {
  unbroken = each(Grade.safe, :undecided)
  five = [each(Grade.all), unbroken, unbroken, each(:safe, :undecided), each(Grade.all)]
  if five != five_safe { expect settings_tried(five) == first_five }
  expect settings_tried([unbroken, :broken, unbroken, unbroken, :safe])
    == "hoare, mesa, hoare --any-waiter, hoare --spurious, hoare --any-waiter --spurious"
  for (first, second) in [
    (Grade.broken, unbroken),
    (unbroken, Grade.broken),
    (Grade.broken, Grade.broken),
  ] {
    expect settings_tried([:safe, :safe, first, second])
      == "hoare, mesa, mesa --any-waiter, mesa --spurious"
  }
}

test "after five safe settings, the options are tried under hoare in the same way" {
  alone = [each(Grade.all), each(Grade.all)]
  together = if alone.has(:broken) { "" } else { ", hoare --any-waiter --spurious" }
  expect settings_tried(five_safe[..] + alone + [Grade.safe])
    == "{first_five}, hoare --any-waiter, hoare --spurious{together}"
}

fn conclusions_on(grades: [Grade]) -> List<Text> {
  var left = grades.reversed()
  found = try_settings(_ => left.pop() else panic("no more settings are tried"))
  expect found.list() == grades
  found.conclusions()
}

test "every conclusion that applies is given, in order" {
  expect conclusions_on([:broken, :broken]) == ["It's broken under both rules."]
  expect conclusions_on([:broken, :safe, :safe, :safe, :safe])
    == ["It relies on the signaler keeping the monitor."]
  expect conclusions_on([:safe, :safe, :broken, :safe])
    == ["It relies on a signal waking the longest waiter."]
  expect conclusions_on([:undecided, :broken, :broken, :broken]) == [
    "It relies on a signal handing the monitor over at once.",
    "It relies on a signal waking the longest waiter.",
    "It relies on no waiter waking without a signal.",
    "Some schedules weren't tried. Raise --memory to try more, or use `wakeup run` to follow one to its end.",
  ]
  expect conclusions_on([:safe, :safe, :safe, :undecided, :broken]) == [
    "It breaks with both options together.",
    "Some schedules weren't tried. Raise --memory to try more, or use `wakeup run` to follow one to its end.",
  ]
}

test "an option's grade counts the same under hoare as under mesa" {
  var options: List<Grade> = [each(Grade.all), each(Grade.all)]
  if not options.has(:broken) { options.push(each(Grade.all)) }
  if options.all(grade => grade == :safe) { return }
  expect conclusions_on(five_safe + options) == conclusions_on([Grade.safe, :safe] + options)
}

test "a program is cleared just if every setting was found safe, and something is always said" {
  var safe = Set<Setting>()
  grades = try_settings(setting => {
    grade = each(Grade.all)
    if grade == :safe { safe.add(setting) }
    grade
  })

  is_always_safe = Rule.all.all(rule => [false, true].all(any_waiter => {
    [false, true].all(spurious => safe.has(Setting { rule, any_waiter, spurious }))
  }))

  expect not grades.conclusions().is_empty()
  expect grades.conclusions().has("It relies on none of these assumptions.") == is_always_safe

  // The exit code comes from this list.
  expect grades.list().all(grade => grade == :safe) == is_always_safe
}
