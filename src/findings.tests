import ./helpers { schedule_of }
import ./parser

test "a schedule that's too long to print is found again with the same memory" {
  request = Request { program: parser.parse(`thread t[2] {}`), file: copy "p".bytes, megabytes: 1 }
  plan = Plan { chosen: schedule_of(List.filled_by(50_000, at => at % 2)) }
  expect replay_command(request, Setting { rule: :hoare }, plan)
    == "wakeup compare p --memory 1 --watch hoare"
}

expect shell_word("-it's") == "./" + shlex.quote("-it's")
expect shell_word("-a\n'b") == `./$'\055a\012\047b'`
