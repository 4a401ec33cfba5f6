import ./parser

fn three_threads() -> Program { parser.parse(`thread a {} thread b[2] {}`) }

fn threads_in(text: Str) -> List<Int> {
  var schedule = parse(three_threads(), text), threads = List<Int>()
  while schedule.next() is some(thread) { threads.push(thread) }
  threads
}

expect threads_in("b.1:2,a, a b.0") == [2, 2, 0, 0, 1]
expect threads_in("").is_empty()
expect threads_in(each("b", "b.2", "a:0", "a:", "a:-1", "a:x", ":1")) fails BadSchedule { .. }
expect Schedule.of([1, 1, 1, 0]).written(three_threads()) == "b.0:3,a"

type Thread = Int where 0 <= it < 3

test "a schedule that's printed reads back the same" (moves: List<Thread>) {
  threads = moves.map(thread => Int(thread))
  expect threads_in(Schedule.of(threads).written(three_threads())) == threads
}
