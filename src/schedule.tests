import ./helpers { schedule_of }
import ./parser

fn three_threads() -> Program { parser.parse(`thread a {} thread b[2] {}`) }

fn moves_in(text: Str, any_waiter: Bool = true) -> List<Move> {
  var schedule = parse(three_threads(), Setting { rule: :mesa, any_waiter }, text)
  var moves = List<Move>()
  while schedule.next() is some(move) { moves.push(move) }
  moves
}

fn threads_in(text: Str) -> List<Int> { moves_in(text, any_waiter: false).map(move => move.thread) }

expect threads_in("b.1:2,a, a b.0") == [2, 2, 0, 0, 1]
expect threads_in("").is_empty()
expect threads_in(each("b", "b.2", "a:0", "a:", "a:-1", "a:x", ":1")) fails BadSchedule { .. }
expect schedule_of([1, 1, 1, 0]).written(three_threads()) == "b.0:3,a"

expect moves_in("a,a@b.1") == [Move { thread: 0 }, Move { thread: 0, wakes: 2 }]
expect moves_in("a@b.1", any_waiter: false) fails BadSchedule { .. }

expect moves_in(
  each("a@b.1:1", "a@b.1:2", "a:2@b.1", "a@", "@a", "a@c", "a@b.0@b.1")
) fails BadSchedule { .. }

type Thread = Int where 0 <= it < 3

test "a schedule that's printed reads back the same" (choices: List<(Thread, Thread?)>) {
  moves = choices.map(it => Move { thread: it.0, wakes: it.1.map(waiter => Int(waiter)) })
  expect moves_in(Schedule.of(moves).written(three_threads())) == moves
}
