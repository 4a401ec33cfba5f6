// A chosen order of moves, written as in `consumer.0:3,producer,producer@consumer.1`.
import ./machine { Move }
import ./program { Program }
import ./setting { Setting }

type Steps = Int where it >= 1

// A move that names a waiter has no way to be written with a count.
data Turn { move: Move, steps: Steps } where move.wakes is none or steps == 1
pub type Schedule { turns: Deque<Turn> }
pub data BadSchedule { message: Text }

pub fn Schedule.of(moves: [Move]) -> Schedule {
  var turns = Deque<Turn>()
  for run in moves.chunks_by(move => move) {
    if run[0].wakes is none {
      turns.push_back(Turn { move: run[0], steps: run.size })
    } else {
      for move in run { turns.push_back(Turn { move, steps: 1 }) }
    }
  }

  Schedule { turns }
}

// Removes the first move, and returns it.
pub fn Schedule.next(edit self) -> Move? {
  turn = try @turns.pop_front()
  if turn.steps > 1 { @turns.push_front(Turn { ..turn, steps: turn.steps - 1 }) }
  turn.move
}

fn steps_in(digits: Str) -> Steps? { Steps.of(try digits.to_int()) }

fn thread_named(numbers: Map<Text, Int>, name: Str) -> Int {
  numbers.get(name) else {
    known = numbers.keys().join(", ")
    fail BadSchedule { message: "there's no thread `{name}`. The threads are {known}" }
  }
}

fn parse_turn(numbers: Map<Text, Int>, setting: Setting, word: Str) -> Turn {
  if word.cut('@') is (signaler, some(waiter)) {
    if not setting.any_waiter {
      fail BadSchedule { message: "in `{word}`, `@` needs --any-waiter" }
    }

    if word.has(':') {
      fail BadSchedule { message: "in `{word}`, `@` is one step, and takes no count" }
    }

    move = Move { thread: thread_named(numbers, signaler), wakes: thread_named(numbers, waiter) }
    return Turn { move, steps: 1 }
  }

  (name, count) = word.cut(':')
  thread = thread_named(numbers, name)
  steps = steps_in(count else "1")
    else fail BadSchedule { message: "in `{word}`, expected a number of steps, 1 or more" }

  Turn { move: Move { thread }, steps }
}

pub fn parse(program: Program, setting: Setting, text: Str) -> Schedule {
  var numbers = Map<Text, Int>(), turns = Deque<Turn>()
  for number, thread in program.threads { numbers[thread.name] = number }
  for word in text.replace(",", " ").words() { turns.push_back(parse_turn(numbers, setting, word)) }
  Schedule { turns }
}

pub fn Schedule.written(self, program: Program) -> Text {
  @turns
    .map(turn => {
      name = program.threads[turn.move.thread].name
      if turn.move.wakes is some(waiter) { return "{name}@{program.threads[waiter].name}" }
      if turn.steps == 1 { name } else { "{name}:{turn.steps}" }
    })
    .join(",")
}
