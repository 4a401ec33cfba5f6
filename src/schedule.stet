// A chosen order of threads, written as in `consumer.0:3,producer`.
import ./program { Program }

type Steps = Int where it >= 1
data Turn { thread: Int, steps: Steps }
pub type Schedule { turns: Deque<Turn> }
pub data BadSchedule { message: Text }

pub fn Schedule.of(threads: [Int]) -> Schedule {
  var turns = Deque<Turn>()
  for run in threads.chunks_by(thread => thread) {
    turns.push_back(Turn { thread: run[0], steps: run.size })
  }

  Schedule { turns }
}

// Removes the first step, and returns its thread.
pub fn Schedule.next(edit self) -> Int? {
  turn = try @turns.pop_front()
  if turn.steps > 1 { @turns.push_front(Turn { ..turn, steps: turn.steps - 1 }) }
  turn.thread
}

fn steps_in(digits: Str) -> Steps? { Steps.of(try digits.to_int()) }

pub fn parse(program: Program, text: Str) -> Schedule {
  var numbers = Map<Text, Int>(), turns = Deque<Turn>()
  for number, thread in program.threads { numbers[thread.name] = number }
  for word in text.replace(",", " ").words() {
    (name, count) = word.cut(':')
    thread = numbers.get(name) else {
      known = numbers.keys().join(", ")
      fail BadSchedule { message: "there's no thread `{name}`. The threads are {known}" }
    }

    steps = steps_in(count else "1")
      else fail BadSchedule { message: "in `{word}`, expected a number of steps, 1 or more" }

    turns.push_back(Turn { thread, steps })
  }

  Schedule { turns }
}

pub fn Schedule.written(self, program: Program) -> Text {
  @turns
    .map(turn => {
      name = program.threads[turn.thread].name
      if turn.steps == 1 { name } else { "{name}:{turn.steps}" }
    })
    .join(",")
}
