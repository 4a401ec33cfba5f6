// A program that has been read and checked, in the form that the machine runs.
import ./expression { Expr, Reference, Slots, Variable }
import ./semaphore { Count }

pub data Assertion { condition: Expr }

// A target is a position in the same thread's code. Every action but a jump takes a step.
pub type Action =
  | assign(Variable, Expr)
  | update(Variable, Expr)  // An assignment that reads in one step, and writes in the next.
  | branch(Expr, otherwise: Size)
  | repeat(counter: Size, times: Int, done: Size)
  // A `break`, which has a counter if it ends a `repeat`.
  | exit_loop(counter: Size?, target: Size)
  | jump(target: Size)
  | assertion(Assertion)
  | down(Reference)
  | up(Reference)
  | enter(monitor: Size)
  | leave(monitor: Size)
  | wait(monitor: Size, Reference)
  | signal(monitor: Size, Reference)
  | broadcast(monitor: Size, Reference)

pub data Source { line: Int, text: Text }

pub data Statement {
  action: Action,
  source: Source,
  inside: List<Size>,                 // The monitors whose blocks surround the statement.
  begins_endless_turn: Bool = false,  // It's the test of a loop that nothing leads out of.
}

// The threads of an array share one body. Local variable 0 is `me`.
pub data Body { code: List<Statement>, local_count: Size } where is_well_nested(code)
pub data Thread { name: Text, body: Size, me: Int }

pub data MonitorLayout { name: Text, conditions: List<Slots> = [] }

pub data Program {
  variables: List<Slots> = [],
  initial_values: List<Int> = [],
  semaphores: List<Slots> = [],
  initial_counts: List<Count> = [],
  monitors: List<MonitorLayout> = [],
  bodies: List<Body> = [],
  threads: List<Thread> = [],
  final_assertions: List<(Assertion, Source)> = [],
}

// The monitors whose blocks surround a position. A thread that has finished is in none.
pub fn inside_at(code: [Statement], at: Int) -> [Size] {
  if 0 <= at < code.size { code[at].inside } else { [] }
}

// Whichever way a thread goes from this statement, only `enter` and `leave` change what it's
// inside.
pub fn is_well_nested_at(code: [Statement], at: Size) -> Bool {
  require at < code.size

  here = code[at].inside
  next = inside_at(code, at + 1)
  match code[at].action {
    :enter(monitor) => is_one_deeper(next, here, monitor)
    :leave(monitor) => is_one_deeper(here, next, monitor)
    :wait(monitor, _) | :signal(monitor, _) | :broadcast(monitor, _) =>
      here.has(monitor) and next == here
    :branch(_, target) | :repeat(_, _, target) => next == here and inside_at(code, target) == here
    :exit_loop(_, target) => next == here and target > at and inside_at(code, target) == here

    // Only a loop jumps back, and to its test, so a run of jumps has an end.
    :jump(target) =>
      inside_at(code, target) == here and (target > at or code[target].action is not :jump(_))
    :assign(_, _) | :update(_, _) | :assertion(_) | :down(_) | :up(_) => next == here
  }
}

fn is_one_deeper(inner: [Size], outer: [Size], monitor: Size) -> Bool {
  not outer.has(monitor) and inner.last() == monitor and inner[..inner.size - 1] == outer
}

// The machine's proofs rest on this, so they don't have to trust the parser's jumps or `inside`.
fn is_well_nested(code: [Statement]) -> Bool {
  inside_at(code, 0).is_empty() and every at in 0..code.size { is_well_nested_at(code, at) }
}

pub fn Program.body_of(self, thread: Int) -> read Body { @bodies[@threads[thread].body] }

pub fn MonitorLayout.condition_count(self) -> Size { @conditions.sum(slots => slots.size()) }
