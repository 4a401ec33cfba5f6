// A program that has been read and checked, in the form that the machine runs.
import ./expression { Expr, Reference, Slots, Variable }
import ./semaphore { Count }

pub data Assertion { condition: Expr }

// A target is a position in the same thread's code. Every action but a jump takes a step.
pub type Action =
  | assign(Variable, Expr)
  | update(Variable, Expr)  // An assignment that reads in one step, and writes in the next.
  | branch(Expr, otherwise: Size)
  | repeat(counter: Size, times: Int, done: Size)
  | jump(target: Size)
  | assertion(Assertion)
  | down(Reference)
  | up(Reference)
  | enter(monitor: Size)
  | leave(monitor: Size)
  | wait(monitor: Size, Reference)
  | signal(monitor: Size, Reference)
  | broadcast(monitor: Size, Reference)

pub data Source { line: Int, text: Text }

// `inside` has the monitors whose blocks surround the statement.
pub data Statement { action: Action, source: Source, inside: List<Size> }

// The threads of an array share one body. Local variable 0 is `me`.
pub data Body { code: List<Statement> = [], local_count: Size = 1 }
pub data Thread { name: Text, body: Size, me: Int }

pub data MonitorLayout { name: Text, conditions: List<Slots> = [] }

pub data Program {
  variables: List<Slots> = [],
  initial_values: List<Int> = [],
  semaphores: List<Slots> = [],
  initial_counts: List<Count> = [],
  monitors: List<MonitorLayout> = [],
  bodies: List<Body> = [],
  threads: List<Thread> = [],
  final_assertions: List<(Assertion, Source)> = [],
}

pub fn Program.body_of(self, thread: Int) -> read Body { @bodies[@threads[thread].body] }

pub fn MonitorLayout.condition_count(self) -> Size { @conditions.sum(slots => slots.size()) }
