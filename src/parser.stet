// Reads a program in one pass, so each name has to be declared before it's used. This part has the
// names and their declarations.
part parser_expressions, parser_statements

import ./expression { Comparison, Expr, Memory, Operator, Reference, Slots, Variable }
import ./program { Action, Assertion, Body, MonitorLayout, Program, Source, Statement, Thread }
import ./tokens { Token, Tokens }

const max_nesting = 100
const max_array_size = 1_000_000

const keywords = """
  and assert break broadcast condition const down else enter false finally if loop me monitor not
  or repeat semaphore signal thread true up var wait while
  """

type Meaning =
  | constant(Int)
  | variable(expression.Storage, Slots)
  | semaphore(Slots)
  | monitor(Size)
  | condition(monitor: Size, Slots)
  | thread

// A body that's still being read, so some of its jumps have yet to land.
type Draft {
  code: List<Statement> = [],
  local_count: Size = 1,
  loops: List<Loop> = [],   // Those that are open, from the outermost.
  breaks: List<Size> = [],  // The statements that lead out of those loops, and have yet to land.
}

// Only a `repeat` has a counter.
data Loop { counter: Size? }

type Parser {
  tokens: Tokens,
  names: Map<Text, Meaning> = Map(),  // In the order that they were declared.
  owners: Map<Text, Size> = Map(),    // The monitor that each guarded name belongs to.
  inside: List<Size> = [],            // The monitors whose names may be used here.
  program: Program = Program {},
  body: Draft? = none,  // The thread that's being read.
}

fn is_name(token: Token) -> Bool { token.kind == :word and not keywords.words().has(token.text) }

// Consumes a name that has been declared, and returns what it means.
fn Parser.known_name(edit self, what: Str) -> Meaning {
  token = @tokens.peek()
  if not is_name(token) { fail @tokens.expected(what) }
  if @owners.get(token.text) is some(owner) and not @inside.has(owner) {
    monitor = @program.monitors[owner].name
    fail @tokens.error_at(token, "`{token.text}` can only be used inside `enter {monitor}`")
  }

  _ = @tokens.next()
  @names.get(token.text) else fail @tokens.error_at(token, "`{token.text}` isn't declared above")
}

fn Parser.new_name(edit self) -> Text {
  token = @tokens.peek()
  if not is_name(token) { fail @tokens.expected("a new name") }
  if @names.has(token.text) {
    fail @tokens.error_at(token, "`{token.text}` is already declared")
  }

  @tokens.next().text
}

fn Parser.constant_in(edit self, low: Int, high: Int, what: Str) -> Int {
  start = @tokens.peek()
  number = @constant()
  if number < low {
    fail @tokens.error_at(start, "{what} has to be at least {low}")
  }

  if number > high {
    fail @tokens.error_at(start, "{what} can be at most {high.with_commas()}")
  }

  number
}

// Reads `name` or `name[size]`.
fn Parser.new_slots(edit self, first: Size) -> Slots {
  name = @new_name()
  if not @tokens.eat("[") { return Slots { name, first } }
  size = @constant_in(1, max_array_size, "an array's size")
  @tokens.demand("]")
  Slots { name, first, array_size: size }
}

fn Parser.declare_constant(edit self) {
  name = @new_name()
  @tokens.demand("=")
  number = @constant()
  @names[name] = :constant(number)
}

fn Parser.declare_variable(edit self, owner: Size?) {
  slots = @new_slots(@program.initial_values.size)
  initial = if @tokens.eat("=") { @constant() } else { 0 }
  @program.initial_values.grow_by(slots.size(), initial)
  @program.variables.push(slots)
  @names[slots.name] = :variable(if owner is none { :shared } else { :guarded }, slots)
  if owner is some(monitor) { @owners[slots.name] = monitor }
}

fn Parser.declare_condition(edit self, monitor: Size) {
  slots = @new_slots(@program.monitors[monitor].condition_count())
  @program.monitors[monitor].conditions.push(slots)
  @names[slots.name] = :condition(monitor, slots)
  @owners[slots.name] = monitor
}

fn Parser.declare_monitor(edit self) {
  name = @new_name()
  monitor = @program.monitors.size
  @names[name] = :monitor(monitor)
  @program.monitors.push(MonitorLayout { name })
  @tokens.demand("\{")
  while not @tokens.eat("}") {
    if @tokens.eat("var") {
      @declare_variable(monitor)
    } else if @tokens.eat("condition") {
      @declare_condition(monitor)
    } else if not @tokens.eat(";") {
      @refuse_stray_break()
      fail @tokens.expected("`var`, `condition` or `}`")
    }
  }
}

fn Parser.declare_semaphore(edit self) {
  slots = @new_slots(@program.initial_counts.size)
  if not @tokens.eat("=") { fail @tokens.expected("`=` and the semaphore's count") }
  count = @constant_in(0, Int.max_value(), "a semaphore's count")
  @program.initial_counts.grow_by(slots.size(), count)
  @program.semaphores.push(slots)
  @names[slots.name] = :semaphore(slots)
}

fn Parser.declare_thread(edit self) {
  slots = @new_slots(@program.threads.size)
  @names[slots.name] = :thread
  for me in 0..slots.size() {
    name = if slots.array_size is none { slots.name } else { "{slots.name}.{me}" }
    @program.threads.push(Thread { name, body: @program.bodies.size, me })
  }

  @body = Draft {}
  @block()
  Draft { code, local_count, .. } = @body.take() else panic("the body was just read")
  @program.bodies.push(Body { code, local_count })
}

fn Parser.declare_final_assertion(edit self, start: Size) {
  @tokens.demand("assert")

  // No thread is left by then, so every monitor's variables are safe to read.
  @inside = List.filled_by(@program.monitors.size, monitor => monitor)
  assertion = @assertion()
  @inside = []
  @program.final_assertions.push((assertion, @source_since(start)))
}

fn Parser.declaration(edit self) {
  start = @tokens.at
  if @tokens.eat("const") {
    @declare_constant()
  } else if @tokens.eat("var") {
    @declare_variable(none)
  } else if @tokens.eat("semaphore") {
    @declare_semaphore()
  } else if @tokens.eat("monitor") {
    @declare_monitor()
  } else if @tokens.eat("thread") {
    @declare_thread()
  } else if @tokens.eat("finally") {
    @declare_final_assertion(start)
  } else if not @tokens.eat(";") {
    @refuse_stray_break()
    fail @tokens.expected("`const`, `var`, `semaphore`, `monitor`, `thread` or `finally`")
  }
}

pub fn parse(source: Str) -> Program {
  // The scanner ends a comment, and counts a line, only at an LF.
  text = source.replace("\r\n", "\n").replace("\r", "\n")
  var parser = Parser { tokens: Tokens(text) }
  while parser.tokens.peek().kind != :end {
    parser.declaration() catch TooDeep(_) {
      fail parser.tokens.error_at(parser.tokens.peek(), "this is nested over {max_nesting} deep")
    }
  }

  if parser.program.threads.is_empty() { fail parser.tokens.expected("a thread") }
  parser.program
}
