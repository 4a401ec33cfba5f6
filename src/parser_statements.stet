// A thread's statements, which become a flat list with jumps.
part of parser

fn local_variable(name: Str, slot: Size) -> Variable {
  Variable { storage: :local, reference: Reference { slots: Slots { name, first: slot } } }
}

fn Parser.current_body(self) -> edit Draft { @body else panic("a statement is inside a thread") }

// The position that the next statement will have.
fn Parser.here(self) -> Size { @current_body().code.size }

fn Parser.source_since(self, start: Size) -> Source {
  Source { line: @tokens.line_of(start), text: @tokens.text_since(start) }
}

// Adds a statement that began at the token `start`.
fn Parser.emit(edit self, take action: Action, start: Size) {
  statement = Statement { action, source: @source_since(start), inside: @inside }
  @current_body().code.push(statement)
}

// Makes an earlier statement that skips ahead land on the next one that's added.
fn Parser.land_here(edit self, from: Size) {
  here = @here()
  edit action = @current_body().code[from].action
  action = match action {
    :branch(condition, _) => :branch(condition, here)
    :repeat(counter, times, _) => :repeat(counter, times, here)
    :exit_loop(counter, _) => :exit_loop(counter, here)
    :jump(_) => :jump(here)
    else => panic("only these skip ahead")
  }
}

fn Parser.new_local(edit self) -> Size {
  edit body = @current_body()
  body.local_count += 1
  body.local_count - 1
}

fn Parser.block(edit self) {
  max_depth max_nesting

  outer_names = @names.size
  @tokens.demand("\{")
  while not @tokens.eat("}") { @statement() }
  while @names.size > outer_names { @names.swap_remove(copy @names.key_at(@names.size - 1)) }
}

// Reads a block, and returns the breaks that lead out of it, for the caller to land.
fn Parser.block_with_breaks(edit self) -> List<Size> {
  earlier = @current_body().breaks.size
  @block()
  @current_body().breaks.split_off(earlier)
}

fn Parser.statement(edit self) {
  start = @tokens.at
  first = @tokens.peek()
  if is_name(first) { return @assignment(start) }
  match first.text {
    ";" => _ = @tokens.next()
    "var" => @local_declaration(start)
    "if" => @if_statement()
    "while" | "loop" | "repeat" => @loop_statement(start)
    "break" => @break_statement(start)
    "down" | "up" => @semaphore_statement(start)
    "enter" => @enter_statement(start)
    "wait" | "signal" | "broadcast" => @condition_statement(start)
    "assert" => {
      _ = @tokens.next()
      assertion = @assertion()
      @emit(:assertion(assertion), start)
    }
    else => fail @tokens.expected("a statement or `}`")
  }
}

fn Parser.local_declaration(edit self, start: Size) {
  @tokens.demand("var")
  name = @new_name()
  if @tokens.peek().text == "[" {
    fail @tokens.error_at(@tokens.peek(), "an array has to be declared outside a thread")
  }

  initial: Expr = if @tokens.eat("=") { @expression() } else { :number(0) }
  variable = local_variable(name, @new_local())
  @names[name] = :variable(:local, variable.reference.slots)
  @emit(:assign(variable, initial), start)
}

fn Parser.assignment(edit self, start: Size) {
  token = @tokens.peek()
  :variable(storage, slots) =
    @known_name("a variable") else fail @tokens.error_at(token, "`{token.text}` isn't a variable")
  target = Variable { storage, reference: @reference(slots) }
  @tokens.demand("=")
  value = @expression()

  // If `x = x + 1` took one step, a program that forgot its lock would look correct.
  inputs = value.variables() + target.reference.index_variables()
  can_race = storage == :shared and inputs.any(input => input.storage == :shared)
  @emit(if can_race { :update(target, value) } else { :assign(target, value) }, start)
}

// The message isn't kept, since a failure quotes the whole statement.
fn Parser.assertion(edit self) -> Assertion {
  condition = @expression()
  if @tokens.eat(",") {
    if @tokens.peek().kind != :quoted { fail @tokens.expected("a message in quotes") }
    _ = @tokens.next()
  }

  Assertion { condition }
}

fn Parser.if_statement(edit self) {
  var exits = List<Size>()
  loop {
    start = @tokens.at
    @tokens.demand("if")
    condition = @expression()
    branch = @here()
    @emit(:branch(condition, 0), start)
    @block()
    if not @tokens.eat("else") {
      @land_here(branch)
      break
    }

    exits.push(@here())
    @emit(:jump(0), @tokens.at - 1)
    @land_here(branch)
    if @tokens.peek().text != "if" {
      @block()
      break
    }
  }

  for exit in exits { @land_here(exit) }
}

// A test that can't be worked out is left to fail when it's run.
fn always_passes(test: Expr) -> Bool {
  test.variables().is_empty() and (test.is_true(Memory { shared: [], local: [] }) catch _ { false })
}

// Even `loop` has a test at its top, so that every turn of an empty loop takes a step.
fn Parser.loop_statement(edit self, start: Size) {
  action: Action = match @tokens.next().text {
    "while" => :branch(@expression(), 0)
    "repeat" => :repeat(@new_local(), @constant_in(0, Int.max_value(), "the number of turns"), 0)
    else => :branch(:number(1), 0)
  }

  top = @here()
  has_passing_test = action is :branch(test, _) and always_passes(test)
  counter: Size? = if action is :repeat(slot, _, _) { slot } else { none }
  @emit(action, start)
  @current_body().loops.push(Loop { counter })
  breaks = @block_with_breaks()
  _ = @current_body().loops.pop()
  @current_body().code[top].begins_endless_turn = has_passing_test and breaks.is_empty()
  @emit(:jump(top), @tokens.at - 1)
  @land_here(top)
  for from in breaks { @land_here(from) }
}

// Fails if the next word is a `break` that's in no loop.
fn Parser.refuse_stray_break(self) {
  token = @tokens.peek()
  is_in_a_loop = @body is some(body) and not body.loops.is_empty()
  if token.text == "break" and not is_in_a_loop {
    fail @tokens.error_at(token, "`break` must be inside a loop")
  }
}

// Adds a statement that skips to the end of the innermost loop or `enter` block.
fn Parser.emit_break(edit self, take action: Action, start: Size) {
  here = @here()
  @current_body().breaks.push(here)
  @emit(action, start)
}

fn Parser.break_statement(edit self, start: Size) {
  @refuse_stray_break()
  @tokens.demand("break")
  innermost = @current_body().loops.last() else panic("a stray break was refused")
  @emit_break(:exit_loop(innermost.counter, 0), start)
}

fn Parser.semaphore_statement(edit self, start: Size) {
  is_down = @tokens.next().text == "down"
  token = @tokens.peek()
  :semaphore(slots) =
    @known_name("a semaphore") else fail @tokens.error_at(token, "`{token.text}` isn't a semaphore")
  reference = @reference(slots)
  @emit(if is_down { :down(reference) } else { :up(reference) }, start)
}

fn Parser.enter_statement(edit self, start: Size) {
  @tokens.demand("enter")
  token = @tokens.peek()
  :monitor(monitor) =
    @known_name("a monitor") else fail @tokens.error_at(token, "`{token.text}` isn't a monitor")
  if @inside.has(monitor) {
    fail @tokens.error_at(token, "this is already inside `{token.text}`")
  }

  @emit(:enter(monitor), start)
  @inside.push(monitor)
  breaks = @block_with_breaks()
  source = Source { line: @tokens.line_of(@tokens.at - 1), text: "leave {token.text}" }
  leave = Statement { action: :leave(monitor), source, inside: @inside }
  @current_body().code.push(leave)
  _ = @inside.pop()
  if not breaks.is_empty() { @add_way_out(breaks, leave) }
}

// The breaks in an `enter` block have to leave its monitor too. They land on a second `leave`,
// which goes on out of the loop, and which a thread that reaches the block's end skips.
fn Parser.add_way_out(edit self, breaks: [Size], take leave: Statement) {
  closing_brace = @tokens.at - 1
  skip = @here()
  @emit(:jump(0), closing_brace)
  for from in breaks { @land_here(from) }
  @current_body().code.push(leave)
  @emit_break(:jump(0), closing_brace)
  @land_here(skip)
}

fn Parser.condition_statement(edit self, start: Size) {
  keyword = @tokens.next().text
  token = @tokens.peek()
  (monitor, slots) = match @known_name("a condition") {
    :condition(monitor, slots) => (monitor, slots)
    :semaphore(_) => fail @tokens.error_at(token, "use `down` and `up` on a semaphore")
    else => fail @tokens.error_at(token, "`{token.text}` isn't a condition")
  }

  reference = @reference(slots)
  action: Action = match keyword {
    "wait" => :wait(monitor, reference)
    "signal" => :signal(monitor, reference)
    else => :broadcast(monitor, reference)
  }

  @emit(action, start)
}
