// Draws statements and expressions from the whole language, but for `break`.
import random
import ../model_programs { Name, Op, Value }

// Writes one thread. Variables stay below 3, so most programs have few states and many have no bug.
pub data Author {
  rng: random.Rng,
  ops: List<Op> = [],
  locals: List<Int> = [],  // Those that are in scope.
  local_count: Int = 0,
  inside: List<Int> = [],
}

fn Author.name(edit self) -> Name {
  choice = @rng.below(6)
  if choice < 2 and @rng.choice(@locals) is some(local) { return :local(local) }
  if choice < 4 and @rng.choice(@inside) is some(monitor) { return :guarded(monitor) }
  if choice % 2 == 0 { :x } else { :a(@index()) }
}

fn Author.index(edit self) -> Value {
  match @rng.below(8) {
    0..=3 => :number(0)
    4 => :me
    5 | 6 => :modulo(:of(@name()), 2)
    else => :of(@name())  // This one may be out of range.
  }
}

fn Author.value(edit self) -> Value {
  match @rng.below(5) {
    0 => :number(@rng.below(3))
    1 => :me
    2 => :of(@name())
    else => :modulo(:plus(:of(@name()), :number(1)), 3)
  }
}

pub fn Author.question(edit self) -> Value {
  match @rng.below(6) {
    0 | 1 => :equal(:of(@name()), @value())
    2 | 3 => :less(:of(@name()), :number(2))
    4 => :opposite(@question())
    else => :both(@question(), @question())
  }
}

pub fn Author.declare(edit self) {
  if @local_count == 4 { return }
  value = @value()
  @ops.push(:declare(@local_count, value))
  @locals.push(@local_count)
  @local_count += 1
}

// Writes `opener`, and then `fewest` statements or up to two more. The caller closes the block.
pub fn Author.block(edit self, take opener: Op, fewest: Int, statement: fn(edit Author)) {
  @ops.push(opener)
  outer_locals = @locals.size
  for _ in 0..fewest + @rng.below(3) { statement(edit self) }
  @locals.truncate(outer_locals)
}

pub fn Author.simple_statement(edit self) {
  monitor = @rng.choice(@inside)
  op: Op = match (@rng.below(12), monitor) {
    (0, _) => return @declare()
    (1, _) => :check(:opposite(:both(@question(), @question())))
    (2, _) => :up(@rng.below(2), @index())
    (3, _) => :down(@rng.below(2), @index())
    (4 | 5, some(m)) => :wait(m, @index())
    (6 | 7, some(m)) => :signal(m, @index())
    (8, some(m)) => :broadcast(m, @index())
    else => :set(@name(), @value())
  }

  @ops.push(op)
}

pub fn Author.statement(edit self, depth: Int) {
  if depth == 0 { return @simple_statement() }
  choice = @rng.below(12)
  fewest = Int(depth > 1)
  if choice < 3 and @inside.size < 2 {
    monitor = if @inside.is_empty() { Int(choice == 0) } else { 1 - @inside[0] }
    @inside.push(monitor)
    @block(:enter(monitor), fewest, (edit inner) => inner.statement(depth - 1))
    _ = @inside.pop()
    return @ops.push(:leave(monitor))
  }

  opener: Op = match choice {
    3 | 4 => :begin_if(@question())
    5 | 6 => :begin_while(@question())
    7 => :begin_repeat(@rng.below(3))
    8 => :begin_loop
    else => return @simple_statement()
  }

  @block(opener, fewest, (edit inner) => inner.statement(depth - 1))
  if choice == 4 {
    @block(:begin_else, fewest, (edit inner) => inner.statement(depth - 1))
  }

  @ops.push(:end)
}
