// Programs that use the whole language meet the model here: random ones, and bounded buffers.
import random
import ./agreement { compare_searches, follow }
import ./model { is_constant, loop_around }
import ./model_programs { Name, Op, Team, Value, first_line, source_of }
import ./monitor { Rule }
import ./parser
import ./runner { Plan }
import ./search
import ./setting { Setting }

const mesa = Setting { rule: :mesa }

// Writes one thread. Variables stay below 3, so most programs have few states and many have no bug.
type Author {
  rng: random.Rng,
  ops: List<Op> = [],
  locals: List<Int> = [],  // Those that are in scope.
  local_count: Int = 0,
  inside: List<Int> = [],
}

fn Author.name(edit self) -> Name {
  choice = @rng.below(6)
  if choice < 2 and @rng.choice(@locals) is some(local) { return :local(local) }
  if choice < 4 and @rng.choice(@inside) is some(monitor) { return :guarded(monitor) }
  if choice % 2 == 0 { :x } else { :a(@index()) }
}

fn Author.index(edit self) -> Value {
  match @rng.below(8) {
    0..=3 => :number(0)
    4 => :me
    5 | 6 => :modulo(:of(@name()), 2)
    else => :of(@name())  // This one may be out of range.
  }
}

fn Author.value(edit self) -> Value {
  match @rng.below(5) {
    0 => :number(@rng.below(3))
    1 => :me
    2 => :of(@name())
    else => :modulo(:plus(:of(@name()), :number(1)), 3)
  }
}

fn Author.question(edit self) -> Value {
  match @rng.below(6) {
    0 | 1 => :equal(:of(@name()), @value())
    2 | 3 => :less(:of(@name()), :number(2))
    4 => :opposite(@question())
    else => :both(@question(), @question())
  }
}

fn Author.declare(edit self) {
  if @local_count == 4 { return }
  value = @value()
  @ops.push(:declare(@local_count, value))
  @locals.push(@local_count)
  @local_count += 1
}

// Writes `opener`, and then `fewest` statements or up to two more. The caller closes the block.
fn Author.block(edit self, take opener: Op, fewest: Int, statement: fn(edit Author)) {
  @ops.push(opener)
  outer_locals = @locals.size
  for _ in 0..fewest + @rng.below(3) { statement(edit self) }
  @locals.truncate(outer_locals)
}

fn Author.simple_statement(edit self) {
  monitor = @rng.choice(@inside)
  op: Op = match (@rng.below(12), monitor) {
    (0, _) => return @declare()
    (1, _) => :check(:opposite(:both(@question(), @question())))
    (2, _) => :up(@rng.below(2), @index())
    (3, _) => :down(@rng.below(2), @index())
    (4 | 5, some(m)) => :wait(m, @index())
    (6 | 7, some(m)) => :signal(m, @index())
    (8, some(m)) => :broadcast(m, @index())
    else => :set(@name(), @value())
  }

  @ops.push(op)
}

fn Author.statement(edit self, depth: Int) {
  if depth == 0 { return @simple_statement() }
  choice = @rng.below(12)
  fewest = Int(depth > 1)
  if choice < 3 and @inside.size < 2 {
    monitor = if @inside.is_empty() { Int(choice == 0) } else { 1 - @inside[0] }
    @inside.push(monitor)
    @block(:enter(monitor), fewest, (edit inner) => inner.statement(depth - 1))
    _ = @inside.pop()
    return @ops.push(:leave(monitor))
  }

  opener: Op = match choice {
    3 | 4 => :begin_if(@question())
    5 | 6 => :begin_while(@question())
    7 => :begin_repeat(@rng.below(3))
    8 => :begin_loop
    else => return @simple_statement()
  }

  @block(opener, fewest, (edit inner) => inner.statement(depth - 1))
  if choice == 4 {
    @block(:begin_else, fewest, (edit inner) => inner.statement(depth - 1))
  }

  @ops.push(:end)
}

fn random_teams(seed: Int, thread_count: Int) -> List<Team> {
  var rng = random.new(seed), teams = List<Team>()
  while teams.sum(team => team.size) < thread_count {
    var author = Author { rng: random.new(rng.below(1 << 62)) }
    for _ in 0..rng.below(3) { author.declare() }
    for _ in 0..=rng.below(2) { author.statement(depth: 2 + rng.below(2)) }
    size = min(1 + rng.below(2), thread_count - teams.sum(team => team.size))
    teams.push(Team { ops: author.ops, size })
  }

  teams
}

test "every step of a random program agrees with the model" (
  program: Int,
  setting: Setting,
  seed: Int,
) {
  follow(random_teams(program, 4), setting, seed)
}

test "the search agrees with the model on a random program" (program: Int, setting: Setting) {
  _ = compare_searches(random_teams(program, 2), setting, 1000)
}

// A generator could drift until all that it writes fails at once, and the search met no loop. So
// each way of ending has to come up `at_least` times, and not in a trivial program.
fn expect_every_ending(programs: [List<Team>], at_least: Int, can_break: Bool = true) {
  findings = programs.map(teams => compare_searches(teams, mesa, 1000))
  if can_break {
    expect findings.count(it => it is :breaks(steps) and steps > 5) >= at_least
  }

  expect findings.count(it => it is :stuck(steps) and steps > 5) >= at_least
  expect findings.count(it => it is :safe(states, true) and states > 50) >= at_least
  expect findings.count(it => it is :safe(states, false) and states > 50) >= at_least
}

test "random programs end in every way" {
  expect_every_ending(List.filled_by(400, seed => random_teams(seed, 2)), at_least: 5)
}

// A test that names no variable makes a `while` endless, but not an `if`.
fn Author.spin_test(edit self) -> Value {
  match @rng.below(8) {
    0 => :less(:number(@rng.below(2)), :number(1))
    1 => :me
    else =>
      :equal(:of(if @rng.below(2) == 0 { :x } else { :a(:number(0)) }), :number(@rng.below(2)))
  }
}

// Threads that spin, block and loop on two flags and a semaphore. None of these statements fails.
fn Author.spinning_statement(edit self, depth: Int) {
  choice = @rng.below(if depth == 0 { 6 } else { 12 })
  @ops.push(match choice {
    0 | 1 => :set(:x, :number(choice))
    2 | 3 => :set(:a(:number(0)), :number(choice - 2))
    4 => :set(:x, :opposite(:of(:x)))
    5 => :down(1, :number(0))
    6 => :begin_loop
    7 => :begin_repeat(2)
    8 => :begin_if(@spin_test())
    else => :begin_while(@spin_test())
  })

  if choice < 5 { return }
  if depth > 0 {
    for _ in 0..@rng.below(3) { @spinning_statement(depth - 1) }
  }

  @ops.push(if choice == 5 { :up(1, :number(0)) } else { :end })
}

fn spinning_teams(seed: Int) -> List<Team> {
  var rng = random.new(seed)
  [1, 1 + rng.below(2)].map(size => {
    var author = Author { rng: random.new(rng.below(1 << 62)) }
    for _ in 0..=rng.below(2) { author.spinning_statement(depth: 2) }
    Team { ops: author.ops, size }
  })
}

test "the search agrees with the model on threads that spin" (program: Int) {
  _ = compare_searches(spinning_teams(program), mesa, 1000)
}

test "threads that spin end in every way" {
  expect_every_ending(
    List.filled_by(200, seed => spinning_teams(seed)),
    at_least: 10,
    can_break: false,
  )
}

// Rewrites each `while` that tests a variable as an `opener` that begins `if not test { break }`.
fn with_breaks_for_tests(teams: [Team], opener: Op) -> List<Team> {
  teams.map(team => {
    var ops = List<Op>()
    for op in team.ops {
      if op is :begin_while(test) and not is_constant(test) {
        ops.append([opener, :begin_if(:opposite(test)), :break_out, :end])
      } else {
        ops.push(op)
      }
    }

    Team { ..team, ops }
  })
}

test "a spin gets the same verdict with `break` as with `while`" {
  teams = spinning_teams(each(0..200))
  rewritten = with_breaks_for_tests(teams, each(:begin_loop, :begin_while(:number(1))))
  grades = [teams, rewritten].map(it => {
    search.search(parser.parse(source_of(it)), mesa, 100_000_000).grade()
  })

  expect grades[1] == grades[0]
}

// Loops, branches and monitors' blocks nest in any order, and a break may be anywhere in a loop.
fn Author.breaking_statement(edit self, depth: Int, is_in_loop: Bool) {
  if is_in_loop and @rng.below(4) == 0 { return @ops.push(:break_out) }
  if depth == 0 { return @simple_statement() }
  monitor = @rng.below(2)
  opener: Op = match @rng.below(10) {
    0..=2 if not @inside.has(monitor) => :enter(monitor)
    3 | 4 => :begin_if(@question())
    5 => :begin_while(@question())
    6 => :begin_repeat(@rng.below(4))
    7 => :begin_loop
    else => return @simple_statement()
  }

  is_loop = opener is not (:enter(_) | :begin_if(_))
  if opener is :enter(_) { @inside.push(monitor) }
  @block(opener, 1, (edit inner) => inner.breaking_statement(depth - 1, is_in_loop or is_loop))
  if opener is :begin_if(_) and @rng.below(2) == 0 {
    @block(:begin_else, 1, (edit inner) => inner.breaking_statement(depth - 1, is_in_loop))
  }

  @ops.push(if opener is :enter(_) { :leave(@inside.remove(@inside.size - 1)) } else { :end })
}

// Each thread comes to its loops a second time, unless it breaks out of the outermost.
fn breaking_teams(seed: Int) -> List<Team> {
  var rng = random.new(seed)
  [1, 1 + rng.below(2)].map(size => {
    var author = Author { rng: random.new(rng.below(1 << 62)) }
    depth = 2 + rng.below(3)
    author.block(
      :begin_repeat(2),
      1,
      (edit inner) => inner.breaking_statement(depth, is_in_loop: true),
    )
    author.ops.push(:end)
    if rng.below(2) == 0 { author.statement(depth: 1) }
    Team { ops: author.ops, size }
  })
}

test "every step of threads that break agrees with the model" (
  program: Int,
  setting: Setting,
  seed: Int,
) {
  follow(breaking_teams(program), setting, seed)
}

test "the search agrees with the model on threads that break" (program: Int, setting: Setting) {
  _ = compare_searches(breaking_teams(program), setting, 1000)
}

// This goes by the lines that a run prints, and not by the model's steps. For each break that's
// taken, it returns the number of monitors that the thread left on its way out.
fn expect_breaks_to_end_loops(teams: [Team], setting: Setting, seed: Int) -> List<Int> {
  program = parser.parse(source_of(teams))
  var paths = program.threads.map(_ => List<Int>()), monitors_left = List<Int>()
  _ = runner.run(program, setting, Plan { seed, max_steps: 200 }, (step, _) => {
    team = program.threads[step.move.thread].body
    paths[step.move.thread].push(step.source.line - first_line(teams, team))
  })

  for thread, path in paths {
    ops = teams[program.threads[thread].body].ops
    for taken, line in path {
      if ops[line] is not :break_out { continue }
      (top, bottom) = loop_around(ops, line)
      rest = path[taken + 1..]
      way_out = rest[..rest.find_where(later => not top <= later <= bottom) else rest.size]
      expect way_out.all(later => ops[later] is :leave(_))
      monitors_left.push(way_out.size)
    }
  }

  monitors_left
}

test "after a break, a thread runs no more of that loop until it comes to it afresh" (
  program: Int,
  setting: Setting,
  seed: Int,
) {
  _ = expect_breaks_to_end_loops(breaking_teams(program), setting, seed)
}

test "threads that break leave up to two monitors, and end in every way" {
  var monitors_left = List<Int>()
  for seed in 0..400 {
    follow(breaking_teams(seed), mesa, seed)
    monitors_left.append(expect_breaks_to_end_loops(breaking_teams(seed), mesa, seed))
  }

  for count in 0..=2 { expect monitors_left.count(it => it == count) >= 10 }
  expect_every_ending(List.filled_by(200, seed => breaking_teams(seed)), at_least: 5)
}

// The ways that a student might write a buffer with room for one item.
data Buffer { tests_again: Bool, broadcasts: Bool, has_one_condition: Bool, is_endless: Bool }

const not_full = 0
const not_empty = 1

// The locals are as a student's would be: an item, and the condition to wake.
fn Buffer.visits(self, is_producer: Bool, times: Int) -> List<Op> {
  count = Value.of(:guarded(0))
  has_to_wait = Value.equal(count, :number(Int(is_producer)))
  (mine, theirs) = if @has_one_condition {
    (0, 0)
  } else if is_producer {
    (not_full, not_empty)
  } else {
    (not_empty, not_full)
  }

  wakes = Value.of(:local(1))
  [
    :declare(0, :number(Int(is_producer))),
    :declare(1, :number(theirs)),
    if @is_endless { :begin_loop } else { :begin_repeat(times) },
    :enter(0),
    if @tests_again { :begin_while(has_to_wait) } else { :begin_if(has_to_wait) },
    :wait(0, :number(mine)),
    :end,
    :check(:opposite(has_to_wait)),
    :set(:guarded(0), :of(:local(0))),
    if @broadcasts { :broadcast(0, wakes) } else { :signal(0, wakes) },
    :leave(0),
    :end,
  ]
}

fn Buffer.teams(self) -> List<Team> {
  [Team { ops: @visits(true, 2) }, Team { ops: @visits(false, 1), size: 2 }]
}

test "every step of a bounded buffer agrees with the model" (
  buffer: Buffer,
  setting: Setting,
  seed: Int,
) {
  follow(buffer.teams(), setting, seed)
}

test "the search agrees with the model, and with the textbooks, on every bounded buffer" {
  buffer = Buffer {
    tests_again: each(true, false),
    broadcasts: each(true, false),
    has_one_condition: each(true, false),
    is_endless: each(true, false),
  }

  rule = each(Rule.all)
  setting = Setting { rule, any_waiter: each(false, true), spurious: each(false, true) }
  is_safe = compare_searches(buffer.teams(), setting, 1_000_000) is :safe(_, _)

  // With one condition a signal may wake the wrong side, and the textbooks promise nothing.
  if buffer.has_one_condition and not buffer.broadcasts { return }
  is_if_enough = rule == :hoare and not buffer.broadcasts and not setting.spurious
  expect is_safe == (buffer.tests_again or is_if_enough)
}

// Two threads wait for a monitor's count to change, and a third changes it and signals. A waiter
// may then fail or spin if it woke too soon, and may pass the turn on.
fn waiting_teams(seed: Int) -> List<Team> {
  var rng = random.new(seed)
  count = Value.of(:guarded(0))
  signal = Op.signal(0, :number(0))
  counts = Op.set(:guarded(0), :plus(count, :number(1)))
  is_early: Value = match rng.below(4) {
    0 => :opposite(count)
    1 => :less(count, :me)
    else => :less(count, :of(:local(0)))
  }

  // Each takes a ticket as it enters, so it may be waiting for its turn.
  var waiter: List<Op> = [:enter(0), :set(:x, :plus(:of(:x), :number(1))), :declare(0, :of(:x))]
  waiter.push(if rng.below(2) == 0 { :begin_if(is_early) } else { :begin_while(is_early) })
  waiter.append([:wait(0, :number(0)), :end])
  match rng.below(3) {
    0 => waiter.push(:check(:opposite(is_early)))
    1 => waiter.append([:begin_while(is_early), :end])
    else => {}
  }

  waiter.push(counts)
  if rng.below(2) == 0 { waiter.push(signal) }
  waiter.push(:leave(0))
  var waker: List<Op> = [:enter(0), counts]
  for _ in 0..rng.below(3) { waker.push(signal) }
  waker.push(:leave(0))
  if rng.below(2) == 0 { waker.append([:begin_loop, :end]) }
  [Team { ops: waiter, size: 2 }, Team { ops: waker }]
}

test "the search agrees with the model on threads that wait" (program: Int, setting: Setting) {
  _ = compare_searches(waiting_teams(program), setting, 1000)
}

test "an option breaks some programs that wait, and mends none" {
  setting = each(Setting { ..mesa, any_waiter: true }, Setting { ..mesa, spurious: true })
  pairs = List.filled_by(300, seed => {
    teams = waiting_teams(seed)
    (compare_searches(teams, mesa, 1000), compare_searches(teams, setting, 1000))
  })

  expect not pairs.any(it => it is (:breaks(_) | :stuck(_), :safe(_, _)))
  expect pairs.count(it => it is (:safe(_, _), :breaks(_))) >= 5
  expect pairs.count(it => it is (:safe(_, _), :stuck(_))) >= 5
  expect pairs.count(it => it is (:safe(_, _), :safe(_, _))) >= 5
  expect pairs.count(it => it is (:stuck(_), :stuck(_))) >= 5
}
