// Random threads that spin, block and loop on two flags and a semaphore meet the model here.
import random
import ../agreement { compare_searches }
import ../model { is_constant }
import ../model_programs { Op, Team, Value, source_of }
import ../parser
import ../search
import ./endings { expect_every_ending, mesa }

// Writes one thread.
type Spinner { rng: random.Rng, ops: List<Op> = [] }

// A test that names no variable makes a `while` endless, but not an `if`.
fn Spinner.question(edit self) -> Value {
  match @rng.below(8) {
    0 => :less(:number(@rng.below(2)), :number(1))
    1 => :me
    else =>
      :equal(:of(if @rng.below(2) == 0 { :x } else { :a(:number(0)) }), :number(@rng.below(2)))
  }
}

// None of these statements fails.
fn Spinner.statement(edit self, depth: Int) {
  choice = @rng.below(if depth == 0 { 6 } else { 12 })
  @ops.push(match choice {
    0 | 1 => :set(:x, :number(choice))
    2 | 3 => :set(:a(:number(0)), :number(choice - 2))
    4 => :set(:x, :opposite(:of(:x)))
    5 => :down(1, :number(0))
    6 => :begin_loop
    7 => :begin_repeat(2)
    8 => :begin_if(@question())
    else => :begin_while(@question())
  })

  if choice < 5 { return }
  if depth > 0 {
    for _ in 0..@rng.below(3) { @statement(depth - 1) }
  }

  @ops.push(if choice == 5 { :up(1, :number(0)) } else { :end })
}

fn spinning_teams(seed: Int) -> List<Team> {
  var rng = random.new(seed)
  [1, 1 + rng.below(2)].map(size => {
    var spinner = Spinner { rng: random.new(rng.below(1 << 62)) }
    for _ in 0..=rng.below(2) { spinner.statement(depth: 2) }
    Team { ops: spinner.ops, size }
  })
}

test "the search agrees with the model on threads that spin" (program: Int) {
  _ = compare_searches(spinning_teams(program), mesa, 1000)
}

test "threads that spin end in every way" {
  expect_every_ending(
    List.filled_by(200, seed => spinning_teams(seed)),
    at_least: 10,
    can_break: false,
  )
}

// Rewrites each `while` that tests a variable as an `opener` that begins `if not test { break }`.
fn with_breaks_for_tests(teams: [Team], opener: Op) -> List<Team> {
  teams.map(team => {
    var ops = List<Op>()
    for op in team.ops {
      if op is :begin_while(test) and not is_constant(test) {
        ops.append([opener, :begin_if(:opposite(test)), :break_out, :end])
      } else {
        ops.push(op)
      }
    }

    Team { ..team, ops }
  })
}

test "a spin gets the same verdict with `break` as with `while`" {
  teams = spinning_teams(each(0..200))
  rewritten = with_breaks_for_tests(teams, each(:begin_loop, :begin_while(:number(1))))
  grades = [teams, rewritten].map(it => {
    search.search(parser.parse(source_of(it)), mesa, 100_000_000).grade()
  })

  expect grades[1] == grades[0]
}
