// Random threads that break out of their loops meet the model here.
import random
import ../agreement { compare_searches, follow }
import ../model { loop_around }
import ../model_programs { Op, Team, first_line, source_of }
import ../parser
import ../runner { Plan }
import ../setting { Setting }
import ./author { Author }
import ./endings { expect_every_ending, mesa }

// Loops, branches and monitors' blocks nest in any order, and a break may be anywhere in a loop.
fn Author.breaking_statement(edit self, depth: Int, is_in_loop: Bool) {
  if is_in_loop and @rng.below(4) == 0 { return @ops.push(:break_out) }
  if depth == 0 { return @simple_statement() }
  monitor = @rng.below(2)
  opener: Op = match @rng.below(10) {
    0..=2 if not @inside.has(monitor) => :enter(monitor)
    3 | 4 => :begin_if(@question())
    5 => :begin_while(@question())
    6 => :begin_repeat(@rng.below(4))
    7 => :begin_loop
    else => return @simple_statement()
  }

  is_loop = opener is not (:enter(_) | :begin_if(_))
  if opener is :enter(_) { @inside.push(monitor) }
  @block(opener, 1, (edit inner) => inner.breaking_statement(depth - 1, is_in_loop or is_loop))
  if opener is :begin_if(_) and @rng.below(2) == 0 {
    @block(:begin_else, 1, (edit inner) => inner.breaking_statement(depth - 1, is_in_loop))
  }

  @ops.push(if opener is :enter(_) { :leave(@inside.remove(@inside.size - 1)) } else { :end })
}

// Each thread comes to its loops a second time, unless it breaks out of the outermost.
fn breaking_teams(seed: Int) -> List<Team> {
  var rng = random.new(seed)
  [1, 1 + rng.below(2)].map(size => {
    var author = Author { rng: random.new(rng.below(1 << 62)) }
    depth = 2 + rng.below(3)
    author.block(
      :begin_repeat(2),
      1,
      (edit inner) => inner.breaking_statement(depth, is_in_loop: true),
    )
    author.ops.push(:end)
    if rng.below(2) == 0 { author.statement(depth: 1) }
    Team { ops: author.ops, size }
  })
}

test "every step of threads that break agrees with the model" (
  program: Int,
  setting: Setting,
  seed: Int,
) {
  follow(breaking_teams(program), setting, seed)
}

test "the search agrees with the model on threads that break" (program: Int, setting: Setting) {
  _ = compare_searches(breaking_teams(program), setting, 1000)
}

// This goes by the lines that a run prints, and not by the model's steps. For each break that's
// taken, it returns the number of monitors that the thread left on its way out.
fn expect_breaks_to_end_loops(teams: [Team], setting: Setting, seed: Int) -> List<Int> {
  program = parser.parse(source_of(teams))
  var paths = program.threads.map(_ => List<Int>()), monitors_left = List<Int>()
  _ = runner.run(program, setting, Plan { seed, max_steps: 200 }, (step, _) => {
    team = program.threads[step.move.thread].body
    paths[step.move.thread].push(step.source.line - first_line(teams, team))
  })

  for thread, path in paths {
    ops = teams[program.threads[thread].body].ops
    for taken, line in path {
      if ops[line] is not :break_out { continue }
      (top, bottom) = loop_around(ops, line)
      rest = path[taken + 1..]
      way_out = rest[..rest.find_where(later => not top <= later <= bottom) else rest.size]
      expect way_out.all(later => ops[later] is :leave(_))
      monitors_left.push(way_out.size)
    }
  }

  monitors_left
}

test "after a break, a thread runs no more of that loop until it comes to it afresh" (
  program: Int,
  setting: Setting,
  seed: Int,
) {
  _ = expect_breaks_to_end_loops(breaking_teams(program), setting, seed)
}

test "threads that break leave up to two monitors, and end in every way" {
  var monitors_left = List<Int>()
  for seed in 0..400 {
    follow(breaking_teams(seed), mesa, seed)
    monitors_left.append(expect_breaks_to_end_loops(breaking_teams(seed), mesa, seed))
  }

  for count in 0..=2 { expect monitors_left.count(it => it == count) >= 10 }
  expect_every_ending(List.filled_by(200, seed => breaking_teams(seed)), at_least: 5)
}
