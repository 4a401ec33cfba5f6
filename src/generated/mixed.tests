// Random programs that mix every kind of statement but `break` meet the model here.
import random
import ../agreement { compare_searches, follow }
import ../model_programs { Team }
import ../setting { Setting }
import ./author { Author }
import ./endings { expect_every_ending }

fn random_teams(seed: Int, thread_count: Int) -> List<Team> {
  var rng = random.new(seed), teams = List<Team>()
  while teams.sum(team => team.size) < thread_count {
    var author = Author { rng: random.new(rng.below(1 << 62)) }
    for _ in 0..rng.below(3) { author.declare() }
    for _ in 0..=rng.below(2) { author.statement(depth: 2 + rng.below(2)) }
    size = min(1 + rng.below(2), thread_count - teams.sum(team => team.size))
    teams.push(Team { ops: author.ops, size })
  }

  teams
}

test "every step of a random program agrees with the model" (
  program: Int,
  setting: Setting,
  seed: Int,
) {
  follow(random_teams(program, 4), setting, seed)
}

test "the search agrees with the model on a random program" (program: Int, setting: Setting) {
  _ = compare_searches(random_teams(program, 2), setting, 1000)
}

test "random programs end in every way" {
  expect_every_ending(List.filled_by(400, seed => random_teams(seed, 2)), at_least: 5)
}
