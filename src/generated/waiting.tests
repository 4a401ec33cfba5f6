// Random threads that wait on a condition, which the options may break, meet the model here.
import random
import ../agreement { compare_searches }
import ../model_programs { Op, Team, Value }
import ../setting { Setting }
import ./endings { mesa }

// Two threads wait for a monitor's count to change, and a third changes it and signals. A waiter
// may then fail or spin if it woke too soon, and may pass the turn on.
fn waiting_teams(seed: Int) -> List<Team> {
  var rng = random.new(seed)
  count = Value.of(:guarded(0))
  signal = Op.signal(0, :number(0))
  counts = Op.set(:guarded(0), :plus(count, :number(1)))
  is_early: Value = match rng.below(4) {
    0 => :opposite(count)
    1 => :less(count, :me)
    else => :less(count, :of(:local(0)))
  }

  // Each takes a ticket as it enters, so it may be waiting for its turn.
  var waiter: List<Op> = [:enter(0), :set(:x, :plus(:of(:x), :number(1))), :declare(0, :of(:x))]
  waiter.push(if rng.below(2) == 0 { :begin_if(is_early) } else { :begin_while(is_early) })
  waiter.append([:wait(0, :number(0)), :end])
  match rng.below(3) {
    0 => waiter.push(:check(:opposite(is_early)))
    1 => waiter.append([:begin_while(is_early), :end])
    else => {}
  }

  waiter.push(counts)
  if rng.below(2) == 0 { waiter.push(signal) }
  waiter.push(:leave(0))
  var waker: List<Op> = [:enter(0), counts]
  for _ in 0..rng.below(3) { waker.push(signal) }
  waker.push(:leave(0))
  if rng.below(2) == 0 { waker.append([:begin_loop, :end]) }
  [Team { ops: waiter, size: 2 }, Team { ops: waker }]
}

test "the search agrees with the model on threads that wait" (program: Int, setting: Setting) {
  _ = compare_searches(waiting_teams(program), setting, 1000)
}

test "an option breaks some programs that wait, and mends none" {
  setting = each(Setting { ..mesa, any_waiter: true }, Setting { ..mesa, spurious: true })
  pairs = List.filled_by(300, seed => {
    teams = waiting_teams(seed)
    (compare_searches(teams, mesa, 1000), compare_searches(teams, setting, 1000))
  })

  expect not pairs.any(it => it is (:breaks(_) | :stuck(_), :safe(_, _)))
  expect pairs.count(it => it is (:safe(_, _), :breaks(_))) >= 5
  expect pairs.count(it => it is (:safe(_, _), :stuck(_))) >= 5
  expect pairs.count(it => it is (:safe(_, _), :safe(_, _))) >= 5
  expect pairs.count(it => it is (:stuck(_), :stuck(_))) >= 5
}
