// Bounded buffers meet the model, and the textbooks, here.
import ../agreement { compare_searches, follow }
import ../model_programs { Op, Team, Value }
import ../monitor { Rule }
import ../setting { Setting }

// The ways that a student might write a buffer with room for one item.
data Buffer { tests_again: Bool, broadcasts: Bool, has_one_condition: Bool, is_endless: Bool }

const not_full = 0
const not_empty = 1

// The locals are as a student's would be: an item, and the condition to wake.
fn Buffer.visits(self, is_producer: Bool, times: Int) -> List<Op> {
  count = Value.of(:guarded(0))
  has_to_wait = Value.equal(count, :number(Int(is_producer)))
  (mine, theirs) = if @has_one_condition {
    (0, 0)
  } else if is_producer {
    (not_full, not_empty)
  } else {
    (not_empty, not_full)
  }

  wakes = Value.of(:local(1))
  [
    :declare(0, :number(Int(is_producer))),
    :declare(1, :number(theirs)),
    if @is_endless { :begin_loop } else { :begin_repeat(times) },
    :enter(0),
    if @tests_again { :begin_while(has_to_wait) } else { :begin_if(has_to_wait) },
    :wait(0, :number(mine)),
    :end,
    :check(:opposite(has_to_wait)),
    :set(:guarded(0), :of(:local(0))),
    if @broadcasts { :broadcast(0, wakes) } else { :signal(0, wakes) },
    :leave(0),
    :end,
  ]
}

fn Buffer.teams(self) -> List<Team> {
  [Team { ops: @visits(true, 2) }, Team { ops: @visits(false, 1), size: 2 }]
}

test "every step of a bounded buffer agrees with the model" (
  buffer: Buffer,
  setting: Setting,
  seed: Int,
) {
  follow(buffer.teams(), setting, seed)
}

test "the search agrees with the model, and with the textbooks, on every bounded buffer" {
  buffer = Buffer {
    tests_again: each(true, false),
    broadcasts: each(true, false),
    has_one_condition: each(true, false),
    is_endless: each(true, false),
  }

  rule = each(Rule.all)
  setting = Setting { rule, any_waiter: each(false, true), spurious: each(false, true) }
  is_safe = compare_searches(buffer.teams(), setting, 1_000_000) is :safe(_, _)

  // With one condition a signal may wake the wrong side, and the textbooks promise nothing.
  if buffer.has_one_condition and not buffer.broadcasts { return }
  is_if_enough = rule == :hoare and not buffer.broadcasts and not setting.spurious
  expect is_safe == (buffer.tests_again or is_if_enough)
}
