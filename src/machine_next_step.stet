// What a thread's next step is, and whether it would go wrong. Only claims use these. In each
// method, `self` is the state in which that step has yet to be taken.
part of machine

spec fn State.action_of(self, program: Program, thread: Int) -> Action? {
  (try @statement_at(program, thread)).action
}

// This is none for a thread that has finished, and for a number that isn't a thread's.
spec fn State.statement_at(self, program: Program, thread: Int) -> Statement? {
  code_of(program, thread).get((try @threads.get(thread)).at)
}

spec fn code_of(program: Program, thread: Int) -> [Statement] {
  number = program.threads.get(thread)?.body else return []
  body = program.bodies.get(number) else return []
  body.code
}

spec fn State.semaphore_named(self, thread: Int, reference: Reference) -> Semaphore? {
  @semaphores.get(try @slot_of(thread, reference))
}

// Whether a thread's next statement is a signal on a condition where `waiter` waits.
spec fn State.signals_to(self, program: Program, thread: Int, waiter: Int) -> Bool {
  @action_of(program, thread) is some(:signal(number, condition))
    and @slot_of(thread, condition) is some(slot)
    and @monitors.get(number) is some(monitor)
    and monitor.conditions.get(slot) is some(waiters)
    and waiters.has(waiter)
}

// Whether a thread's next step goes wrong.
pub spec fn State.goes_wrong(self, program: Program, thread: Int) -> Bool {
  action = @action_of(program, thread) else return false
  match action {
    :assertion(assertion) => not @meets(thread, assertion)
    :enter(_) | :leave(_) | :repeat(_, _, _) | :exit_loop(_, _) | :jump(_) => false
    :update(_, _) if @threads.get(thread)?.pending is not none => false
    :assign(target, value) | :update(target, value) =>
      @slot_of(thread, target.reference) is none or @value_of(thread, value) is none
    :branch(condition, _) => @value_of(thread, condition) is none
    :wait(monitor, _) if @monitors.get(monitor) is some(it) and it.signaled.has(thread) => false
    :wait(monitor, _) if @monitors.get(monitor) is some(it) and it.has_waiter(thread) => false
    :down(named) | :wait(_, named) | :signal(_, named) | :broadcast(_, named) =>
      @slot_of(thread, named) is none
    :up(named) => (@semaphore_named(thread, named)?.count else Int.max_value()) == Int.max_value()
  }
}

pub spec fn State.can_fail(self, program: Program) -> Bool {
  if @has_finished(program) { return not @meets_final_assertions(program) }
  any thread in 0..@threads.size { @can_move(program, thread) and @goes_wrong(program, thread) }
}

pub spec fn State.meets_final_assertions(self, program: Program) -> Bool {
  every final in program.final_assertions { @meets(none, final.0) }
}

spec fn State.meets(self, thread: Int?, assertion: Assertion) -> Bool {
  @value_of(thread, assertion.condition) is some(value) and value != 0
}

fn State.value_of(self, thread: Int?, expr: Expr) -> Int? {
  expr.value(@memory(thread)) catch _ { none }
}
