# Notes

## Open questions about the spec
None.

## Rules that must always hold
1. At most one thread is active inside a monitor, with any options.
2. A signal with no waiter is lost. With one, it hands the monitor over at once or only makes the
   waiter ready, as the chosen rule says.
3. A semaphore keeps its exact count: no `up` is lost, and no thread gets through without one.
4. No thread vanishes from a queue, or waits for a monitor or a semaphore that's free.
5. Deadlock is declared exactly when unfinished threads remain and none can move. A waiter that
   could only wake with no signal doesn't count as able to move.
6. The same program, rule, options and schedule or seed always give the same run.
7. A program is never called correct if some schedule breaks it, and a schedule that's said to
   break it does. The command that's printed replays it, with its options.
8. A program is never called safe if some schedule leaves a thread stuck, as README.md defines it,
   whether it spins with `while` or with `break`.
9. After a schedule that's said to leave threads stuck, no steps that need no option let a listed
   thread get on.
10. Luck is never counted on. `--any-waiter` and `--spurious` let more states be reached, but whether
    one is a deadlock, is settled or has a stuck thread is judged only by steps that need no option.
11. A program that's broken or stuck without an option is never called safe with it.
12. After a `break`, a thread runs no more of that loop until it comes to the loop afresh. It only
    leaves the monitors that it entered inside the loop, and it keeps any others.
13. No change to the tool alters what a `run` prints, for any seed or schedule.
14. "It relies on none of these assumptions" is said only of a program that's safe under both rules,
    with any options.

## Other rules that a user would notice
- Under mesa, a signaled waiter has to enter again in a step of its own, so any thread may get in
  first, even the signaler.
- Under hoare, a signaler waits in an urgent queue, which is served before the entry queue.
- Queues are first come, first served. `--any-waiter` changes that only for a `signal`, and the
  waiters that it passes over keep their order.
- With `--spurious`, a waiter that wakes with no signal leaves its queue and enters like a newcomer,
  in one step that never fails. While it waits, it isn't listed as ready.
- `boss@t.2` may name the longest waiter, but a printed schedule has `@` only where the longest is
  passed over. `@` with any count, even 1, is bad input. A `signal` whose index is bad wakes nobody,
  so with `@` it "can't wake". If `boss` is blocked or has finished, the run says that instead.
- Of two schedules that are as short, `compare` tries the thread that moved last, and then the others
  in the order declared, with waiters that may wake among them. A signal's waiters are tried longest
  first.
- An `up` gives its unit straight to the first waiter, so a later `down` can't take it.
- Under hoare, a broadcast gives the monitor to each waiter in turn, ahead of the urgent queue.
- Blocks of different monitors may nest, and a `wait` gives up only its condition's monitor.
  Entering a monitor from inside its own block is refused.
- A thread keeps its monitors for a `break` itself. It then leaves those that it entered inside the
  loop, innermost first, each at the line of its block's `}`.
- A `repeat` that a thread broke out of starts from its first turn the next time. Statements straight
  after a `break` are allowed, and never run.
- A `break` that's in no loop is a mistake in the program's text, even where it could never run.
  The word can't be a name, and there's no `continue`.
- All the reads in one statement happen in the same step.
- `compare` reports a failure or a deadlock even if getting stuck takes fewer steps. Of a safe
  program, it and `assumptions` say so if no schedule finishes, not even one that uses the options.
- `assumptions` says "It relies on …" even if the setting that it's compared with is undecided, and
  "Some schedules weren't tried" follows. `compare` says "may be" there.
- Every stuck thread is listed, and no other, in the order declared. One that's blocked where the
  schedule ends says what it waits for, and any other says `spins`.
- A `while` whose test is constant and false begins no turn, so a thread doesn't get on there.
- A run ends at its first failure, even if the schedule goes on. A chosen thread that's blocked or
  finished ends it with exit code 2, unless it's a waiter that `--spurious` lets wake.
- A schedule that `compare` prints for a failure is as short as any that fails. A seed's run may be
  longer.
- When the states don't fit, `compare` tries seeds for 5,000 steps each, and then follows seeds to
  their ends. Each round takes about as many steps as there was room for states.
- A line ends at LF, CR LF or a CR alone.
- In a command that `compare` prints, a file's name that can't be shown as it is gets `$'…'` quotes,
  which bash and zsh read.
- No name may hide another, even a monitor's. Different threads may use the same local names.
- Sizes, initial values outside threads, and the count of a `repeat` are constants. Arrays can't be
  declared inside a thread.
- Division rounds down, comparisons chain as in `0 <= x < N`, and `and` and `or` stop early.
  Overflow is an error.
- An array has at most 1,000,000 items, and nesting is at most 100 deep, so that a slip gets a
  message and not a crash.
- If the output can't be written, the exit code is 4, or 141 for a closed pipe.
