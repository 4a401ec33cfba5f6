# Notes

## Rules that must always hold
1. At most one thread is active inside a monitor, with any options.
2. A signal with no waiter is lost. With one, it hands the monitor over at once or only makes the
   waiter ready, as the chosen rule says.
3. A semaphore keeps its exact count: no `up` is lost, and no thread gets through without one.
4. No thread vanishes from a queue, or waits for a monitor or a semaphore that's free.
5. Deadlock is declared exactly when unfinished threads remain and none can move, and luck is never
   counted on. `--any-waiter` and `--spurious` let more states be reached, but whether one is a
   deadlock, is settled or has a stuck thread is judged only by steps that need no option.
6. The same program, rule, options and schedule or seed always give the same run, which prints the
   same in a later release too.
7. A program is never called safe if some schedule breaks it or leaves a thread stuck, as README.md
   defines that. This holds whether the thread spins with `while` or with `break`, and whether the
   schedule uses all of the options that were given, some or none.
8. A schedule that's said to break a program does. After one that's said to leave threads stuck, no
   steps that need no option let a listed thread get on. The command that's printed replays the
   schedule, with its options.
9. After a `break`, a thread runs no more of that loop until it comes to the loop afresh. It only
   leaves the monitors that it entered inside the loop, and it keeps any others.
10. "It relies on none of these assumptions" is said only of a program that's safe under both rules,
    with any options.

## Other rules that a user would notice

### Queues and monitors
- Queues are first come, first served. `--any-waiter` changes that only for a `signal`.
- Under mesa, a signaled waiter enters again in a step of its own, so even the signaler may get in
  first. Waking with no signal and entering is one step too, which never fails.
- Under hoare, a signaler waits in an urgent queue, which is served before the entry queue. A
  broadcast gives the monitor to each waiter in turn, ahead of the urgent queue.
- Blocks of different monitors may nest, and a `wait` gives up only its condition's monitor.
  Entering a monitor from inside its own block is refused.

### The language
- A thread keeps its monitors for a `break` itself. It then leaves those that it entered inside the
  loop, innermost first, each at the line of its block's `}`.
- A `break` that's in no loop is a mistake in the program's text, even where it could never run.
  Statements straight after a `break` are allowed, and never run. The word can't be a name.
- No name may hide another, even a monitor's. Different threads may use the same local names.
- Sizes, initial values outside threads, and the count of a `repeat` are constants. Arrays can't be
  declared inside a thread.
- Division rounds down, comparisons chain as in `0 <= x < N`, and `and` and `or` stop early.
  Overflow is an error.
- An array has at most 1,000,000 items, and nesting is at most 100 deep, so that a slip gets a
  message and not a crash.
- A line ends at LF, CR LF or a CR alone.

### Schedules
- A run ends at its first failure, even if the schedule goes on. A chosen thread that's blocked or
  finished ends it with exit code 2, unless it's a waiter that `--spurious` lets wake.
- `boss@t.2` may name the longest waiter, but a printed schedule has `@` only where the longest is
  passed over. `@` with any count, even 1, is bad input. A `signal` whose index is bad wakes nobody,
  so with `@` it "can't wake". If `boss` is blocked or has finished, the run says that instead.

### Searches
- A schedule that `compare` prints for a failure is as short as any that fails. A seed's run may be
  longer.
- Of two schedules that are as short, `compare` tries the thread that moved last, and then the others
  in the order declared, with waiters that may wake among them. A signal's waiters are tried longest
  first.
- When the states don't fit, `compare` tries seeds for 5,000 steps each, and then follows seeds to
  their ends. Each round takes about as many steps as there was room for states.
- A `while` whose test is constant and false begins no turn, so a thread doesn't get on there.

### What's printed
- Stuck threads are listed in the order declared. One that's blocked where the schedule ends says
  what it waits for, and any other says `spins`.
- Of a safe program, `compare` and `assumptions` say so if no schedule finishes, not even one that
  uses the options.
- `assumptions` says "It relies on …" even if the setting that it's compared with is undecided, and
  "Some schedules weren't tried" follows. `compare` says "may be" there.
- In a command that `compare` prints, a file's name that can't be shown as it is gets `$'…'` quotes,
  which bash and zsh read.
- If the output can't be written, the exit code is 4, or 141 for a closed pipe.
