# Reviews

## 2027-01-08, after `break` was added

**No bug found.**

### What was tried
- A new model, which walks the syntax tree and has no jumps, against the built tool on 26,000 random
  programs. Of those, 10,000 had `break`, among nested loops, `else if` and two monitors. Under both
  rules and each mix of options, they agreed on every step's line and the values in a seeded run. In
  52,000 searches they agreed on the verdict, the length of the shortest schedule and the stuck
  threads, and 2,600 printed commands replayed to the same state.
- `break` in no loop, as a name, in a comment or a message, and between `down` and `up`.
- Arithmetic at the ends of 64 bits, nesting at its limit and far past it, a chain of 100,000
  `else if`, CR LF, a byte-order mark, and messages that aren't ASCII.
- An empty file, a folder, a pipe, text that isn't UTF-8, and the tool's own output as a program.
- The ends of `--seed`, `--steps`, `--memory` and a schedule's counts, and a million threads,
  variables, semaphores and conditions.

### For the owner to decide
Each of these is as README.md or NOTES.md says, but could mislead a student or hold one up.

1. **A spin that's written with `break` is called safe, even if it can hang for good.** This is
   `examples/flags.wake`, which is reported as stuck, with its `while` rewritten:

       var wants[2]
       thread t[2] {
         wants[me] = true
         loop { if not wants[1 - me] { break } }
         wants[me] = false
       }

   After `t.0,t.1`, neither thread can ever leave its loop. `compare` says "The program is safe under
   both rules" and exits with 0. Other schedules do finish, so there's no note either. This is the
   first open question in NOTES.md. Should a `loop` with a `break` of its own count as endless?

2. **`assumptions` doesn't say that no schedule finishes.** For
   `var ready thread t { loop { if ready { break } } } finally assert false`, it prints five `safe`
   lines and "It relies on none of these assumptions", though the final assertion is never reached.
   `compare` adds "No schedule finishes, either: it runs forever." Should `assumptions` too?

3. **"It relies on none of these assumptions" can be said of a program that an option breaks.** If
   mesa is safe, the options aren't tried under hoare. This program gets that sentence and exit code
   0, yet `compare --any-waiter` finds that it fails under hoare at step 14. Should they be tried?

       monitor m { var n; var go; var done; condition c }
       thread a { enter m { n = 1; while not go { wait c } } }
       thread b { enter m { if n == 1 and not go { n = 2; while not go { wait c }; assert done } } }
       thread s { enter m { go = true; signal c; done = true; broadcast c } }

4. **A race between two reads in one statement isn't found,** since they happen in the same step.
   `var a = 1 var b thread w { b = 1; a = 0 } thread r { assert b or a }` is called safe, but with
   `var l = b; assert l or a` it's broken. NOTES.md has the rule, while README.md, which students
   read, only says that a statement is one step. Should it warn of this?

5. **`--memory` is the only limit on a search, and many spinning threads make it slow.** `compare`
   took about 4 minutes to say "Undecided" of this program, and 19 s with 10 threads for the 100:
   `var stop var n thread t[100] { while not stop { } } thread b { loop { n = n + 1 } }`.
   It prints nothing while it searches. Should it show progress, or have a limit on time?
