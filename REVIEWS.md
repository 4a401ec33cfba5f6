# Reviews

## 2027-01-08, after `break` was added

**No bug found.**

### What was tried
- A new model, which walks the syntax tree and has no jumps, against the built tool on 26,000 random
  programs. Of those, 10,000 had `break`, among nested loops, `else if` and two monitors. Under both
  rules and each mix of options, they agreed on every step's line and the values in a seeded run. In
  52,000 searches they agreed on the verdict, the length of the shortest schedule and the stuck
  threads, and 2,600 printed commands replayed to the same state.
- `break` in no loop, as a name, in a comment or a message, and between `down` and `up`.
- Arithmetic at the ends of 64 bits, nesting at its limit and far past it, a chain of 100,000
  `else if`, CR LF, a byte-order mark, and messages that aren't ASCII.
- An empty file, a folder, a pipe, text that isn't UTF-8, and the tool's own output as a program.
- The ends of `--seed`, `--steps`, `--memory` and a schedule's counts, and a million threads,
  variables, semaphores and conditions.

### For the owner to decide
Each of these is as README.md or NOTES.md says, but could mislead a student or hold one up.

1. **A spin that's written with `break` is called safe, even if it can hang for good.** This is
   `examples/flags.wake`, which is reported as stuck, with its `while` rewritten:

       var wants[2]
       thread t[2] {
         wants[me] = true
         loop { if not wants[1 - me] { break } }
         wants[me] = false
       }

   After `t.0,t.1`, neither thread can ever leave its loop. `compare` says "The program is safe under
   both rules" and exits with 0. Other schedules do finish, so there's no note either. This is the
   first open question in NOTES.md. Should a `loop` with a `break` of its own count as endless?

2. **`assumptions` doesn't say that no schedule finishes.** For
   `var ready thread t { loop { if ready { break } } } finally assert false`, it prints five `safe`
   lines and "It relies on none of these assumptions", though the final assertion is never reached.
   `compare` adds "No schedule finishes, either: it runs forever." Should `assumptions` too?

3. **"It relies on none of these assumptions" can be said of a program that an option breaks.** If
   mesa is safe, the options aren't tried under hoare. This program gets that sentence and exit code
   0, yet `compare --any-waiter` finds that it fails under hoare at step 14. Should they be tried?

       monitor m { var n; var go; var done; condition c }
       thread a { enter m { n = 1; while not go { wait c } } }
       thread b { enter m { if n == 1 and not go { n = 2; while not go { wait c }; assert done } } }
       thread s { enter m { go = true; signal c; done = true; broadcast c } }

4. **A race between two reads in one statement isn't found,** since they happen in the same step.
   `var a = 1 var b thread w { b = 1; a = 0 } thread r { assert b or a }` is called safe, but with
   `var l = b; assert l or a` it's broken. NOTES.md has the rule, while README.md, which students
   read, only says that a statement is one step. Should it warn of this?

5. **`--memory` is the only limit on a search, and many spinning threads make it slow.** `compare`
   took about 4 minutes to say "Undecided" of this program, and 19 s with 10 threads for the 100:
   `var stop var n thread t[100] { while not stop { } } thread b { loop { n = n + 1 } }`.
   It prints nothing while it searches. Should it show progress, or have a limit on time?

## 2027-01-08, a second look, where the first review didn't go

**One bug found, in speed.** No wrong answer or crash was seen.

### Bug: `run` takes minutes, where seconds would do, if there are thousands of threads
The input is the textbook's counter with a lock, run as `wakeup run counter.wake -q`:

    var x
    semaphore m = 1
    thread t[2000] { repeat 500 { down m; x = x + 1; up m } }

**The right answer** is `x = 1000000` within a few seconds. The run has about 5 million steps however
the work is shared out, and each changes at most two threads. With `-q`, no queue is printed. A plain
Python simulation of 1,000 of these threads takes 5 s. Arrays may have up to 1,000,000 threads, and
neither README.md nor NOTES.md warns that a run slows down with them.

**What it did:** it printed nothing for over 3 minutes, and then gave the right count. These times
are from a release build:

| Threads | `repeat` | Steps | Time |
|-|-|-|-|
| 10 | 100,000 | 5,000,010 | 1 s |
| 100 | 10,000 | 5,000,100 | 11 s |
| 1,000 | 1,000 | 5,001,000 | 78 s |
| 2,000 | 500 | 5,002,000 | 197 s |
| 10,000 | 100 | | not done after 7 minutes |

It's as slow with a monitor, or with no lock:
- `monitor m { var x } thread t[1000] { repeat 1000 { enter m { x = x + 1 } } }` took 96 s.
- `var x thread t[100000] { x = x + 1 }` took 93 s, for only 200,000 steps. With 1,000,000 threads,
  the first 2,000 of its 2,000,000 steps took 16 s.

This is a single run, and not the slow search in item 5 above.

### What else was tried
- Every line of a run's steps, queues and ending, against a new model, on 8,000 random programs with
  chosen schedules. They had arrays of semaphores and conditions, indexes that change during a wait,
  and waits on the outer of two monitors, under both rules and each mix of options. All agreed.
- 30,000 damaged copies of the examples. None crashed, and each refusal gave a line and column.
  Those about an unexpected or undeclared word pointed at that word.
- Readers and writers, Dekker's and Hyman's locks, philosophers in a monitor, and the nested monitor
  deadlock, which all got the textbook's verdict. README.md's four commands print what it shows.
- Repeated and misspelled options, file names that a shell would expand, numbers such as `0x10` and
  `010`, and messages with joiners, tabs or a backslash.
- Real memory use at the default `--memory` of 256. It was 217 to 319 MB, with small states or huge
  ones, and 479 MB with a million threads.

### For the owner to decide
The five items above are still open, and these follow on from them.

6. **`compare` can miss a failure that a plain `run` finds at once.** Of
   `var x thread t[2] { repeat 1000000 { x = x + 1 } } finally assert x == 2000000`, it says "No failure
   was found, but some schedules weren't tried", and exits with 3. `run -q` fails the assertion in
   0.4 s. NOTES.md gives the limit on a round of seeds, and this run is longer. Should the message
   suggest `run` as well as more memory?

7. **A search that's interrupted loses the verdicts that it had, if its output goes to a file.** Take
   item 5's program with 10 threads. On a terminal, `assumptions --memory 64` shows its first line
   after 3 s. Sent to a file, and interrupted after 8 s as by Ctrl-C, it leaves the file empty. Many
   tools hold their output like this. Should each verdict be written as soon as it's known?
