# Notes

## Open questions about the spec
- **What does "ready" promise a signaled waiter?** Nothing here: under Mesa's rule it has to enter
  again in a step of its own, so any thread may get in first, even the signaler.
- **What happens to a signaler that hands the monitor over?** It waits in an urgent queue, which is
  served before the entry queue, as in Hoare's paper.
- **Who is first in a queue?** Always the thread that has waited longest. There are no spurious
  wake-ups.

## Rules that must always hold
1. At most one thread is active inside a monitor.
2. A signal with no waiter is lost. With one, it hands the monitor over at once or only makes the
   waiter ready, as the chosen rule says.
3. A semaphore keeps its exact count: no `up` is lost, and no thread gets through without one.
4. No thread vanishes from a queue, or waits for a monitor or a semaphore that's free.
5. Deadlock is declared exactly when unfinished threads remain and none can move.
6. The same program, rule and schedule or seed always give the same run.
7. A program is never called correct if some schedule breaks it, and a schedule that's said to
   break it does.
