import ./machine { Move }
import ./schedule { Schedule }

// One plain step of each of these threads in turn.
pub fn schedule_of(threads: [Int]) -> Schedule {
  Schedule.of(threads.map(thread => Move { thread }))
}
