// Programs that several tests of the commands use.

pub const lost_signal: List<Str> = [
  `monitor room { condition news }`,
  `thread waiter { enter room { wait news } }`,
  `thread messenger { enter room { signal news } }`,
]

pub const three_waiters: List<Str> = [
  `monitor m { condition c }`,
  `thread t[3] { enter m { wait c } }`,
  `thread boss { enter m { signal c; broadcast c } }`,
]

// The boss clears `go` just after its signal, so the worker only sees it if it gets in at once.
pub const pulse: List<Str> = [
  `var done = 0`,
  `monitor m { var go; var asleep; condition c }`,
  `thread worker {`,
  `  enter m { asleep = 1; while not go { wait c } }`,
  `  done = 1`,
  `}`,
  `thread boss {`,
  `  var sent = 0`,
  `  while not sent { enter m { if asleep { go = 1; signal c; go = 0; sent = 1 } } }`,
  `  while not done { }`,
  `}`,
]

// Each thread raises its flag, and then runs `spin` to wait for the other's to drop.
pub fn flags(spin: Str = `while wants[1 - me] { }`) -> List<Text> {
  [`var wants[2]`, `thread t[2] {`, `  wants[me] = true`, "  {spin}", `  wants[me] = false`, `}`]
}

// Each thread takes a ticket and waits for its turn, and then passes the turn on with `wake`.
pub fn ticket_lock(wake: Str) -> List<Text> {
  [
    `monitor m { var next; var serving; condition turn }`,
    `thread t[3] {`,
    `  var mine`,
    `  enter m {`,
    `    mine = next`,
    `    next = next + 1`,
    `    while mine != serving { wait turn }`,
    `  }`,
    "  enter m \{ serving = serving + 1; {wake} turn }",
    `}`,
  ]
}

// Two threads take 40 turns each, and then each runs its own last statements. `padding` lengthens
// their names, which makes a long schedule out of a few steps.
pub fn ping_pong(
  padding: Size,
  declarations: Str = "",
  a_last: Str = "",
  b_last: Str = "",
) -> Text {
  suffix = "_".repeat(padding)
  "semaphore ping = 1 semaphore pong = 0 {declarations}\n"
    + "thread a{suffix} \{ repeat 40 \{ down ping; up pong } {a_last} }\n"
    + "thread b{suffix} \{ repeat 40 \{ down pong; up ping } {b_last} }\n"
}
