// Programs in the form that the model runs, and their text for the real parser.

// `x` and `a` are shared, and each monitor guards one variable.
pub type Name = x | a(Value) | guarded(monitor: Int) | local(Int)

pub type Value =
  | number(Int)
  | me
  | of(Name)
  | plus(Value, Value)
  | modulo(Value, Int)
  | equal(Value, Value)
  | less(Value, Value)
  | both(Value, Value)
  | opposite(Value)

// One line of a thread. Semaphores and conditions are in arrays of two, and a Value is the index.
// The semaphores of array 0 start at 0, and those of array 1 start at 1.
pub type Op =
  | declare(local: Int, Value)
  | set(Name, Value)
  | check(Value)
  | down(array: Int, Value)
  | up(array: Int, Value)
  | enter(monitor: Int)
  | leave(monitor: Int)
  | wait(monitor: Int, Value)
  | signal(monitor: Int, Value)
  | broadcast(monitor: Int, Value)
  | begin_if(Value)
  | begin_else
  | begin_while(Value)
  | begin_loop
  | begin_repeat(Int)
  | break_out
  | end

// One thread, or an array of them.
pub data Team { ops: List<Op>, size: Int = 1 }

const declarations = `var x var a[2] semaphore s0[2] = 0 semaphore s1[2] = 1 `
  + `monitor m0 { var g0 condition c0[2] } monitor m1 { var g1 condition c1[2] } `
  + `finally assert x != 3`

fn Name.written(self) -> Text {
  match self {
    :x => "x"
    :a(index) => "a[{index.written()}]"
    :guarded(monitor) => "g{monitor}"
    :local(local) => "v{local}"
  }
}

fn Value.written(self) -> Text {
  match self {
    :number(number) => "{number}"
    :me => "me"
    :of(name) => name.written()
    :plus(left, right) => "({left.written()} + {right.written()})"
    :modulo(left, right) => "({left.written()} % {right})"
    :equal(left, right) => "({left.written()} == {right.written()})"
    :less(left, right) => "({left.written()} < {right.written()})"
    :both(left, right) => "({left.written()} and {right.written()})"
    :opposite(inner) => "(not {inner.written()})"
  }
}

fn Op.written(self) -> Text {
  match self {
    :declare(local, value) => "var v{local} = {value.written()}"
    :set(name, value) => "{name.written()} = {value.written()}"
    :check(value) => "assert {value.written()}"
    :down(array, index) => "down s{array}[{index.written()}]"
    :up(array, index) => "up s{array}[{index.written()}]"
    :enter(monitor) => "enter m{monitor} \{"
    :wait(monitor, index) => "wait c{monitor}[{index.written()}]"
    :signal(monitor, index) => "signal c{monitor}[{index.written()}]"
    :broadcast(monitor, index) => "broadcast c{monitor}[{index.written()}]"
    :begin_if(test) => "if {test.written()} \{"
    :begin_else => "} else \{"
    :begin_while(test) => "while {test.written()} \{"
    :begin_loop => "loop \{"
    :begin_repeat(times) => "repeat {times} \{"
    :break_out => "break"
    :leave(_) | :end => "}"
  }
}

// The line of the text at which a team's first op stands.
pub fn first_line(teams: [Team], team: Int) -> Int { 3 + teams[..team].sum(it => it.ops.size + 2) }

pub fn source_of(teams: [Team]) -> Text {
  var source = "{declarations}\n"
  for number, team in teams {
    size = if team.size == 1 { "" } else { "[{team.size}]" }
    source.add("thread t{number}{size} \{\n")
    for op in team.ops { source.add("{op.written()}\n") }
    source.add("}\n")
  }

  source
}
