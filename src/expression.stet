// Expressions, and their values. Every value is a whole number, and any but 0 counts as true.

// A name for one variable, semaphore or condition, or for an array of them. All those of one kind
// are numbered in a row, and this name's begin at `first`.
pub data Slots { name: Text, first: Size, array_size: Size? = none }

// Picks one of a name's slots. It has an index exactly if the name is an array's.
pub data Reference { slots: Slots, index: Expr? = none }

// A monitor's variables are guarded. They're stored with the shared ones.
pub type Storage = shared | guarded | local
pub data Variable { storage: Storage, reference: Reference }

pub table Operator | symbol: Str {
  add              | "+"
  subtract         | "-"
  multiply         | "*"
  divide           | "/"
  remainder        | "%"
}

pub table Comparison | symbol: Str {
  equal              | "=="
  unequal            | "!="
  less               | "<"
  at_most            | "<="
  greater            | ">"
  at_least           | ">="
}

// A run of operators is a list, so a tree is only as deep as its brackets.
pub type Expr =
  | number(Int)
  | variable(Variable)
  | negation(Expr)
  | arithmetic(Expr, List<(Operator, Expr)>)
  | comparisons(Expr, List<(Comparison, Expr)>)
  | all_of(List<Expr>)
  | any_of(List<Expr>)

// What one thread can see.
pub data Memory { shared: [Int], local: [Int] }

pub type Fault = overflow | division_by_zero | bad_index(Slots, Int)

pub fn Fault.message(self) -> Text {
  match self {
    :overflow => "a number doesn't fit in 64 bits"
    :division_by_zero => "division by zero"
    :bad_index(slots, index) => "there's no {slots.name}[{index}], as its size is {slots.size()}"
  }
}

pub fn Slots.size(self) -> Size { @array_size else 1 }

pub fn Memory.cells(self, storage: Storage) -> [Int] {
  match storage {
    :shared | :guarded => @shared
    :local => @local
  }
}

// Division rounds down, so that `(me - 1) % 5` is a neighbor's number even when `me` is 0.
fn Operator.apply(self, left: Int, right: Int) -> Int {
  if self is :divide | :remainder and right == 0 { fail Fault.division_by_zero }
  result: Int? = match self {
    :add => left.checked_add(right)
    :subtract => left.checked_sub(right)
    :multiply => left.checked_mul(right)
    :divide => if right == -1 { left.checked_mul(-1) } else { left.floor_div(right) }
    :remainder => left.floor_mod(right)
  }

  result else fail Fault.overflow
}

fn Comparison.holds(self, left: Int, right: Int) -> Bool {
  match self {
    :equal => left == right
    :unequal => left != right
    :less => left < right
    :at_most => left <= right
    :greater => left > right
    :at_least => left >= right
  }
}

pub fn Reference.slot(self, memory: Memory) -> Size {
  expr = @index else return @slots.first
  index = expr.value(memory)
  if not 0 <= index < @slots.size() { fail Fault.bad_index(@slots, index) }
  @slots.first + index
}

pub fn Expr.is_true(self, memory: Memory) -> Bool { @value(memory) != 0 }

pub fn Expr.value(self, memory: Memory) -> Int {
  match self {
    :number(number) => number
    :variable(variable) => memory.cells(variable.storage)[variable.reference.slot(memory)]
    :negation(inner) => Int(not inner.is_true(memory))
    :arithmetic(first, rest) => {
      var total = first.value(memory)
      for (operator, operand) in rest { total = operator.apply(total, operand.value(memory)) }
      total
    }
    :comparisons(first, rest) => {
      var left = first.value(memory)
      for (comparison, operand) in rest {
        right = operand.value(memory)
        if not comparison.holds(left, right) { return 0 }
        left = right
      }

      1
    }
    :all_of(parts) => Int(parts.all(part => part.is_true(memory)))
    :any_of(parts) => Int(parts.any(part => part.is_true(memory)))
  }
}

// Every variable that's named, including those in an index.
pub fn Expr.variables(self) -> List<Variable> {
  match self {
    :number(_) => []
    :variable(variable) => [variable] + variable.reference.index_variables()
    :negation(inner) => inner.variables()
    :arithmetic(first, rest) => first.variables() + rest.flat_map(((_, part)) => part.variables())
    :comparisons(first, rest) => first.variables() + rest.flat_map(((_, part)) => part.variables())
    :all_of(parts) | :any_of(parts) => parts.flat_map(part => part.variables())
  }
}

pub fn Reference.index_variables(self) -> List<Variable> {
  if @index is some(index) { index.variables() } else { [] }
}
