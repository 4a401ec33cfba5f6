// Expressions, from the operators that bind least to those that bind most.
part of parser

fn Parser.expression(edit self) -> Expr {
  var parts: List<Expr> = [@conjunction()]
  while @tokens.eat("or") { parts.push(@conjunction()) }
  if parts.size == 1 { parts.remove(0) } else { :any_of(parts) }
}

fn Parser.conjunction(edit self) -> Expr {
  var parts: List<Expr> = [@negation()]
  while @tokens.eat("and") { parts.push(@negation()) }
  if parts.size == 1 { parts.remove(0) } else { :all_of(parts) }
}

fn Parser.negation(edit self) -> Expr {
  max_depth max_nesting

  if @tokens.eat("not") { :negation(@negation()) } else { @comparisons() }
}

fn Parser.comparisons(edit self) -> Expr {
  first = @sum()
  var rest = List<(Comparison, Expr)>()
  while Comparison.all.first_where(each => each.symbol == @tokens.peek().text) is some(comparison) {
    _ = @tokens.next()
    rest.push((comparison, @sum()))
  }

  if rest.is_empty() { first } else { :comparisons(first, rest) }
}

fn Parser.eat_operator(edit self, choices: [Operator]) -> Operator? {
  for operator in choices {
    if @tokens.eat(operator.symbol) { return operator }
  }

  none
}

fn Parser.sum(edit self) -> Expr {
  first = @product()
  var rest = List<(Operator, Expr)>()
  while @eat_operator([:add, :subtract]) is some(operator) { rest.push((operator, @product())) }
  if rest.is_empty() { first } else { :arithmetic(first, rest) }
}

fn Parser.product(edit self) -> Expr {
  first = @operand()
  var rest = List<(Operator, Expr)>()
  while @eat_operator([:multiply, :divide, :remainder]) is some(operator) {
    rest.push((operator, @operand()))
  }

  if rest.is_empty() { first } else { :arithmetic(first, rest) }
}

fn Parser.operand(edit self) -> Expr {
  max_depth max_nesting

  if @tokens.eat("-") { return :arithmetic(:number(0), [(:subtract, @operand())]) }
  if @tokens.eat("true") { return :number(1) }
  if @tokens.eat("false") { return :number(0) }
  if @tokens.eat("(") {
    inner = @expression()
    @tokens.demand(")")
    return inner
  }

  if @body is not none and @tokens.eat("me") { return :variable(local_variable("me", 0)) }

  token = @tokens.peek()
  if token.kind == :number {
    number = token.text.to_int() else fail @tokens.expected("a whole number that fits in 64 bits")
    _ = @tokens.next()
    return :number(number)
  }

  match @known_name("a value") {
    :constant(number) => :number(number)
    :variable(storage, slots) => :variable(Variable { storage, reference: @reference(slots) })
    else => fail @tokens.error_at(token, "`{token.text}` isn't a variable or a constant")
  }
}

// Reads the index that follows the name of an array.
fn Parser.reference(edit self, slots: Slots) -> Reference {
  token = @tokens.peek()
  if slots.array_size is none {
    if token.text == "[" {
      fail @tokens.error_at(token, "`{slots.name}` isn't an array")
    }

    return Reference { slots }
  }

  if not @tokens.eat("[") {
    fail @tokens.expected("an index for the array `{slots.name}`")
  }

  index = @expression()
  @tokens.demand("]")
  Reference { slots, index }
}

// Reads an expression whose value is known before the program runs.
fn Parser.constant(edit self) -> Int {
  start = @tokens.peek()
  expr = @expression()
  if expr.variables().first() is some(variable) {
    name = variable.reference.slots.name
    fail @tokens.error_at(start, "this has to be a constant, so it can't use `{name}`")
  }

  expr.value(Memory { shared: [], local: [] }) catch fault {
    fail @tokens.error_at(start, fault.message())
  }
}
