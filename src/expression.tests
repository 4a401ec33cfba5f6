test Operator.apply {
  :divide, 7, 2     => 3
  :divide, -7, 2    => -4
  :divide, 7, -1    => -7
  :remainder, -1, 5 => 4
}

test "arithmetic is exact, or else a fault" (operator: Operator, left: Int, right: Int) {
  result = operator.apply(left, right) catch fault {
    expect fault == if right == 0 { :division_by_zero } else { :overflow }
    return
  }

  match operator {
    :add => expect result == i128(left) + right
    :subtract => expect result == i128(left) - right
    :multiply => expect result == i128(left) * right
    :divide => expect i128(result) * right + Operator.remainder.apply(left, right) == left
    :remainder => expect if right > 0 { 0 <= result < right } else { right < result <= 0 }
  }
}

expect Operator.divide.apply(Int.min_value(), -1) fails :overflow
expect Operator.remainder.apply(Int.min_value(), -1) == 0

test "an index can't reach a neighboring variable" {
  slots = Slots { name: "a", first: 1, array_size: 2 }
  memory = Memory { shared: [10, 11, 12, 13], local: [] }
  expect Reference { slots, index: :number(1) }.slot(memory) == 2
  expect Reference { slots, index: :number(each(-1, 2)) }.slot(memory) fails :bad_index(_, _)
}
