test "passes need a step for each gate and member, and take nothing" {
  budget = Budget(10)
  expect budget.allows_passes([4, 6]) and not budget.allows_passes([4, 7])
  expect not Budget(Int.max_value()).allows_passes([Int.max_value(), 1])
}

test "a stage's own budget starts with what's left, and leaves that alone" {
  var budget = Budget(10)
  budget.spend(3)
  var own = budget.for_own_stage()
  own.spend(7)
  expect own.spend(1) fails OutOfBudget {}
  expect budget.left == 7
}
