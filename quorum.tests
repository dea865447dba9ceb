test "what's left of a vote is encoded for each side" {
  var tally = Tally(at_least(3, members(["a", "b", "c", "d", "e"])))
  tally.record("b", :yes)
  waiting = [0, 2, 3, 4].map(number => Term { weight: 1, formula: :member(number) })
  expect tally.formula_for(:yes, tally.members) == gate(2, waiting)
  expect tally.formula_for(:no, tally.members) == gate(3, waiting)
}

test "the order that parts are listed in doesn't change the formula" {
  forward = Tally(majority(members(["a", "b", "c"])))
  backward = Tally(majority(members(["c", "b", "a"])))
  expect forward.formula_for(:yes, forward.members) == backward.formula_for(:yes, forward.members)
}
