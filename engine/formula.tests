fn term(weight: Weight, take formula: Formula) -> Term { Term { weight, formula } }

fn two_of_three() -> Formula { gate(2, [0, 1, 2].map(member => term(1, :member(member)))) }

test "a gate is settled once its need is met or out of reach" {
  vote = each(true, false)
  expect two_of_three().given(0, vote).given(2, vote) == :settled(vote)
}

test "different votes that leave the same position give equal formulas" {
  expect two_of_three().given(0, true).given(1, false)
    == two_of_three().given(0, false).given(1, true)
}

test "a vote is applied wherever its member appears" {
  both = gate(2, [term(1, :member(0)), term(1, two_of_three())])
  expect both.given(0, false) == :settled(false)
  expect both.given(0, true).given(1, true) == :settled(true)
}

test "a term that weighs nothing is dropped" {
  expect gate(1, [term(0, :member(0)), term(1, :member(1))]) == gate(1, [term(1, :member(1))])
}

test "the first of the heaviest terms is decided first" {
  formula = gate(4, [term(1, :member(5)), term(3, two_of_three()), term(3, :member(4))])
  expect formula.heaviest_member() == 0 and formula.first_member() == 5 and formula.size() == 7
}

test "a term is required just when the others weigh too little without it" {
  terms = [term(5, two_of_three()), term(3, :member(3)), term(4, :member(4))]
  expect gate(7, terms) is :gate(loose) and loose.required_weight() == 6
  expect gate(8, terms) is :gate(tight) and tight.required_weight() == 5
}

test "only a lone term can stand in for its gate" {
  expect sole_formula([term(2, two_of_three())]) == two_of_three()
  expect sole_formula([term(1, :member(0)), term(1, :member(1))]) is none
}

test "a need is rounded up to whole terms" {
  expect evened(gate(each(3, 4), [0, 1, 2].map(member => term(2, :member(member)))))
    == two_of_three()
}
