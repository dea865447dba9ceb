// A gate over the members from..to, who all weigh the same.
fn threshold(need: Int, from: Int, to: Int) -> Formula {
  gate(need, List.filled_by(to - from, at => Term { weight: 1, formula: :member(from + at) }))
}

test "two groups of four out of five share three" {
  expect must_share(threshold(4, 0, 5), threshold(4, 0, 5)) == threshold(3, 0, 5)
}

test "members of only one formula lessen what has to be shared" {
  expect must_share(threshold(4, 0, 5), threshold(4, 1, 6)) == threshold(2, 1, 5)
  expect must_share(threshold(2, 0, 3), threshold(2, 2, 5)) == :settled(true)
}

test "a term that both groups need is shared in the same way" {
  nested = gate(2, [0, 3, 6].map(from => Term { weight: 1, formula: threshold(2, from, from + 3) }))
  expect must_share(nested, nested)
    == gate(1, [0, 3, 6].map(from => Term { weight: 1, formula: threshold(1, from, from + 3) }))
}
