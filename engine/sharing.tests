// A gate over the members from..to, who all weigh the same.
fn threshold(need: Int, from: Int, to: Int, weight: Int = 1) -> Formula {
  gate(need, List.filled_by(to - from, at => Term { weight, formula: :member(from + at) }))
}

test "two groups of four out of five share three" {
  expect must_share(threshold(4, 0, 5), threshold(4, 0, 5)) == threshold(3, 0, 5)
}

test "members of only one formula lessen what has to be shared" {
  expect must_share(threshold(4, 0, 5), threshold(4, 1, 6)) == threshold(2, 1, 5)
  expect must_share(threshold(2, 0, 3), threshold(2, 2, 5)) == :settled(true)
}

test "a term that both groups need is shared in the same way" {
  nested = gate(2, [0, 3, 6].map(from => Term { weight: 1, formula: threshold(2, from, from + 3) }))
  expect must_share(nested, nested)
    == gate(1, [0, 3, 6].map(from => Term { weight: 1, formula: threshold(1, from, from + 3) }))
}

test "a need is rounded up to whole terms" {
  expect evened(threshold(each(5, 6), 0, 4, weight: 2)) == threshold(3, 0, 4)
}
