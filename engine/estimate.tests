import ./formula { Formula, Term, gate }

fn weighted(need: Int, weights: [Int]) -> Formula {
  gate(need, List.filled_by(weights.size, at => Term { weight: weights[at], formula: :member(at) }))
}

// A gate that needs all of the members from..to.
fn all_of(from: Int, to: Int) -> Formula {
  gate(to - from, List.filled_by(to - from, at => Term { weight: 1, formula: :member(from + at) }))
}

test "terms that cost the same are taken from the heaviest down" {
  found = estimate(weighted(9, [1, 5, 2, 4]))
  expect found.floor == 2 and found.example.members() == Set.of([1, 3])
}

test "weights that differ by one in the largest Int are told apart" {
  half = Int.max_value() / 2
  found = estimate(weighted(half + 1, [half, half + 1]))
  expect found.floor == 1 and found.example.members() == Set.of([1])
}

test "terms that weigh the same are taken from the cheapest up" {
  terms = [all_of(0, 3), all_of(3, 4), all_of(4, 6)].map(formula => Term { weight: 2, formula })
  found = estimate(gate(3, terms))
  expect found.floor == 3 and found.example.members() == Set.of([3, 4, 5])
}
