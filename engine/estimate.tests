import random
import ./formula { Formula, Term, gate }

fn weighted(need: Int, weights: [Int]) -> Formula {
  gate(need, List.filled_by(weights.size, at => Term { weight: weights[at], formula: :member(at) }))
}

// A gate that needs all of the members from..to.
fn all_of(from: Int, to: Int) -> Formula {
  gate(to - from, List.filled_by(to - from, at => Term { weight: 1, formula: :member(from + at) }))
}

fn estimate_within(steps: Size, formula: Formula) -> Estimate {
  var budget = Budget(steps)
  estimate(formula, edit budget)
}

test "terms that cost the same are taken from the heaviest down" {
  found = estimate_within(0, weighted(9, [1, 5, 2, 4]))
  expect found.floor == 2 and found.example.members() == Set.of([1, 3])
}

test "weights that differ by one in the largest Int are told apart" {
  half = Int.max_value() / 2
  found = estimate_within(0, weighted(half + 1, [half, half + 1]))
  expect found.floor == 1 and found.example.members() == Set.of([1])
}

test "terms that weigh the same are taken from the cheapest up" {
  terms = [all_of(0, 3), all_of(3, 4), all_of(4, 6)].map(formula => Term { weight: 2, formula })
  found = estimate_within(0, gate(3, terms))
  expect found.floor == 3 and found.example.members() == Set.of([3, 4, 5])
}

test "terms that differ in both ways take a budget to settle" {
  // The first term is the best value, but the other two are enough and cost less than any with it.
  formula = gate(10, [
    Term { weight: 9, formula: all_of(0, 3) },
    Term { weight: 5, formula: all_of(3, 5) },
    Term { weight: 5, formula: all_of(5, 7) },
  ])

  expect estimate_within(0, formula).example.members().size == 5
  found = estimate_within(100, formula)
  expect found.floor == 4 and found.example.members() == Set.of([3, 4, 5, 6])
}

test "with a budget, a gate over separate groups costs what its cheapest choice does" (seed: u64) {
  var rng = random.new(seed)
  sizes = List.filled_by(7, _ => 1 + rng.below(6))
  terms = List.filled_by(7, at => Term {
    weight: 1 + rng.below(20),
    formula: all_of(10 * at, 10 * at + sizes[at]),
  })

  need = 1 + rng.below(terms.sum(term => term.weight))

  var cheapest = sizes.sum()
  for choice in 0..1 << 7 {
    chosen = List.filled_by(7, at => at).filter(at => choice & (1 << at) != 0)
    if chosen.sum(at => terms[at].weight) >= need {
      cheapest = min(cheapest, chosen.sum(at => sizes[at]))
    }
  }

  found = estimate_within(1_000, gate(need, terms))
  expect found.floor == cheapest and found.example.members().size == cheapest
}
