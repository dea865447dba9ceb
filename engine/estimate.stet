// Estimates how few places have to vote for a formula to hold, in one pass. It treats each place as
// a different member, so that a gate only needs to know the estimates of its terms.

import ./budget { Budget, OutOfBudget }
import ./formula {
  Formula, Gate, Term, has_vote, holds, implies, mentions, score, size_of, total_weight, weight_of,
}
import ./picking { count_holding, count_to_reach, fewest_terms, first_enough, least_weight }

part knapsack

// The example is what's left of the formula without the terms that it doesn't need.
pub data Estimate { floor: Int, example: Formula }

pub spec fn places_won(formula: Formula, votes: [Bool]) -> Int {
  claim result >= 0

  match formula {
    :settled(_) => 0
    :member(member) => Int(has_vote(votes, member))
    :gate(Gate { terms, .. }) => terms.sum(term => places_won(term.formula, votes))
  }
}

pub spec fn is_floor_of_places(floor: Int, formula: Formula) -> Bool {
  0 <= floor <= size_of(formula) and every votes: [Bool] {
    if holds(formula, votes) { places_won(formula, votes) >= floor }
  }
}

// Whether the members of this part of a formula are enough for the whole.
pub spec fn narrows(part: Formula, whole: Formula) -> Bool {
  part is not :settled(_) and implies(part, whole) and every member: Int {
    if mentions(part, member) { mentions(whole, member) }
  }
}

// One term of a gate, with the fewest places that it could cost.
type Option { term: Term, price: Int, example: Formula }
  claim is_floor_of_places(@price, @term.formula) and narrows(@example, @term.formula)

// The term with its price in place of its weight.
fn Option.priced(self) -> Term { Term { weight: @price, formula: @term.formula } }

spec fn terms_of(options: [Option]) -> [Term] { options.map(option => option.term) }
spec fn size_of_all(terms: [Term]) -> Int { terms.sum(term => size_of(term.formula)) }

spec fn places_won_in(terms: [Term], votes: [Bool]) -> Int {
  terms.sum(term => places_won(term.formula, votes))
}

// The budget only pays for gates whose terms differ in both weight and price. If it lasts, the
// example has just as many places as the floor.
pub fn estimate(formula: Formula, edit budget: Budget) -> Estimate {
  proved require formula is not :settled(_) and size_of(formula) <= Int.max_value()
  claim is_floor_of_places(result.floor, formula) and narrows(result.example, formula)
  claim budget.left <= (old budget).left

  :gate(whole) = formula else return Estimate { floor: 1, example: formula }
  var options = List<Option>()
  for at, term in whole.terms {
    invariant terms_of(options) == whole.terms[..at] and budget.left <= (old budget).left

    inner = estimate(term.formula, edit budget)
    options.push(Option { term, price: inner.floor, example: inner.example })
  }

  // The floor and the example agree if the terms all weigh the same, or all cost the same.
  var floor = least_price(fewest_terms(whole.need, whole.terms), options)
  spec listed = options
  options.sort_with(is_better_value)
  price = price_in_order(whole.need, options)
  if floor < price {
    floor = put_cheapest_first(whole.need, price, edit options, edit budget) catch _ { floor }
  }

  proof permutation_map(options, listed, option => option.term)
  Estimate { floor, example: example_from(options, whole) }
}

fn is_better_value(one: Option, other: Option) -> Bool {
  i128(one.price) * other.term.weight < i128(other.price) * one.term.weight
}

// The least that `count` of these options can cost.
fn least_price(count: Int, options: [Option]) -> Int {
  spec terms = terms_of(options)
  spec size = size_of_all(terms)

  proved require 0 <= count <= options.size and size <= Int.max_value()
  claim 0 <= result <= size
  claim every votes: [Bool] {
    if count_holding(terms, votes) >= count { places_won_in(terms, votes) >= result }
  }

  prices = options.map(option => option.priced())
  prove weight_of(prices) <= size
  prove every votes: [Bool] {
    count_holding(prices, votes) == count_holding(terms, votes)
      and score(prices, votes) <= places_won_in(terms, votes)
  }

  least_weight(count, prices)
}

// What it costs to take the options in order, until they weigh `need`.
fn price_in_order(need: Int, options: [Option]) -> Int {
  proved require size_of_all(terms_of(options)) <= Int.max_value()
  claim 0 <= result <= size_of_all(terms_of(options))

  count = count_to_reach(need, options.map(option => option.term))
  prices = options.map(option => option.priced())
  prove weight_of(prices) <= size_of_all(terms_of(options))
  total_weight(prices[..count])
}

// Takes the options in order, until they're enough for their gate.
fn example_from(options: [Option], whole: Frozen<Gate>) -> Formula {
  proved require is_permutation(terms_of(options), whole.terms)
  claim narrows(result, :gate(whole))

  examples = options.map(option => Term { weight: option.term.weight, formula: option.example })
  prove weight_of(examples) == weight_of(terms_of(options))
  prove every votes: [Bool] { score(examples, votes) <= score(terms_of(options), votes) }
  prove every votes: [Bool] { score(terms_of(options), votes) == score(whole.terms, votes) }
  prove every option in options { whole.terms.has(option.term) }
  first_enough(whole.need, examples)
}
