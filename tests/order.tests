// Sets are equal in any order, so the other tests can't see the order that members are listed in.
import quorum { check_overlap }
import random
import ./model { Model }

// A name for each place in the rule, from left to right.
fn places(plain: Model) -> List<Text> {
  match plain {
    :one(at) => [model.names[at]]
    :some_of(_, parts) => parts.flat_map(((_, inner)) => places(inner))
  }
}

fn is_in_order_of(plain: Model, group: Set<Text>) -> Bool {
  all = places(plain)
  group.keys().map(name => all.find(name) else panic("a stranger")).is_sorted()
}

test "a vote's members are listed in the order that they first appear" (seed: u64) {
  vote = model.random_vote(seed)
  expect is_in_order_of(vote.model, vote.tally.rule.members())
  for budget in [100, quorum.default_budget] {
    expect is_in_order_of(vote.model, vote.tally.who_matters(budget).members())
  }

  :complete(groups) = vote.tally.blocking_groups() else panic("the wrong case")
  expect groups.all(group => is_in_order_of(vote.model, group))
}

test "each group of a counterexample is in the order of its own rule" (seed: u64) {
  var rng = random.new(seed)
  first = model.random_model(edit rng)
  second = model.random_model(edit rng)
  if check_overlap(first.rule(), second.rule()) is :disjoint(one, other) {
    expect is_in_order_of(first, one) and is_in_order_of(second, other)
  }
}
