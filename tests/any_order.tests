// Helpers for asking one question in several orders.
import quorum { Rule, check_overlap }
import random

// Leaves lists as they are for a seed of 0, and shuffles them for any other.
pub type Order { is_shuffled: Bool, rng: random.Rng }

pub fn Order.new(seed: u64) -> Order { Order { is_shuffled: seed != 0, rng: random.new(seed) } }

pub fn Order.of<T>(edit self, take items: List<T>) -> List<T> {
  if @is_shuffled { @rng.shuffle(edit items) }
  items
}

pub fn expect_always(one: Rule, other: Rule, budget: quorum.Steps = quorum.default_budget) {
  expect check_overlap(one, other, budget) == :always
  expect check_overlap(other, one, budget) == :always
}

// Returns the groups of the first rule and the second, once for each order that the rules can be
// passed in.
pub fn splits(
  first: Rule,
  second: Rule,
  budget: quorum.Steps = quorum.default_budget,
) -> List<(Set<Text>, Set<Text>)> {
  :disjoint(one, other) = check_overlap(first, second, budget) else panic("no split was found")
  :disjoint(swapped_other, swapped_one) =
    check_overlap(second, first, budget) else panic("no split was found with the rules swapped")
  found: List<(Set<Text>, Set<Text>)> = [(one, other), (swapped_one, swapped_other)]
  for (mine, theirs) in found {
    expect first.is_satisfied_by(mine)
      and second.is_satisfied_by(theirs)
      and not mine.has_any(theirs)
  }

  found
}
