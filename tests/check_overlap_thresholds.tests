// Two rules that are each one threshold over members of equal weight are always settled.
import quorum { Order, Rule, RuleError, majority, weighted }
import random
import ./helpers/both_ways { expect_always, splits }
import ./helpers/samples { nodes }

test "a majority can split from one with two members replaced, and not from one with just one" {
  count = each(3_000, 10_000)
  var order = Order(each(0, 1))
  before = order.of(majority(nodes(0, count)))
  two_replaced = order.of(majority(nodes(0, count - 2) + nodes(count, count + 2)))
  for (one, other) in splits(before, two_replaced) {
    expect one.size == count / 2 + 1 and other.size == count / 2 + 1
  }

  expect_always(before, order.of(majority(nodes(0, count - 1) + nodes(count, count + 1))))
}

test "a majority can split from one that two members have left, and not from one that one has" {
  var order = Order(each(0, 1))
  before = order.of(majority(nodes(0, 3_001)))
  for (one, other) in splits(before, order.of(majority(nodes(0, 2_999)))) {
    expect one.size == 1_501 and other.size == 1_500
  }

  expect_always(before, order.of(majority(nodes(0, 3_000))))
}

// Needs this many of the members, who all weigh the same. The need may fall between two counts.
fn counting(count: Int, members: [Rule], edit rng: random.Rng) -> Rule fails RuleError {
  weight = [1, 7, 1_000_000_000_000][rng.below(3)]
  weighted(count * weight - rng.below(weight), members.map(member => member.weighing(weight)))
}

// With a step for each threshold and place, the default budget covers far more than 10,000 members.
test "any two are settled by a step for each threshold and place, in any order" (seed: u64) {
  var rng = random.new(seed), order = Order(seed)
  most = [4, 30, 300][rng.below(3)]
  size = 1 + rng.below(most)
  other_size = 1 + rng.below(most)
  shared = rng.below(min(size, other_size) + 1)
  everyone = size + other_size - shared

  // Most pairs are within a member of the line between a split and none.
  count = 1 + rng.below(size)
  other_count = if rng.below(4) == 0 {
    1 + rng.below(other_size)
  } else {
    (everyone - count + rng.below(2)).clamp(1, other_size)
  }

  first = order.of(counting(count, nodes(0, size), edit rng))
  second = order.of(counting(other_count, nodes(size - shared, everyone), edit rng))
  budget = size + other_size + 2
  if count + other_count > everyone {
    expect_always(first, second, budget)
  } else {
    _ = splits(first, second, budget)
  }
}
