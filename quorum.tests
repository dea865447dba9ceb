import random
import ./tests/any_order { expect_always }
import ./tests/samples { nodes, random_even_rule, staked }

test "what's left of a vote is encoded for each side" {
  var tally = Tally(at_least(3, members(["a", "b", "c", "d", "e"])))
  tally.record("b", :yes)
  waiting = [0, 2, 3, 4].map(number => Term { weight: 1, formula: :member(number) })
  expect tally.formula_for(:yes, tally.members) == gate(2, waiting)
  expect tally.formula_for(:no, tally.members) == gate(3, waiting)
}

test "the order that parts are listed in doesn't change the formula" {
  forward = Tally(majority(members(["a", "b", "c"])))
  backward = Tally(majority(members(["c", "b", "a"])))
  expect forward.formula_for(:yes, forward.members) == backward.formula_for(:yes, forward.members)
}

fn Count.totals(self) -> List<(Int, Int)> {
  var totals: List<(Int, Int)> = [(@won, @possible)]
  for part in @parts { totals.append(part.totals()) }
  totals
}

test "counting no reply in a member's places puts the totals back" {
  tally = Tally(all_of([majority(members(["a", "b", "x"])), member("x")]))
  var count = copy tally.count
  count.record_all(tally.places["x"], "x", each(Reply.all))
  expect count.totals() != tally.count.totals()
  count.record_all(tally.places["x"], "x", none)
  expect count.totals() == tally.count.totals()
}

// The order that a test lists rules in, which is as written for a seed of 0, and shuffled for any
// other. It's here for the files in tests/, which can't see inside a rule.
pub type Order { is_shuffled: Bool, rng: random.Rng }

pub fn Order.new(seed: u64) -> Order { Order { is_shuffled: seed != 0, rng: random.new(seed) } }

// The same rule, with the parts of each threshold in this order. Each call shuffles them afresh.
pub fn Order.of(edit self, rule: Rule) -> Rule fails RuleError {
  if not @is_shuffled { return rule }
  :threshold(need, parts) = rule.shape else return rule
  var mixed = parts.map(part => @of(part.rule).weighing(part.weight))
  @rng.shuffle(edit mixed)
  weighted(need, mixed)
}

test "a large majority or stake overlaps a copy that's listed in another order" {
  var order = Order(1)
  rule = if each(false, true) { majority(nodes(0, 100_000)) } else { staked(2, 0, 100_000) }
  expect_always(order.of(rule), order.of(rule))
}

test "a joint rule of two majorities of 100 overlaps each of them in any order" (seed: u64) {
  var rng = random.new(seed), order = Order(~seed)
  from = rng.below(101)
  halves = [majority(nodes(0, 100)), majority(nodes(from, from + 100))]
  for half in halves { expect_always(order.of(all_of(halves)), order.of(half)) }
}

test "the fewest to split an even rule of size 1,000 is exact in any order" (seed: u64) {
  var rng = random.new(seed), order = Order(~seed)
  rule = random_even_rule(edit rng, 1_000)
  :exactly(fewest, _) = fewest_to_split(rule, rule, 0) else panic("the wrong case")
  shuffled = fewest_to_split(order.of(rule), order.of(rule))
  expect shuffled is :exactly(again, _) and again == fewest
}
