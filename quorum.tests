import random
import ./tests/any_order { expect_always }
import ./tests/samples { nodes, random_rule, staked }

test "what's left of a vote is encoded for each side" {
  var tally = Tally(at_least(3, members(["a", "b", "c", "d", "e"])))
  tally.record("b", :yes)
  waiting = [0, 2, 3, 4].map(number => Term { weight: 1, formula: :member(number) })
  expect tally.formula_for(:yes, tally.members) == gate(2, waiting)
  expect tally.formula_for(:no, tally.members) == gate(3, waiting)
}

test "the order that parts are listed in doesn't change the formula" {
  forward = Tally(majority(members(["a", "b", "c"])))
  backward = Tally(majority(members(["c", "b", "a"])))
  expect forward.formula_for(:yes, forward.members) == backward.formula_for(:yes, forward.members)
}

fn Count.totals(self) -> List<(Int, Int)> {
  var totals: List<(Int, Int)> = [(@won, @possible)]
  for part in @parts { totals.append(part.totals()) }
  totals
}

test "counting no reply in a member's places puts the totals back" {
  tally = Tally(all_of([majority(members(["a", "b", "x"])), member("x")]))
  var count = copy tally.count
  count.record_all(tally.places["x"], "x", each(Reply.all))
  expect count.totals() != tally.count.totals()
  count.record_all(tally.places["x"], "x", none)
  expect count.totals() == tally.count.totals()
}

// The same rule, with the parts of each threshold in any order.
fn Rule.shuffled(self, edit rng: random.Rng) -> Rule fails RuleError {
  :threshold(need, parts) = @shape else return self
  var mixed = parts.map(part => part.rule.shuffled(edit rng).weighing(part.weight))
  rng.shuffle(edit mixed)
  weighted(need, mixed)
}

test "a large majority or stake overlaps a copy that's listed in another order" {
  var rng = random.new(1)
  rule = if each(false, true) { majority(nodes(0, 100_000)) } else { staked(2, 0, 100_000) }
  expect_always(rule.shuffled(edit rng), rule.shuffled(edit rng))
}

test "a joint rule of two majorities of 100 overlaps each of them in any order" (seed: u64) {
  var rng = random.new(seed)
  from = rng.below(101)
  halves = [majority(nodes(0, 100)), majority(nodes(from, from + 100))]
  for half in halves {
    expect_always(all_of(halves).shuffled(edit rng), half.shuffled(edit rng))
  }
}

test "the fewest to split an even rule of size 1,000 is exact in any order" (seed: u64) {
  var rng = random.new(seed), count = 0
  rule = random_rule(edit rng, 1_000, () => {
    count += 1
    count
  }, is_even: true)

  :exactly(fewest, _) = fewest_to_split(rule, rule, 0) else panic("the wrong case")
  shuffled = fewest_to_split(rule.shuffled(edit rng), rule.shuffled(edit rng))
  expect shuffled is :exactly(again, _) and again == fewest
}
