// Rules that both require the same majority always overlap, however uneven its weights are.
import quorum {
  Order, Part, Rule, RuleError, all_of, any_of, at_least, check_overlap, majority, member, members,
  weighted, weighted_majority,
}
import random
import ./helpers/both_ways { expect_always, splits }
import ./helpers/samples { node, nodes, random_requiring, uneven_majority }

fn old_stake(count: Int) -> Rule fails RuleError { uneven_majority(1, count + 1, 7_919) }
fn new_stake(count: Int) -> Rule fails RuleError { uneven_majority(1, count + 1, 104_729) }
fn next_stake(count: Int) -> Rule fails RuleError { uneven_majority(1, count + 1, 1_299_709) }
fn joint(count: Int) -> Rule fails RuleError { all_of([old_stake(count), new_stake(count)]) }

test "a joint rule overlaps each of its halves" {
  count = each(30, 1_000)
  expect_always(joint(count), each(old_stake(count), new_stake(count)))
}

test "a joint rule of two majorities of 100 overlaps each of them in any order" (seed: u64) {
  var rng = random.new(seed), order = Order(~seed)
  from = rng.below(101)
  halves = [majority(nodes(0, 100)), majority(nodes(from, from + 100))]
  for half in halves { expect_always(order.of(all_of(halves)), order.of(half)) }
}

test "a joint rule with an auditor overlaps its half" {
  count = each(30, 1_000)
  expect_always(all_of([joint(count), member("auditor")]), new_stake(count))
}

test "two joint rules that share a half overlap" {
  count = each(30, 1_000)
  expect_always(joint(count), all_of([new_stake(count), next_stake(count)]))
}

test "a majority that a rule can do without doesn't stop a split" {
  count = each(30, 1_000)
  either = any_of([member("outsider"), old_stake(count)])
  expect splits(either, old_stake(count)).all(((group, _)) => group == Set.of(["outsider"]))
}

test "a joint rule can split from an outsider" {
  count = each(30, 1_000)
  expect splits(member("outsider"), joint(count)).all(((group, _)) => group == Set.of(["outsider"]))
}

test "a shared part that needs only half of its weight doesn't stop a split" {
  half = at_least(2, members(["a", "b", "c", "d"]))
  expect check_overlap(all_of([half, member("e")]), half)
    == :disjoint(Set.of(["a", "b", "e"]), Set.of(["c", "d"]))
}

test "a step for each threshold and place is enough to find a shared majority" {
  expect check_overlap(joint(30), old_stake(30), budget: 63 + 31) == :always
  expect check_overlap(joint(30), old_stake(30), budget: 63 + 30) == :unfinished
}

test "a majority isn't required if the other parts weigh just enough without it" {
  board = majority(members(["a", "b", "c"]))
  parts = [board.weighing(5), member("d").weighing(3), member("e").weighing(4)]
  expect_always(weighted(8, parts), board)
  expect splits(weighted(7, parts), board).all(((group, _)) => group == Set.of(["d", "e"]))
}

// Some of the nodes 1 to 60, each once. A few of them weigh nothing.
fn random_stakes(edit rng: random.Rng) -> List<Part> {
  var parts = List<Part>()
  for at in 1 + rng.below(10)..=40 + rng.below(21) {
    weight = if at < 40 and rng.below(10) == 0 { 0 } else { 1 + rng.below(1_000_000_000) }
    parts.push(node(at).weighing(weight))
  }

  parts
}

// Requires a threshold over the stakes, which it lists in any order.
fn with_required_stakes(need: Int, take stakes: List<Part>, edit rng: random.Rng) -> Rule
    fails RuleError {
  rng.shuffle(edit stakes)
  random_requiring(weighted(need, stakes), 4, edit rng, draws => match draws.below(3) {
    0 => node(draws.below(70))
    1 => weighted_majority(random_stakes(edit draws))
    else => weighted(1 + draws.below(need), stakes)
  })
}

test "any two rules that require the same majority overlap" (seed: u64) {
  var rng = random.new(seed)
  stakes = random_stakes(edit rng)
  total = stakes.sum(part => part.weight)
  need = total / 2 + 1 + if rng.below(2) == 0 { 0 } else { rng.below(total / 2) }
  first = with_required_stakes(need, stakes, edit rng)
  second = with_required_stakes(need, stakes, edit rng)
  expect_always(first, second)
}

test "rules of 10,000 places overlap through any one of their required parts" {
  var first = List.filled_by(9, at => uneven_majority(1, 1_001, 11 + at))
  var second = List.filled_by(9, at => uneven_majority(1, 1_001, 7_001 + at))
  first.insert(each(0, 9), new_stake(1_000))
  second.insert(each(0, 4, 9), new_stake(1_000))
  expect_always(all_of(first), all_of(second))
}
