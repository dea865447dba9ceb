import quorum {
  Order, Rule, Sites, Split, Steps, all_of, at_least, check_overlap, fewest_to_split, majority,
  member, weighted,
}
import random
import ./helpers/model
import ./helpers/samples {
  any_whole, columns, falling_stake, federation, letters, random_even_rule, rows, sites_by,
  sites_by_letter, sites_of_letters, uneven_majority, uneven_regions, zigzag,
}

// An exact answer is a range of one number.
data Range { floor: Int, number: Int, example: Split }

// Asks, and checks that the example splits with as many as it says, listed in order.
fn ask(
  first: Rule,
  second: Rule,
  budget: Steps = quorum.default_budget,
  sites: Sites? = none,
) -> Range {
  range = match fewest_to_split(first, second, budget, sites) {
    :exactly(number, example) => Range { floor: number, number, example }
    :between(floor, number, example) => {
      expect 0 <= floor < number
      Range { floor, number, example }
    }
  }

  split = range.example
  expect first.is_satisfied_by(split.first) and second.is_satisfied_by(split.second)
  expect split.first.keys() == first.members().intersection(split.first).keys()
  expect split.second.keys() == second.members().intersection(split.second).keys()
  expect split.shared.keys() == split.first.intersection(split.second).keys()
  if sites is some(given) {
    expect split.sites.size == range.number
      and split.sites == Set.of(split.shared.map(name => given[name]))
    in_order = Set.of(first.members().union(second.members()).map(name => given[name]))
    expect split.sites.keys() == in_order.intersection(split.sites).keys()
  } else {
    expect split.shared.size == range.number and split.sites.is_empty()
  }

  range
}

fn expect_exactly(number: Int, first: Rule, second: Rule, sites: Sites? = none) {
  range = ask(first, second, sites: sites)
  expect range.floor == number and range.number == number
}

test "one member or region can split two of three regions" {
  rule = uneven_regions()
  expect_exactly(1, rule, rule)
  expect_exactly(1, rule, rule, sites_by_letter(rule))
}

test "eight members or organizations can split 14 of 20, and so can a site with one of each" {
  rule = federation(14, 20)
  expect_exactly(8, rule, rule)
  expect_exactly(8, rule, rule, sites_by(rule, at => at / 3))
  expect_exactly(1, rule, rule, sites_by(rule, at => at % 3))
  range = ask(rule, rule, each(0, 100, 10_000))
  expect range.floor <= 8 <= range.number
}

test "twelve members, or three of ten sites, can split two thirds of a stake" {
  expect_exactly(12, falling_stake(), falling_stake())
  expect_exactly(
    3,
    falling_stake(),
    falling_stake(),
    sites_by(falling_stake(), at => (at + 1) % 10),
  )
}

test "two majorities with one member in common can be disjoint" {
  expect_exactly(0, majority(letters("abc")), majority(letters("cde")))
}

test "rules that differ by a member share two members, who can be at one site" {
  first = at_least(4, letters("abcde"))
  second = at_least(4, letters("bcdef"))
  expect_exactly(2, first, second)
  expect_exactly(1, first, second, sites_of_letters([
    ("one", "af"),
    ("two", "bc"),
    ("three", "de"),
  ]))
}

test "a need of 5 from four members who weigh 2 takes three of them" {
  rule = weighted(5, letters("abcd").map(letter => letter.weighing(2)))
  expect_exactly(2, rule, rule)
}

test "a search shows that more is shared than the weights call for, if the rest can't be divided" {
  // Sharing a would leave b, c and d, and each group would need two of them.
  rule = weighted(7, [member("a").weighing(4)] + letters("bcd").map(letter => letter.weighing(2)))
  expect ask(rule, rule, 0) is Range { floor: 1, number: 2, .. }
  expect_exactly(2, rule, rule)
}

test "an auditor alone can split itself from a rule that needs it" {
  var order = Order(u64(each(0..6)))
  auditor = member("auditor")
  audited = order.of(all_of([uneven_majority(0, 24), auditor]))
  expect fewest_to_split(audited, auditor) is :exactly(1, _)
  expect fewest_to_split(auditor, audited) is :exactly(1, _)
}

test "one member can split a row from a column" {
  var order = Order(u64(each(0..2)))
  row = order.of(any_whole(zigzag(rows(10))))
  column = order.of(any_whole(columns(10)))
  for fewest in [fewest_to_split(row, column), fewest_to_split(column, row)] {
    expect fewest is :exactly(1, _) | :between(1, _, _)
  }
}

test "it takes at least one member to split a quorum of a row and a column" {
  side = each(7, 10, 30)
  var order = Order(u64(each(0..2)))
  rule = all_of([any_whole(zigzag(rows(side))), any_whole(columns(side))])
  fewest = fewest_to_split(order.of(rule), order.of(rule))
  expect fewest is :exactly(2, _) | :between(1..=2, _, _)
}

test "the first member without a site is named, taking the first rule first" {
  budget = each(0, quorum.default_budget)
  rule = majority(letters("abc"))
  other = majority(letters("ced"))
  sites = sites_of_letters([("north", "ab"), ("south", "c"), ("west", "z")])
  expect fewest_to_split(rule, other, budget, sites) fails :no_site("e")
  expect fewest_to_split(rule, rule, budget, sites_of_letters([("north", "a")])) fails :no_site("b")
  expect fewest_to_split(other, rule, budget, sites_of_letters([("south", "c")])) fails :no_site(
    "e"
  )
}

test "the model's answer is in any range, which says no less than the overlap check" (seed: u64) {
  var rng = random.new(seed)
  (first, second) = model.random_pair(edit rng)
  sites = model.random_sites(edit rng)
  fewest = model.fewest_to_split(first, second, sites)
  for budget in [0, 30, 100, 300, 1_000, 10_000, quorum.default_budget] {
    range = ask(first.rule(), second.rule(), budget, sites)
    expect range.floor <= fewest <= range.number
    if budget == quorum.default_budget { expect range.floor == range.number }
    match check_overlap(first.rule(), second.rule(), budget) {
      :always => expect range.floor >= 1
      :disjoint(_, _) => expect range.number == 0
      :unfinished => {}
    }
  }
}

test "a rule of size 1,000 with even weights and no repeats is split exactly, at any budget" (
  seed: u64,
) {
  var rng = random.new(seed)
  rule = random_even_rule(edit rng, 1_000)
  range = ask(rule, rule, 0)
  expect range.floor == range.number
}

test "the fewest to split an even rule of size 1,000 is exact in any order" (seed: u64) {
  var rng = random.new(seed), order = Order(~seed)
  rule = random_even_rule(edit rng, 1_000)
  :exactly(fewest, _) = fewest_to_split(rule, rule, 0) else panic("the wrong case")
  shuffled = fewest_to_split(order.of(rule), order.of(rule))
  expect shuffled is :exactly(again, _) and again == fewest
}
