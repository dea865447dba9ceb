// The other check_overlap files each test one kind of rule that README.md says is always settled.
import quorum {
  Order, Overlap, Rule, Steps, all_of, at_least, check_overlap, majority, member, members,
  overlap_by_search, reaches_search,
}
import random
import ./helpers/both_ways { expect_always }
import ./helpers/model
import ./helpers/samples { any_whole, columns, federation, nodes, rows, staked }

// Shortcuts settle most plain rules, so this also gives the answer of the search alone.
fn both_answers(first: Rule, second: Rule, budget: Steps = quorum.default_budget) -> List<Overlap> {
  [check_overlap(first, second, budget), overlap_by_search(first, second, budget)]
}

test "majorities overlap, and halves needn't" {
  four = members(["a", "b", "c", "d"])
  expect check_overlap(majority(four), majority(four)) == :always
  expect check_overlap(at_least(2, four), at_least(2, four))
    == :disjoint(Set.of(["a", "b"]), Set.of(["c", "d"]))
}

test "reads and writes overlap just when their sizes add up to more than the cluster" {
  reads = each(1..=5)
  writes = each(1..=5)
  for overlap in both_answers(at_least(reads, nodes(0, 5)), at_least(writes, nodes(0, 5))) {
    expect if reads + writes > 5 { overlap is :always } else { overlap is :disjoint(_, _) }
  }
}

test "adding two members at once can split a cluster, unless it goes through a joint rule" {
  before = majority(nodes(0, 3))
  after = majority(nodes(0, 5))
  joint = all_of([before, after])
  expect both_answers(before, majority(nodes(0, 4))) == [:always, :always]
  expect both_answers(before, after) is [:disjoint(_, _), :disjoint(_, _)]
  expect both_answers(before, joint) == [:always, :always]
  expect both_answers(joint, after) == [:always, :always]
}

test "rules with no member in common are disjoint" {
  expect check_overlap(member("a"), member("b")) == :disjoint(Set.of(["a"]), Set.of(["b"]))
  expect check_overlap(member("a"), member("a")) == :always
}

test "a row of a grid crosses every column, but not every row" {
  any_row = any_whole(rows(6))
  expect both_answers(any_row, any_whole(columns(6))) == [:always, :always]
  expect both_answers(any_row, any_row) is [:disjoint(_, _), :disjoint(_, _)]
}

test "a federation needs more than half of its organizations" {
  expect check_overlap(federation(11, 20), federation(11, 20)) == :always
  expect check_overlap(federation(10, 20), federation(10, 20)) is :disjoint(_, _)
}

test "large rules of one shape are shown to overlap in a single pass" {
  rule = each(majority(nodes(0, 1_000)), federation(201, 400), staked(2, 0, 1_000))
  expect both_answers(rule, rule, budget: 4_000) == [:always, :always]
}

test "a large majority or stake overlaps a copy that's listed in another order" {
  var order = Order(1)
  rule = if each(false, true) { majority(nodes(0, 100_000)) } else { staked(2, 0, 100_000) }
  expect_always(order.of(rule), order.of(rule))
}

test "two thirds of the stake overlap after stakes shift and validators come and go" {
  expect check_overlap(staked(2, 0, 200), staked(2, 2, 210, epoch: 1), budget: 1_000) == :always
  expect check_overlap(staked(1, 0, 200), staked(1, 2, 210, epoch: 1)) is :disjoint(_, _)
}

test "a check that runs out of budget says so" {
  expect check_overlap(member("a"), member("a"), budget: 0) == :unfinished
  expect check_overlap(any_whole(rows(6)), any_whole(columns(6)), budget: 200) == :unfinished
  expect overlap_by_search(any_whole(rows(6)), any_whole(columns(6)), budget: 1_000) == :unfinished

  // This isn't a list of groups, so it takes a search.
  two_rows = at_least(2, List.filled_by(6, row => all_of(nodes(6 * row, 6 * row + 6))))
  expect reaches_search(two_rows, any_whole(columns(6)))
  expect check_overlap(two_rows, any_whole(columns(6)), budget: 1_000) == :unfinished
}

test "both rules count against the budget" {
  large = majority(nodes(0, 1_000))
  expect both_answers(large, member("a"), budget: 500) == [:unfinished, :unfinished]
  expect both_answers(member("a"), large, budget: 500) == [:unfinished, :unfinished]
}

test "a counterexample keeps spare members if the budget runs out while it's trimmed" {
  anyone = quorum.any_of(nodes(0, 100))
  :disjoint(_, spare) =
    check_overlap(member("a"), anyone, budget: 1_000) else panic("the wrong case")
  :disjoint(_, least) = check_overlap(member("a"), anyone) else panic("the wrong case")
  expect spare.size > 90 and least.size == 1
}

test "the check agrees with trying every pair of groups" (seed: u64) {
  var rng = random.new(seed)
  (first, second) = model.random_pair(edit rng)
  match check_overlap(first.rule(), second.rule()) {
    :always => expect not model.can_split(first, second)
    :disjoint(one, other) => {
      expect model.group_of(one) & model.group_of(other) == 0
      expect model.is_minimal(model.group_of(one), group => first.accepts(group))
      expect model.is_minimal(model.group_of(other), group => second.accepts(group))
    }
    :unfinished => panic("seven members fit in the default budget")
  }
}

test "so does the search alone" (seed: u64) {
  var rng = random.new(seed)
  (first, second) = model.random_pair(edit rng)
  overlap = overlap_by_search(first.rule(), second.rule())
  expect if model.can_split(first, second) {
    overlap is :disjoint(_, _)
  } else {
    overlap is :always
  }
}

test "a small budget never gives a wrong answer" (seed: u64) {
  var rng = random.new(seed)
  (first, second) = model.random_pair(edit rng)
  can_split = model.can_split(first, second)
  for budget in 0..400 by 20 {
    for overlap in both_answers(first.rule(), second.rule(), budget) {
      match overlap {
        :always => expect not can_split
        :disjoint(one, other) => {
          expect model.group_of(one) & model.group_of(other) == 0
          expect first.accepts(model.group_of(one)) and second.accepts(model.group_of(other))
        }
        :unfinished => {}
      }
    }
  }
}

test "each group of a counterexample is in the order of its own rule" (seed: u64) {
  var rng = random.new(seed)
  first = model.random_model(edit rng)
  second = model.random_model(edit rng)
  if check_overlap(first.rule(), second.rule()) is :disjoint(one, other) {
    expect first.is_in_order(one) and second.is_in_order(other)
  }
}
