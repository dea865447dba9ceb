// Rules that both require the same majority always overlap, however uneven its weights are.
import quorum {
  Rule, RuleError, all_of, any_of, at_least, check_overlap, member, members, weighted_majority,
}

// A majority of v1 to vN. Hardly any two groups weigh the same, so a search can't try them all.
fn uneven(count: Int, factor: Int) -> Rule fails RuleError {
  weighted_majority(List.filled_by(count, at => {
    i = at + 1
    member("v{i}").weighing(1_000_000 + i * i * i * factor % 1_000_003)
  }))
}

fn old_stake(count: Int) -> Rule fails RuleError { uneven(count, 7_919) }
fn new_stake(count: Int) -> Rule fails RuleError { uneven(count, 104_729) }
fn next_stake(count: Int) -> Rule fails RuleError { uneven(count, 1_299_709) }
fn joint(count: Int) -> Rule fails RuleError { all_of([old_stake(count), new_stake(count)]) }

fn expect_always(one: Rule, other: Rule) {
  expect check_overlap(one, other) == :always
  expect check_overlap(other, one) == :always
}

// Returns the group of the first rule, once for each order that the rules can be passed in.
fn splits(first: Rule, second: Rule) -> List<Set<Text>> {
  :disjoint(one, other) = check_overlap(first, second) else panic("the wrong case")
  :disjoint(swapped_other, swapped_one) = check_overlap(second, first) else panic("the wrong case")
  for (mine, theirs) in [(one, other), (swapped_one, swapped_other)] {
    expect first.is_satisfied_by(mine)
      and second.is_satisfied_by(theirs)
      and not mine.has_any(theirs)
  }

  [one, swapped_one]
}

test "a joint rule overlaps each of its halves" {
  count = each(30, 1_000)
  expect_always(joint(count), each(old_stake(count), new_stake(count)))
}

test "a joint rule with an auditor overlaps its half" {
  count = each(30, 1_000)
  expect_always(all_of([joint(count), member("auditor")]), new_stake(count))
}

test "two joint rules that share a half overlap" {
  count = each(30, 1_000)
  expect_always(joint(count), all_of([new_stake(count), next_stake(count)]))
}

test "a majority that a rule can do without doesn't stop a split" {
  count = each(30, 1_000)
  either = any_of([member("outsider"), old_stake(count)])
  expect splits(either, old_stake(count)).all(group => group == Set.of(["outsider"]))
}

test "a joint rule can split from an outsider" {
  count = each(30, 1_000)
  expect splits(member("outsider"), joint(count)).all(group => group == Set.of(["outsider"]))
}

test "a shared part that needs only half of its weight doesn't stop a split" {
  half = at_least(2, members(["a", "b", "c", "d"]))
  expect check_overlap(all_of([half, member("e")]), half)
    == :disjoint(Set.of(["a", "b", "e"]), Set.of(["c", "d"]))
}
