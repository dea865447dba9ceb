// Members who can block alone are listed before any other group is looked for.
import quorum { Blocking, Tally, all_of, any_of, at_least, majority, member, members }
import ./helpers/model
import ./helpers/samples { nodes }

fn groups_of(blocking: Blocking) -> List<Set<Text>> {
  match blocking {
    :complete(groups) | :unfinished(groups) => groups
  }
}

fn each_alone(names: [Text]) -> List<Set<Text>> { names.map(name => Set.of([name])) }

test "an auditor comes before the groups that can block a majority" {
  board = majority(nodes(0, 21))
  groups = groups_of(all_of([board, member("auditor")]).blocking_groups())
  expect groups.first_items(1) == each_alone(["auditor"]) and groups.size > 1
  expect groups[1..].all(group => group.size == 11 and board.members().has_all(group))
}

test "an auditor comes first beside a majority of 99,999" {
  groups = groups_of(all_of([majority(nodes(0, 99_999)), member("auditor")]).blocking_groups())
  expect groups.first_items(1) == each_alone(["auditor"])
}

test "the list is complete when every way to block needs the auditor" {
  rule = all_of([any_of([majority(nodes(0, 21)), member("auditor")]), member("auditor")])
  expect rule.blocking_groups() == :complete(each_alone(["auditor"]))
}

test "a reply can give a member a veto, or take it away" {
  var tally = Tally(all_of([majority(nodes(0, 21)), at_least(2, members(["a", "b", "c"]))]))
  tally.record("a", :no)
  expect groups_of(tally.blocking_groups()).first_items(2) == each_alone(["b", "c"])
  tally.record("b", :yes)
  groups = groups_of(tally.blocking_groups())
  expect groups.first_items(1) == each_alone(["c"]) and groups.all(group => not group.has("b"))
}

test "each of 10,000 members who are all needed is listed alone, in order" {
  rule = all_of(nodes(0, 10_000))
  :complete(groups) = rule.blocking_groups() else panic("the wrong case")
  expect groups == each_alone(rule.members().keys())
}

test "a step for each threshold and place is enough to list every veto" {
  rule = all_of([majority(nodes(0, 21)), member("auditor"), member("chair")])
  expect rule.blocking_groups(budget: 25) == :unfinished(each_alone(["auditor", "chair"]))
  expect rule.blocking_groups(budget: 24) == :unfinished([])
}

test "a member can block alone by weight that's spread over several places" {
  rule = at_least(3, [member("a"), all_of(members(["a", "b"])), member("c"), member("d")])
  expect groups_of(rule.blocking_groups()).filter(group => group.size == 1) == each_alone(["a"])
}

test "at any budget, a list that has a larger group starts with every veto, in order" (seed: u64) {
  vote = model.random_vote(seed)
  blockers = vote.model.blocking_groups(vote.replies)
  vetoes = each_alone(vote.tally.rule.members().keys())
    .filter(group => blockers.has(model.group_of(group)))

  for budget in 0..1_000 by 10 {
    groups = groups_of(vote.tally.blocking_groups(budget))
    if groups.any(group => group.size >= 2) { expect groups.first_items(vetoes.size) == vetoes }
  }

  expect groups_of(vote.tally.blocking_groups()).first_items(vetoes.size) == vetoes
}
