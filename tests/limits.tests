// Runs each call on the largest weights, the deepest nesting and a very large cluster.
import quorum {
  Rule, Tally, check_overlap, fewest_to_split, majority, member, overlap_by_search, reaches_search,
  weighted,
}
import ./helpers/samples { federation, nodes, wrapped }

test "weights that add up to the largest Int don't overflow" {
  most = Int.max_value()
  need = each(1, 2, most / 2, most / 2 + 1, most / 2 + 2, most - 1, most)
  parts = [member("a").weighing(most / 2), member("b").weighing(most / 2), member("c").weighing(1)]
  rule = weighted(need, parts)
  expect (check_overlap(rule, rule) is :always) == (need > most / 2)
  expect (check_overlap(rule, weighted(1, parts)) is :always) == (need == most)
  expect (overlap_by_search(rule, rule) is :always) == (need > most / 2)
  expect (overlap_by_search(rule, weighted(1, parts)) is :always) == (need == most)
  expect rule.blocking_groups() is :complete([_, ..])
  to_block = if need > most / 2 + 1 { 1 } else if need > 1 { 2 } else { 3 }
  expect rule.fewest_to_block() is :exactly(blockers, _) and blockers == to_block
  to_split = if need == most { 3 } else if need > most / 2 + 1 { 2 } else { Int(need > most / 2) }
  expect fewest_to_split(rule, rule) is :exactly(shared, _) and shared == to_split
  c_matters = need == 1 or need == most / 2 + 1 or need == most
  expected: Set<Text> = if c_matters { rule.members() } else { Set.of(["a", "b"]) }
  expect Tally(rule).who_matters() == :exactly(expected)

  // The totals reach the largest Int, or 0, before one is taken back.
  reply = each(quorum.Reply.all)
  var tally = Tally(rule)
  for name in rule.members() { tally.record(name, reply) }
  is_needed = if reply == :yes { need > most / 2 + 1 } else { need <= most / 2 }
  if is_needed {
    expect tally.take_back("a") fails :verdict_needs_reply("a")
  } else {
    tally.take_back("a")
  }

  expect tally.verdict() == if reply == :yes { :passed } else { :failed }
}

// Alternates "either" and "both", with a new member at each level. One is repeated, to force a
// search.
fn deepest() -> Rule {
  var rule = member("node1")
  for level in 0..quorum.max_nesting {
    rule = weighted(1 + level % 2, [rule.weighing(1), member("node{level}").weighing(1)])
  }

  rule
}

test "the deepest rule fits on the stack in every call" {
  rule = deepest()
  var tally = Tally(rule)
  expect check_overlap(rule, rule) == :always
  expect check_overlap(rule, member("node0")) is :disjoint(_, _)
  expect overlap_by_search(rule, rule) == :always
  expect overlap_by_search(rule, member("node0")) is :disjoint(_, _)
  expect rule.blocking_groups(budget: 1_000_000) is :unfinished(_)
  expect tally.who_matters(budget: 1_000_000) is :at_most(_)
  expect rule.fewest_to_block() is :exactly(1, _)
  expect fewest_to_split(rule, rule) is :exactly(1, _)
  tally.record("node999", :yes)
  expect tally.fewest_to_block() is :exactly(2, _)
  tally.record("node998", :yes)
  expect tally.verdict() == :passed
  tally.record("node0", :no)
  tally.take_back("node0")
  expect tally.reply_of("node0") is none and tally.verdict() == :passed
}

test "a hundred thousand members get a verdict, and searches stop at their budget" {
  rule = majority(nodes(0, 100_000))
  var tally = Tally(rule)
  for at in 0..50_000 { tally.record("node{at}", :yes) }
  expect tally.verdict() == :open
  expect tally.who_matters() == :exactly(majority(nodes(50_000, 100_000)).members())
  expect check_overlap(rule, rule) == :always and overlap_by_search(rule, rule) == :always
  expect rule.blocking_groups(budget: 1_000_000) == :unfinished([])
  tally.record("node99999", :yes)
  expect tally.verdict() == :passed
}

test "the default budget finds a split among a thousand members, even by a search" {
  before = majority(nodes(0, 1_001))
  after = majority(nodes(0, 1_003))
  for overlap in [check_overlap(before, after), overlap_by_search(before, after)] {
    :disjoint(one, other) = overlap else panic("adding two members at once allows a split")
    expect one.size == 501 and other.size == 502 and not one.has_any(other)
  }
}

test "a hundred thousand members can be asked for the verdict after every reply" {
  var tally = Tally(majority(nodes(0, 100_000)))
  for at in 0..=50_000 {
    expect tally.verdict() == :open
    tally.record("node{at}", :yes)
  }

  expect tally.verdict() == :passed
}

test "half of a hundred thousand replies can be taken back, with the verdict after each" {
  reply = each(quorum.Reply.all)
  var tally = Tally(majority(nodes(0, 100_000)))

  // One more of either kind would decide the vote.
  count = if reply == :yes { 50_000 } else { 49_999 }
  for at in 0..count { tally.record("node{at}", reply) }
  for at in 0..count {
    tally.take_back("node{at}")
    expect tally.verdict() == :open
  }

  expect tally.fewest_to_block() is :exactly(50_000, _)
}

test "the default budget limits the work when a wide rule is compared with a deep one" {
  // With one member at the bottom, the wide rule is a single group, and a shortcut settles it.
  is_searched = each(true, false)
  deep = if is_searched {
    wrapped(federation(2, 3), quorum.max_nesting - 3)
  } else {
    wrapped(member("last"), quorum.max_nesting - 1)
  }

  wide = quorum.all_of(nodes(0, 2_000, "wide") + [deep])
  either = quorum.any_of([deep, member("other")])
  expect reaches_search(wide, either) == is_searched and reaches_search(wide, deep) == is_searched
  expect check_overlap(wide, either) is :disjoint(_, _)
  expect check_overlap(wide, deep) == :always
}
