// Asks several questions of one rule. The tests of a single call are in the file that's named for
// it.
import quorum {
  Blockers, Tally, all_of, at_least, check_overlap, fewest_to_split, member, members, weighted,
}
import ./helpers/samples { grid_quorum, majority_of, nodes, sites_of_letters, uneven_majority }

fn group(names: [Text]) -> Set<Text> { Set.of(names) }

fn all_blocking_groups(tally: Tally) -> List<Set<Text>> {
  :complete(groups) = tally.blocking_groups() else panic("the list is unfinished")
  groups
}

test "a member who's listed twice in a majority of three decides it alone" {
  rule = majority_of("aab")
  var tally = Tally(rule)
  expect tally.who_matters() == :exactly(group(["a"]))
  expect rule.blocking_groups() == :complete([group(["a"])])
  expect check_overlap(rule, rule) == :always
  expect check_overlap(rule, member("b")) == :disjoint(group(["a"]), group(["b"]))
  tally.record("a", :no)
  expect tally.verdict() == :failed
}

test "a council is blocked by any permanent member, or by seven of the ten elected ones" {
  permanent = nodes(1, 6, "p")
  elected = nodes(1, 11, "e")
  rule =
    weighted(39, permanent.map(seat => seat.weighing(7)) + elected.map(seat => seat.weighing(1)))
  var tally = Tally(rule)
  :complete(groups) = rule.blocking_groups() else panic("the list is unfinished")
  expect groups[..5] == permanent.map(seat => seat.members())
  sevens = groups[5..]
  expect sevens.size == 120 and Set.of(sevens.map(seven => seven.keys())).size == 120
  expect sevens.all(seven => seven.size == 7 and all_of(elected).members().has_all(seven))
  expect fewest_to_split(rule, rule) is :exactly(5, _)

  for name in all_of(permanent).members() { tally.record(name, :yes) }
  expect tally.verdict() == :open
  left = all_blocking_groups(tally)
  expect left.size == 120 and sevens.all(seven => left.has(seven))
  expect tally.fewest_to_block() is :exactly(7, _)
}

test "taking back the reply that won a region brings that region back into play" {
  var tally = Tally(at_least(2, [majority_of("abc"), majority_of("def"), majority_of("ghi")]))
  tally.record("a", :yes)
  tally.record("b", :yes)
  tally.record("d", :no)
  expect tally.who_matters() == :exactly(group(["e", "f", "g", "h", "i"]))
  expect all_blocking_groups(tally).map(names => names.keys().join("")).sorted()
    == ["egh", "egi", "ehi", "fgh", "fgi", "fhi"]
  expect tally.fewest_to_block() is :exactly(3, _)

  tally.take_back("b")
  expect tally.who_matters() == :exactly(group(["b", "c", "e", "f", "g", "h", "i"]))
  expect all_blocking_groups(tally).map(names => names.size)
    == List.filled(8, 3) + List.filled(3, 4)
}

test "a row and a column of a 3 by 3 grid are blocked by three, and split by two" {
  rule = grid_quorum(3)
  expect rule.blocking_groups() is :complete(groups)
    and groups.size == 48
    and groups.all(names => names.size == 3)
  expect rule.fewest_to_block() is :exactly(3, _)
  expect fewest_to_split(rule, rule) is :exactly(2, _)
}

test "a site may have a member's name" {
  sites = sites_of_letters([("b", "a"), ("a", "bc")])
  var tally = Tally(majority_of("abc"))
  expect tally.fewest_to_block(sites: sites)
    == :exactly(1, Blockers { members: group(["b", "c"]), sites: group(["a"]) })

  tally.record("b", :yes)
  expect tally.fewest_to_block(sites: sites) is :exactly(2, example)
    and example.members.keys() == ["a", "c"]
    and example.sites.keys() == ["b", "a"]
}

test "a rule that needs an auditor overlaps that auditor, from a budget of their size up" {
  auditor = member("auditor")
  audited = all_of([uneven_majority(0, 24), auditor])
  for (first, second) in [(audited, auditor), (auditor, audited)] {
    expect check_overlap(first, second, 27) == :unfinished
    expect check_overlap(first, second, 28) == :always
    expect check_overlap(first, second, Int.max_value()) == :always
    expect fewest_to_split(first, second, Int.max_value()) is :exactly(1, _)
  }
}

test "a member who weighs nothing is in no group, and its reply is never needed" {
  rule = weighted(1, [member("a").weighing(1), member("b").weighing(0)])
  expect check_overlap(rule, member("b")) == :disjoint(group(["a"]), group(["b"]))
  expect rule.blocking_groups() == :complete([group(["a"])])

  var tally = Tally(rule)
  tally.record("b", :yes)
  tally.record("a", :yes)
  tally.take_back("b")
  expect tally.verdict() == :passed
  expect tally.take_back("a") fails :verdict_needs_reply("a")
}
