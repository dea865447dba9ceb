// Checks what README.md says of the default budget, at full size. No proof covers this, since a
// search that gave up at once would meet every claim.
import quorum {
  Part, Rule, RuleError, Sites, Tally, all_of, any_of, check_overlap, fewest_to_split, majority,
  member, weighted,
}
import ../tests/helpers/samples { any_whole, columns, nodes, over_thirds, rows, stakes, wrapped }

data Untrue { sentence: Text }

fn confirm(sentence: Str, is_true: Bool) {
  if not is_true { fail Untrue { sentence } }
}

fn stake_of(number: Int) -> Int { 1_000_000_000 / (number + 10) }

fn two_thirds_of_100_000() -> Rule fails RuleError { over_thirds(2, stakes(0, 100_000, stake_of)) }

fn check_overlaps() {
  for rule in [majority(nodes(0, 100_000)), two_thirds_of_100_000()] {
    confirm("100,000 members overlap", check_overlap(rule, rule) is :always)
  }

  split = check_overlap(majority(nodes(0, 3_001)), majority(nodes(0, 3_003)))
  confirm(
    "two majorities of 3,000 split",
    split is :disjoint(one, other) and one.size == 1_501 and other.size == 1_502,
  )

  before = majority(nodes(0, 100))
  after = majority(nodes(50, 150))
  joint = all_of([before, after])
  confirm("a joint rule overlaps its first half", check_overlap(joint, before) is :always)
  confirm("a joint rule overlaps its second half", check_overlap(joint, after) is :always)

  confirm(
    "rows cross columns",
    check_overlap(any_whole(rows(10)), any_whole(columns(10))) is :always,
  )
}

fn check_blocking() {
  listing = majority(nodes(0, 101)).blocking_groups()
  confirm(
    "about 1,800 groups of a majority of 101 are listed",
    listing is :unfinished(groups) and 1_750 <= groups.size < 1_850,
  )

  auditors = any_of([member("auditor"), member("deputy")])
  audited = all_of([majority(nodes(0, 21)), auditors]).blocking_groups()
  confirm(
    "25,520 groups of 11 are listed, and not the two auditors",
    audited is :unfinished(found) and found.size == 25_520 and found.all(group => group.size == 11),
  )
}

// The fewest of these weights that add up to more than a third of them all.
fn fewest_over_a_third(weights: [Int]) -> Int {
  total = weights.sum()
  var count = 0, left = total
  for weight in reverse weights.sorted() {
    if left <= total * 2 / 3 { break }
    left -= weight
    count += 1
  }

  count
}

fn check_fewest_among_100_000() {
  rule = two_thirds_of_100_000()
  weights = List.filled_by(100_000, stake_of)
  confirm(
    "one threshold over 100,000 is exact",
    rule.fewest_to_block() is :exactly(count, _) and count == fewest_over_a_third(weights),
  )
  for site_count in [2, 1_000, 50_001] {
    var sites = Sites(), totals = List.filled(site_count, 0)
    for at, weight in weights {
      sites["node{at}"] = "site{at % site_count}"
      totals[at % site_count] += weight
    }

    confirm(
      "one threshold over 100,000 is exact with sites",
      rule.fewest_to_block(sites: sites) is :exactly(lost, _)
        and lost == fewest_over_a_third(totals),
    )
  }

  even = majority(nodes(0, 100_000))
  confirm("two can split a majority of 100,000", fewest_to_split(even, even) is :exactly(2, _))
}

// These have size 1,000, and are made to cost the search as much as they can.
fn check_costliest_fewest() {
  // Blocking takes nearly everyone, so the tables are as large as they get.
  var parts = stakes(0, 987, at => 1_000_000 + at)
  for name in ["x", "y", "z"] {
    parts.push(any_of([member(name), member("{name}2")]).weighing(2_000_000))
    parts.push(member(name).weighing(1))
  }

  confirm(
    "three members with several places are exact",
    weighted(5_000_000, parts).fewest_to_block() is :exactly(_, _),
  )

  // Each site is in many thresholds, and few of those are decided until most sites are.
  var sites = Sites(), racks = List<Part>()
  for rack in 0..90 {
    for at in 0..10 { sites["node{10 * rack + at}"] = "site{at}" }
    weights = List.filled_by(
      10,
      at => member("node{10 * rack + at}").weighing(100 + (rack + 1) * (at + 3) % 97),
    )
    racks.push(weighted(300, weights).weighing(1))
  }

  confirm(
    "ten sites are exact",
    weighted(10, racks).fewest_to_block(sites: sites) is :exactly(_, _),
  )
}

// Each rule has 100,000 places, and each of its members can block it.
fn check_vetoes() {
  everyone = all_of(nodes(0, 100_000))
  most_thresholds = all_of(nodes(0, 100_000).map(node => wrapped(node, 4)))
  repeated = any_of(List.filled(4, all_of([any_of(List.filled(5, all_of(nodes(0, 5_000))))])))
  for rule in [everyone, most_thresholds, all_of([repeated])] {
    confirm(
      "every veto among 100,000 places is listed, in order",
      rule.blocking_groups() == :complete(rule.members().map(name => Set.of([name]))),
    )
  }
}

// A search recurses once for each member that it decides, and then into the rule. This rule takes
// it nearly as deep as the default budget can, with the deepest nesting at the bottom.
fn check_stack() {
  nested = wrapped(member("last"), quorum.max_nesting - 1)
  rule = all_of(nodes(0, 3_500) + [nested])
  confirm(
    "a deep group splits",
    check_overlap(rule, member("other")) is :disjoint(one, _) and one.size == 3_501,
  )

  // That rule is one group, which needs no search. With a choice in it, it does.
  with_choice = all_of(nodes(0, 3_500) + [nested, any_of([member("x"), member("y")])])
  confirm(
    "a deep search finds its split",
    check_overlap(with_choice, member("other")) is :disjoint(found, _) and found.size == 3_502,
  )

  repeated = all_of(nodes(0, 3_500) + [member("node0"), nested])
  confirm(
    "a deep search for who matters returns",
    Tally(repeated).who_matters().members().size == 3_501,
  )

  either = any_of(nodes(0, 3_500) + [nested])
  confirm("a deep search for blocking groups stops", either.blocking_groups() == :unfinished([]))

  // The estimates of the fewest follow the nesting too.
  confirm(
    "a deep rule's fewest to split is found",
    fewest_to_split(rule, all_of([member("other"), nested])) is :exactly(1, _),
  )
  confirm("a deep rule's fewest to block is found", either.fewest_to_block() is :exactly(3_501, _))
}

fn main() {
  check_overlaps()
  check_blocking()
  check_fewest_among_100_000()
  check_costliest_fewest()
  check_vetoes()
  check_stack()
}
