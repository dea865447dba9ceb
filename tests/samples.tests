// Rules of the kinds that real systems use.
import quorum { Part, Rule, RuleError, Sites, all_of, any_of, at_least, majority, member, weighted }
import random

pub fn nodes(from: Int, to: Int) -> List<Rule> {
  List.filled_by(to - from, at => member("node{from + at}"))
}

// The members n1, n2 and so on.
pub fn numbered(count: Int) -> List<Rule> { List.filled_by(count, at => member("n{at + 1}")) }

// Organizations of three nodes, each of which agrees when two of its nodes do.
pub fn federation(need: Int, organizations: Int) -> Rule fails RuleError {
  var rules = List<Rule>()
  for at in 0..organizations { rules.push(majority(nodes(3 * at, 3 * at + 3))) }
  at_least(need, rules)
}

// Any whole row of a square grid, or with the strides swapped, any whole column.
pub fn any_line(side: Int, line_stride: Int, node_stride: Int) -> Rule fails RuleError {
  var lines = List<Rule>()
  for line in 0..side {
    lines.push(
      all_of(List.filled_by(side, at => member("node{line * line_stride + at * node_stride}")))
    )
  }

  any_of(lines)
}

// More than some thirds of a total stake. The stakes are large and uneven, and differ by epoch.
pub fn staked(thirds: Int, from: Int, to: Int, epoch: Int = 0) -> Rule fails RuleError {
  var parts = List<Part>()
  for at in from..to {
    stake = 1_000_000_000 / (at + 10) + at * at * (epoch + 7) % 99_991
    parts.push(member("node{at}").weighing(stake))
  }

  weighted(parts.sum(part => part.weight) * thirds / 3 + 1, parts)
}

// The members e1, e2 and so on, for a prefix of "e".
pub fn named(prefix: Str, count: Int) -> List<Rule> {
  List.filled_by(count, at => member("{prefix}{at + 1}"))
}

pub fn uneven_regions() -> Rule fails RuleError {
  at_least(2, [majority(named("e", 21)), majority(named("w", 5)), majority(named("n", 3))])
}

// Each of v1 to v100 weighs less than the one before.
pub fn falling_stakes(need: Int, offset: Int) -> Rule fails RuleError {
  weighted(
    need,
    List.filled_by(100, at => member("v{at + 1}").weighing(1_000_000 / (at + 1 + offset))),
  )
}

pub fn stake() -> Rule fails RuleError { falling_stakes(1_629_423, 9) }

// A rule with this many thresholds and places, which may be wide, deep or in between. `next_node`
// gives the number of the member in each place.
pub fn random_rule(
  edit rng: random.Rng,
  size: Int,
  next_node: fn() -> Int,
  is_even: Bool = false,
) -> Rule fails RuleError {
  if size == 1 { return member("node{next_node()}") }
  largest = max(1, [3, 10, size / 10, size / 2, size][rng.below(5)])
  heaviest = [1, 20, 1_000_000_000_000][rng.below(3)]
  var parts = List<Part>(), left = size - 1, weight = 1 + rng.below(heaviest)
  while left > 0 {
    inner = min(left, 1 + rng.below(largest))
    if not is_even { weight = 1 + rng.below(heaviest) }
    parts.push(random_rule(edit rng, inner, next_node, is_even).weighing(weight))
    left -= inner
  }

  total = parts.sum(part => part.weight)
  weighted(
    1 + if rng.below(2) == 0 { rng.below(total) } else { total * (4 + rng.below(3)) / 8 },
    parts,
  )
}

// Gives each member a site, from its position in the rule.
pub fn sites_by(rule: Rule, site_at: fn(Int) -> Int) -> Sites {
  names = rule.members().keys()
  Map.of_pairs(List.filled_by(names.size, at => (names[at], "site{site_at(at)}")))
}

// A member's site is the first letter of its name.
pub fn sites_by_letter(rule: Rule) -> Sites {
  Map.of(rule.members().keys(), name => (name, copy name.first_bytes(1)))
}

// Each site is given with the letters that are its members' names.
pub fn sites_of_letters(sites: [(Text, Text)]) -> Sites {
  Map.of_pairs(
    sites.flat_map(((site, letters)) => letters.char_list().map(letter => ("{letter}", site)))
  )
}
