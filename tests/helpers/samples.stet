// Rules of the kinds that real systems use. This is a plain module so that the scripts in test/ can
// import it too.
import quorum {
  Part, Rule, RuleError, Sites, all_of, any_of, at_least, majority, member, weighted,
  weighted_majority,
}
import random

pub fn node(number: Int, prefix: Str = "node") -> Rule { member("{prefix}{number}") }

// The members with the numbers from..to.
pub fn nodes(from: Int, to: Int, prefix: Str = "node") -> List<Rule> {
  List.filled_by(to - from, at => node(from + at, prefix))
}

// A member for each letter.
pub fn letters(text: Str) -> List<Rule> { text.char_list().map(letter => member("{letter}")) }

pub fn majority_of(names: Str) -> Rule fails RuleError { majority(letters(names)) }

// Organizations of three nodes, each of which agrees when two of its nodes do.
pub fn federation(need: Int, organizations: Int) -> Rule fails RuleError {
  var rules = List<Rule>()
  for at in 0..organizations { rules.push(majority(nodes(3 * at, 3 * at + 3))) }
  at_least(need, rules)
}

pub fn uneven_regions() -> Rule fails RuleError {
  at_least(2, [majority(nodes(0, 21, "e")), majority(nodes(0, 5, "w")), majority(nodes(0, 3, "n"))])
}

// Puts a rule under this many thresholds that have no other part.
pub fn wrapped(take rule: Rule, levels: Int) -> Rule fails RuleError {
  for _ in 0..levels { rule = weighted(1, [rule.weighing(1)]) }
  rule
}

// The numbers of the nodes in each row of a square grid.
pub fn rows(side: Int) -> List<List<Int>> {
  List.filled_by(side, row => List.filled_by(side, column => side * row + column))
}

pub fn columns(side: Int) -> List<List<Int>> {
  List.filled_by(side, column => List.filled_by(side, row => side * row + column))
}

// The same lines, with every other one listed backwards.
pub fn zigzag(lines: [List<Int>]) -> List<List<Int>> {
  List.filled_by(lines.size, at => if at % 2 == 0 { lines[at] } else { lines[at].reversed() })
}

// A list of groups: any one of these groups of nodes, which needs all of its members.
pub fn any_whole(groups: [List<Int>]) -> Rule fails RuleError {
  any_of(groups.map(group => all_of(group.map(number => node(number)))))
}

// Both a whole row and a whole column.
pub fn grid_quorum(side: Int) -> Rule fails RuleError {
  all_of([any_whole(rows(side)), any_whole(columns(side))])
}

// The nodes from..to, each with the weight that's given for its number.
pub fn stakes(from: Int, to: Int, weight_of: fn(Int) -> Int) -> List<Part> {
  List.filled_by(to - from, at => node(from + at).weighing(weight_of(from + at)))
}

pub fn over_thirds(thirds: Int, take parts: List<Part>) -> Rule fails RuleError {
  weighted(parts.sum(part => part.weight) * thirds / 3 + 1, parts)
}

// More than some thirds of a stake that has a few large holders, and shifts a little each epoch.
pub fn staked(thirds: Int, from: Int, to: Int, epoch: Int = 0) -> Rule fails RuleError {
  over_thirds(
    thirds,
    stakes(from, to, at => 1_000_000_000 / (at + 10) + at * at * (epoch + 7) % 99_991),
  )
}

// Two thirds of a stake among 100 nodes, each of which weighs less than the one before. A smaller
// offset makes it fall more steeply.
pub fn falling_stake(offset: Int = 10) -> Rule fails RuleError {
  over_thirds(2, stakes(0, 100, at => 1_000_000 / (at + offset)))
}

// A majority in which hardly any two groups weigh the same, so a search can't try them all. Each
// factor gives other weights.
pub fn uneven_majority(from: Int, to: Int, factor: Int = 7_919) -> Rule fails RuleError {
  weighted_majority(stakes(from, to, at => 1_000_000 + at * at * at * factor % 1_000_003))
}

// A rule with this many thresholds and places, which may be wide, deep or in between. `next_node`
// gives the number of the member in each place.
pub fn random_rule(
  edit rng: random.Rng,
  size: Int,
  next_node: fn() -> Int,
  is_even: Bool = false,
) -> Rule fails RuleError {
  if size == 1 { return node(next_node()) }
  largest = max(1, [3, 10, size / 10, size / 2, size][rng.below(5)])
  heaviest = [1, 20, 1_000_000_000_000][rng.below(3)]
  var parts = List<Part>(), left = size - 1, weight = 1 + rng.below(heaviest)
  while left > 0 {
    inner = min(left, 1 + rng.below(largest))
    if not is_even { weight = 1 + rng.below(heaviest) }

    // allow(may-not-terminate): Each part is smaller than the whole.
    parts.push(random_rule(edit rng, inner, next_node, is_even).weighing(weight))
    left -= inner
  }

  total = parts.sum(part => part.weight)
  weighted(
    1 + if rng.below(2) == 0 { rng.below(total) } else { total * (4 + rng.below(3)) / 8 },
    parts,
  )
}

// A rule of this size in which each member has one place, and each threshold's parts weigh the
// same.
pub fn random_even_rule(edit rng: random.Rng, size: Int) -> Rule fails RuleError {
  var count = 0
  random_rule(edit rng, size, () => {
    count += 1
    count
  }, is_even: true)
}

// Puts a rule under up to `levels` thresholds that each can't be met without it. Each of those has
// up to three more parts, which `draw_other` gives.
pub fn random_requiring(
  take rule: Rule,
  levels: Int,
  edit rng: random.Rng,
  draw_other: fn(edit random.Rng) -> Rule fails RuleError,
) -> Rule fails RuleError {
  for _ in 0..rng.below(levels + 1) {
    var parts = List<Part>()
    for _ in 0..rng.below(4) {
      other = draw_other(edit rng)
      parts.push(other.weighing(rng.below(5)))
    }

    without_it = parts.sum(part => part.weight)
    weight = 1 + rng.below(5)
    parts.insert(rng.below(parts.size + 1), rule.weighing(weight))
    rule = weighted(without_it + 1 + rng.below(weight), parts)
  }

  rule
}

// Gives each member a site, from its position in the rule.
pub fn sites_by(rule: Rule, site_at: fn(Int) -> Int) -> Sites {
  names = rule.members().keys()
  Map.of_pairs(List.filled_by(names.size, at => (names[at], "site{site_at(at)}")))
}

// A member's site is the first letter of its name.
pub fn sites_by_letter(rule: Rule) -> Sites {
  Map.of(rule.members().keys(), name => (name, copy name.first_bytes(1)))
}

// Each site is given with the letters that are its members' names.
pub fn sites_of_letters(sites: [(Text, Text)]) -> Sites {
  Map.of_pairs(
    sites.flat_map(((site, letters)) => letters.char_list().map(letter => ("{letter}", site)))
  )
}
