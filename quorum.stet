// Nested, weighted quorum rules, such as "two of three regions, each by a weighted majority".

pub module

// A panic would end the caller's program, so every index and sum here and in engine/ is proved.
must only panic explicitly

import ./engine/budget as budgets { Budget }
import ./engine/fewest { are_enough, find_fewest, have_voted, is_floor, turnout }
import ./engine/influence {
  Influence, find_influence, has_influence, ignores, keeps_others, someone_has_a_say, tips,
}
import ./engine/lone { is_lone, only }
import ./engine/minimal { MinimalGroups, find_minimal_groups, is_minimal }
import ./engine/implication { are_votes_of, compare }
import ./engine/regroup { by_site, is_by_site, mentions_site, spread }
import ./engine/split { Pair, find_fewest_shared }
import ./engine/formula {
  Formula, Gate, Term, all_votes_hold, gate, has_vote, holds, implies, is_numbered_below, mentions,
  more_votes_hold, needs_a_vote, score, sole_formula, weight_of,
}

part tally
part count
part encoding
part names
part trimming
part overlap
part mattering
part blocking
part sites
part fewest_to_block
part fewest_to_split
part proofs/blocking
part proofs/encoding
part proofs/fewest_to_block
part proofs/fewest_to_split
part proofs/mattering
part proofs/tally

// How much work a search may do. A step is a visit to one threshold or member, so it doesn't depend
// on the machine.
pub type Steps = budgets.Steps

pub const default_budget = 10_000_000

// Rules are walked by recursion, so this keeps a generated one from overflowing the stack.
pub const max_nesting = 1_000

// Says which groups of members are enough. All of its members always are, and an empty group never
// is.
pub type Rule { shape: Shape, nesting: Size }
  claim can_go_either_way(@shape)
  claim if @shape is :threshold(_, parts) {
    parts.sum(part => part.weight) <= Int.max_value() and every part in parts { part.weight >= 0 }
  }
  claim @nesting <= max_nesting
  claim match @shape {
    :member(_) => @nesting == 0
    :threshold(_, parts) => {
      (every part in parts { part.rule.nesting < @nesting })
        and any part in parts { part.rule.nesting == @nesting - 1 }
    }
  }

// A threshold is met when the parts that are satisfied weigh at least its number.
type Shape = member(Text) | threshold(Int, List<Part>)

// One of the things that a threshold counts.
pub data Part { weight: Int, rule: Rule }

pub type RuleError =
  | negative_weight(Int)
  | total_weight_overflows
  | needs_nobody(Int)
  | out_of_reach(Shortfall)
  | too_deep

pub data Shortfall { need: Int, total: Int }

RuleError is Shown {
  fn text(self) -> Text {
    match self {
      :negative_weight(weight) => "a weight can't be negative, but one is {weight}"
      :total_weight_overflows => "a threshold's weights add up to more than an Int holds"
      :needs_nobody(need) => "a threshold of {need} would pass with nobody's agreement"
      :out_of_reach(gap) => "a threshold of {gap.need} can't be reached with a total of {gap.total}"
      :too_deep => "thresholds are nested more than {max_nesting} deep"
    }
  }
}

// A group of members as claims see it, which can be of any size.
pub type Group = SpecSet<Text>

pub spec fn as_group(names: Set<Text>) -> Group {
  claim every name: Text { result.has(name) == names.has(name) }

  SpecSet.of(names.keys())
}

// What a rule means. The package's claims are all stated in terms of this.
pub spec fn satisfies(group: Group, rule: Rule) -> Bool {
  match rule.shape {
    :member(name) => group.has(name)
    :threshold(need, parts) => {
      parts.sum(part => if satisfies(group, part.rule) { part.weight } else { 0 }) >= need
    }
  }
}

pub spec fn weight_won(group: Group, parts: [Part]) -> Int {
  parts.sum(part => if satisfies(group, part.rule) { part.weight } else { 0 })
}

pub spec fn appears_in(name: Str, rule: Rule) -> Bool {
  match rule.shape {
    :member(other) => other == name
    :threshold(_, parts) => any part in parts { appears_in(name, part.rule) }
  }
}

// Even a member who weighs nothing stays a member, and so may reply.
pub spec fn has_members_of(whole: Rule, rules: [Rule]) -> Bool {
  every name: Text {
    appears_in(name, whole) == any rule in rules { appears_in(name, rule) }
  }
}

// Whether a threshold over these parts can be built.
pub spec fn is_buildable(need: Int, parts: [Part]) -> Bool {
  1 <= need <= parts.sum(part => part.weight) <= Int.max_value()
    and every part in parts { part.weight >= 0 and can_nest(part.rule) }
}

pub spec fn can_nest(rule: Rule) -> Bool { rule.nesting < max_nesting }

spec fn can_go_either_way(shape: Shape) -> Bool {
  :threshold(need, parts) = shape else return true
  1 <= need <= parts.sum(part => part.weight)
}

// No rule passes with nobody's agreement, and none is out of reach of all its members.
pub proof fn is_never_foregone(rule: Rule, nobody: Group, everyone: Group) {
  require every name: Text {
    if appears_in(name, rule) { everyone.has(name) and not nobody.has(name) }
  }

  claim satisfies(everyone, rule) and not satisfies(nobody, rule)

  if rule.shape is :threshold(_, parts) {
    prove every part in parts {
      satisfies(everyone, part.rule) and not satisfies(nobody, part.rule)
    } by {
      is_never_foregone(part.rule, nobody, everyone)
    }
  }
}

// More agreement never hurts, and only the rule's own members count.
pub proof fn larger_group_satisfies(rule: Rule, small: Group, large: Group) {
  require every name in small.keys() { large.has(name) or not appears_in(name, rule) }
  claim if satisfies(small, rule) { satisfies(large, rule) }

  if rule.shape is :threshold(_, parts) {
    prove every part in parts {
      if satisfies(small, part.rule) { satisfies(large, part.rule) }
    } by {
      larger_group_satisfies(part.rule, small, large)
    }
  }
}

// A rule that one member satisfies. The same name is the same member, wherever it appears.
pub fn member(name: Str) -> Rule {
  claim every group: Group { satisfies(group, result) == group.has(name) }
  claim every other: Text { appears_in(other, result) == (other == name) }

  Rule { shape: :member(name), nesting: 0 }
}

// One rule for each name, to pass to `majority` and the like.
pub fn members(names: [Str]) -> List<Rule> {
  claim result.size == names.size
  claim every at, rule in result { rule.shape is :member(name) and name == names[at] }

  names.map(name => member(name))
}

// Gives a rule its weight in `weighted` or `weighted_majority`.
pub fn Rule.weighing(take self, weight: Int) -> Part {
  claim result.weight == weight and identical(result.rule, old self)

  Part { weight, rule: self }
}

// A rule that's satisfied when the parts that are satisfied weigh at least `need`.
pub fn weighted(need: Int, take parts: List<Part>) -> Rule fails RuleError {
  claim succeeds == is_buildable(need, old parts)
  claim if succeeds { has_members_of(result, (old parts).map(part => part.rule)) }
  claim if succeeds {
    every group: Group {
      satisfies(group, result) == (weight_won(group, old parts) >= need)
    }
  }

  // A rule that always passes or never can is a mistake, such as an empty list of replicas, and
  // would otherwise only show when a vote was decided without anyone having been asked.
  total = total_weight(parts)
  if need < 1 { fail :needs_nobody(need) }
  if need > total { fail :out_of_reach(Shortfall { need, total }) }

  var nesting: Size = 1
  for at, part in parts {
    invariant nesting <= max_nesting and every done in parts[..at] { done.rule.nesting < nesting }
    invariant if at == 0 {
      nesting == 1
    } else {
      any done in parts[..at] { done.rule.nesting == nesting - 1 }
    }

    if part.rule.nesting >= max_nesting { fail :too_deep }
    nesting = max(nesting, part.rule.nesting + 1)
  }

  Rule { shape: :threshold(need, parts), nesting }
}

// More than half of the weight. A tie isn't enough.
pub fn weighted_majority(take parts: List<Part>) -> Rule fails RuleError {
  claim succeeds == is_buildable(1, old parts)
  claim if succeeds { has_members_of(result, (old parts).map(part => part.rule)) }
  claim if succeeds {
    every group: Group {
      satisfies(group, result)
        == (2 * weight_won(group, old parts) > (old parts).sum(part => part.weight))
    }
  }

  weighted(total_weight(parts) / 2 + 1, parts)
}

pub fn at_least(count: Int, rules: [Rule]) -> Rule fails RuleError {
  claim succeeds == (1 <= count <= rules.size and every rule in rules { can_nest(rule) })
  claim if succeeds { has_members_of(result, rules) }
  claim if succeeds {
    every group: Group {
      satisfies(group, result) == (rules.count(rule => satisfies(group, rule)) >= count)
    }
  }

  weighted(count, rules.map(rule => Part { weight: 1, rule }))
}

// More than half of the rules. A tie isn't enough.
pub fn majority(rules: [Rule]) -> Rule fails RuleError {
  claim succeeds == (rules.size > 0 and every rule in rules { can_nest(rule) })
  claim if succeeds { has_members_of(result, rules) }
  claim if succeeds {
    every group: Group {
      satisfies(group, result) == (2 * rules.count(rule => satisfies(group, rule)) > rules.size)
    }
  }

  at_least(rules.size / 2 + 1, rules)
}

pub fn all_of(rules: [Rule]) -> Rule fails RuleError {
  claim succeeds == (rules.size > 0 and every rule in rules { can_nest(rule) })
  claim if succeeds { has_members_of(result, rules) }
  claim if succeeds {
    every group: Group {
      satisfies(group, result) == every rule in rules { satisfies(group, rule) }
    }
  }

  at_least(rules.size, rules)
}

pub fn any_of(rules: [Rule]) -> Rule fails RuleError {
  claim succeeds == (rules.size > 0 and every rule in rules { can_nest(rule) })
  claim if succeeds { has_members_of(result, rules) }
  claim if succeeds {
    every group: Group {
      satisfies(group, result) == any rule in rules { satisfies(group, rule) }
    }
  }

  at_least(1, rules)
}

fn total_weight(parts: [Part]) -> Int fails RuleError {
  claim if succeeds { result == parts.sum(part => part.weight) and result >= 0 }
  claim succeeds
    == (parts.sum(part => part.weight) <= Int.max_value()
      and every part in parts { part.weight >= 0 })

  var total = 0
  for part in parts {
    if part.weight < 0 { fail :negative_weight(part.weight) }
    total = total.checked_add(part.weight) else fail :total_weight_overflows
  }

  total
}

// Names that the rule doesn't have are ignored.
pub fn Rule.is_satisfied_by(self, group: Set<Text>) -> Bool {
  claim result == satisfies(as_group(group), self)

  match @shape {
    :member(name) => group.has(name)
    :threshold(need, parts) => {
      var won = 0
      for at, part in parts {
        invariant won == weight_won(as_group(group), parts[..at])
        invariant 0 <= won <= parts[..at].sum(done => done.weight)

        if part.rule.is_satisfied_by(group) { won += part.weight }
      }

      won >= need
    }
  }
}

// Everyone that the rule names, in the order that they first appear.
pub fn Rule.members(self) -> Set<Text> {
  claim every name: Text { result.has(name) == appears_in(name, self) }

  var names = Set<Text>()
  @add_members(edit names)
  names
}

fn Rule.add_members(self, edit names: Set<Text>) {
  claim every name: Text {
    names.has(name) == ((old names).has(name) or appears_in(name, self))
  }

  match @shape {
    :member(name) => names.add(name)
    :threshold(_, parts) => for part in parts { part.rule.add_members(edit names) }
  }
}
