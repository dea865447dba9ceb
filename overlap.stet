// Checks whether two separate groups could each satisfy a rule, as in a split brain.

part of quorum

pub type Overlap =
  // Every group that satisfies the first rule shares a member with every one that satisfies the
  // second.
  | always
  // The first group satisfies the first rule, the second the second, and they share no member.
  | disjoint(Set<Text>, Set<Text>)
  // The budget ran out, so either of those may be true.
  | unfinished

pub spec fn is_split(first: Rule, second: Rule, one: Group, other: Group) -> Bool {
  satisfies(one, first) and satisfies(other, second) and not one.has_any(other)
}

// Looks for disjoint groups that satisfy two rules. To check a rule against itself, pass it twice.
// Members that a group doesn't need are left out of it, as far as the budget lasts.
pub fn check_overlap(first: Rule, second: Rule, budget: Steps = default_budget) -> Overlap {
  claim if result is :disjoint(one, other) {
    is_split(first, second, as_group(one), as_group(other))
  }

  claim if result is :always {
    every one: Group, other: Group { not is_split(first, second, one, other) }
  }

  claim terminates

  // The rules always overlap if every group that passes the first also blocks the second.
  numbered = first.members().union(second.members())
  passes_first = Tally(first).formula_for(:yes, numbered)
  blocks_second = Tally(second).formula_for(:no, numbered)

  // Everyone outside the other group would pass the first rule, and still not block the second.
  prove every one: Group, other: Group {
    if is_split(first, second, one, other) { not implies(passes_first, blocks_second) }
  } by {
    prove holds(passes_first, votes_for(:yes, one, numbered))
    prove not holds(blocks_second, votes_for(:no, other, numbered))
    more_votes_hold(passes_first, votes_for(:yes, one, numbered), votes_for(:no, other, numbered))
  }

  var work = Budget(budget)
  finding = compare(passes_first, blocks_second, proof_only(numbered.size), edit work) catch _ {
    return :unfinished
  }

  :refuted(voters) = finding else return :always

  // The voters pass the first rule. They don't block the second, so everyone else passes that.
  backers = names_of(voters, numbered)
  spec outsiders = as_group(numbered).difference(as_group(backers))
  prove are_votes_of(votes_for(:yes, as_group(backers), numbered), voters)
  prove are_votes_of(votes_for(:no, outsiders, numbered), voters)
  prove satisfies(outsiders, second)

  one = first.trimmed(backers, edit work)
  others = second.members().difference(one)
  proof larger_group_satisfies(second, outsiders, as_group(others))
  other = second.trimmed(others, edit work)
  :disjoint(one, other)
}
