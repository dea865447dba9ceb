// Says how few members or sites have to vote both ways for two groups to each satisfy a rule.

part of quorum

// The numbers count the shared members' sites if sites were given, and otherwise those members.
pub type FewestToSplit =
  // Two groups can share this many, as the example's do, and no fewer.
  | exactly(Int, Split)
  // The budget ran out. No two groups share fewer than the first number, and the example's share
  // the second.
  | between(Int, Int, Split)

// A group that satisfies each rule, the members that they share, and those members' sites if sites
// were given.
pub data Split { first: Set<Text>, second: Set<Text>, shared: Set<Text>, sites: Set<Text> }

// To ask about one rule, pass it twice. Members that a group doesn't need are left out of it, as
// far as the budget lasts.
pub fn fewest_to_split(
  first: Rule,
  second: Rule,
  budget: Steps = default_budget,
  sites: Sites? = none,
) -> FewestToSplit fails SiteError {
  numbered = first.members().union(second.members())
  numbering = number_sites(numbered, sites)

  // This has a budget of its own, so that the answer never says less than it does.
  overlap = check_overlap(first, second, budget)
  if overlap is :disjoint(one, other) {
    return :exactly(0, Split { first: one, second: other, shared: Set(), sites: Set() })
  }

  pair = Pair {
    first: Tally(first).formula_for(:yes, numbered),
    second: Tally(second).formula_for(:yes, numbered),
  }

  var work = Budget(budget)
  found = find_fewest_shared(pair, numbering.numbers, Int(overlap is :always), edit work)
  one = first.trimmed(first.group_of(found.example.one, numbered), edit work)
  other = second.trimmed(second.group_of(found.example.other, numbered), edit work)
  shared = one.intersection(other)
  lost = numbering.sites_of(shared, numbered)
  example = Split {
    first: one,
    second: other,
    shared,
    sites: if sites is none { Set() } else { lost },
  }

  if lost.size <= found.floor {
    :exactly(lost.size, example)
  } else {
    :between(found.floor, lost.size, example)
  }
}

// The names of some members, in the order that they first appear in this rule.
fn Rule.group_of(self, numbers: [Int], numbered: Set<Text>) -> Set<Text> {
  @members().intersection(names_of(numbers, numbered))
}
