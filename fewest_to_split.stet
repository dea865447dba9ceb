// Says how few members or sites have to vote both ways for two groups to each satisfy a rule.

part of quorum

// The numbers count the shared members' sites if sites were given, and otherwise those members.
pub type FewestToSplit =
  // Two groups can share this many, as the example's do, and no fewer.
  | exactly(Int, Split)
  // The budget ran out. No two groups share fewer than the first number, and the example's share
  // the second.
  | between(Int, Int, Split)

// A group that satisfies each rule, the members that they share, and those members' sites if sites
// were given.
pub data Split { first: Set<Text>, second: Set<Text>, shared: Set<Text>, sites: Set<Text> }

// Whether the members that two satisfying groups share are never at fewer sites than this.
pub spec fn always_share(floor: Int, first: Rule, second: Rule, sites: Sites?) -> Bool {
  every one: Group, other: Group, lost: Group {
    if satisfies(one, first)
        and satisfies(other, second)
        and are_within(one.intersection(other), lost, sites) {
      lost.size() >= floor
    }
  }
}

pub spec fn Split.shows(self, number: Int, first: Rule, second: Rule, sites: Sites?) -> Bool {
  satisfies(as_group(@first), first)
    and satisfies(as_group(@second), second)
    and (every name: Text {
      @shared.has(name) == (@first.has(name) and @second.has(name))
    })
    and is_counted(number, @shared, @sites, sites)
}

// To ask about one rule, pass it twice. Members that a group doesn't need are left out of it, as
// far as the budget lasts.
pub fn fewest_to_split(
  first: Rule,
  second: Rule,
  budget: Steps = default_budget,
  sites: Sites? = none,
) -> FewestToSplit fails SiteError {
  claim succeeds == (has_sites(first, sites) and has_sites(second, sites))
  claim if succeeds {
    match result {
      :exactly(number, example) =>
        always_share(number, first, second, sites) and example.shows(number, first, second, sites)
      :between(floor, number, example) => floor < number
        and always_share(floor, first, second, sites)
        and example.shows(number, first, second, sites)
    }
  }

  // It never knows less than the overlap check does with the same budget.
  claim if succeeds {
    match check_overlap(first, second, budget) {
      :always => result is :exactly(floor, _) | :between(floor, _, _) and floor >= 1
      :disjoint(_, _) => result is :exactly(0, _)
      :unfinished => true
    }
  }

  claim terminates

  numbered = first.members().union(second.members())
  numbering = number_sites(numbered, sites)

  // This has a budget of its own, so that the answer never says less than it does.
  overlap = check_overlap(first, second, budget)
  if overlap is :disjoint(one, other) {
    return :exactly(0, Split { first: one, second: other, shared: Set(), sites: Set() })
  }

  pair = Pair {
    first: Tally(first).formula_for(:yes, numbered),
    second: Tally(second).formula_for(:yes, numbered),
  }

  proof encodes_a_rule(pair.first, first, numbered)
  var work = Budget(budget)
  found = find_fewest_shared(pair, numbering.numbers, Int(overlap is :always), edit work)
  prove always_share(found.floor, first, second, sites) by {
    if found.floor > Int(overlap is :always) {
      floor_is_always_shared(found.floor, pair, first, second, numbered, numbering, sites)
    } else if overlap is :always {
      overlap_is_always_shared(first, second, sites)
    }
  }

  backers = names_of(found.example.one, numbered)
  others = names_of(found.example.other, numbered)
  prove have_voted(found.example.one, votes_for(:yes, as_group(backers), numbered))
  prove have_voted(found.example.other, votes_for(:yes, as_group(others), numbered))
  one = first.trimmed(first.in_order(backers), edit work)
  other = second.trimmed(second.in_order(others), edit work)
  shared = one.intersection(other)
  lost = numbering.sites_of(shared, numbered, proof_only(sites))

  prove are_within(as_group(shared), as_group(lost), sites)
  prove are_within(as_group(one).intersection(as_group(other)), as_group(lost), sites)
  example = Split {
    first: one,
    second: other,
    shared,
    sites: if sites is none { Set() } else { lost },
  }

  if lost.size <= found.floor {
    :exactly(lost.size, example)
  } else {
    :between(found.floor, lost.size, example)
  }
}
