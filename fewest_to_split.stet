// Says how few members or sites have to vote both ways for two groups to each satisfy a rule.

part of quorum

// The numbers count the shared members' sites if sites were given, and otherwise those members.
pub type FewestToSplit =
  // Two groups can share this many, as the example's do, and no fewer.
  | exactly(Int, Split)
  // The budget ran out. No two groups share fewer than the first number, and the example's share
  // the second.
  | between(Int, Int, Split)

// A group that satisfies each rule, the members that they share, and those members' sites if sites
// were given.
pub data Split { first: Set<Text>, second: Set<Text>, shared: Set<Text>, sites: Set<Text> }

// Whether the members that two satisfying groups share are never at fewer sites than this.
pub spec fn always_share(floor: Int, first: Rule, second: Rule, sites: Sites?) -> Bool {
  every one: Group, other: Group, lost: Group {
    if satisfies(one, first)
        and satisfies(other, second)
        and are_within(one.intersection(other), lost, sites) {
      lost.size() >= floor
    }
  }
}

pub spec fn Split.shows(self, number: Int, first: Rule, second: Rule, sites: Sites?) -> Bool {
  satisfies(as_group(@first), first)
    and satisfies(as_group(@second), second)
    and (every name: Text {
      @shared.has(name) == (@first.has(name) and @second.has(name))
    })
    and is_counted(number, @shared, @sites, sites)
}

// To ask about one rule, pass it twice. Members that a group doesn't need are left out of it, as
// far as the budget lasts.
pub fn fewest_to_split(
  first: Rule,
  second: Rule,
  budget: Steps = default_budget,
  sites: Sites? = none,
) -> FewestToSplit fails SiteError {
  claim succeeds == (has_sites(first, sites) and has_sites(second, sites))
  claim if succeeds {
    match result {
      :exactly(number, example) =>
        always_share(number, first, second, sites) and example.shows(number, first, second, sites)
      :between(floor, number, example) => floor < number
        and always_share(floor, first, second, sites)
        and example.shows(number, first, second, sites)
    }
  }

  // It never knows less than the overlap check does with the same budget.
  claim if succeeds {
    match check_overlap(first, second, budget) {
      :always => result is :exactly(floor, _) | :between(floor, _, _) and floor >= 1
      :disjoint(_, _) => result is :exactly(0, _)
      :unfinished => true
    }
  }

  claim terminates

  numbered = first.members().union(second.members())
  numbering = number_sites(numbered, sites)

  // This gets the whole budget, so that it says just what it would if it were asked directly.
  known_floor = match check_overlap(first, second, budget) {
    :disjoint(one, other) =>
      return :exactly(0, Split { first: one, second: other, shared: Set(), sites: Set() })
    :always => {
      proof overlap_is_always_shared(first, second, sites)
      1
    }
    :unfinished => 0
  }

  var work = Budget(budget)
  found = find_groups(first, second, numbered, numbering, proof_only(sites), known_floor, edit work)
  one = first.trimmed(found.one, edit work)
  other = second.trimmed(found.other, edit work)
  (number, example) = count_split(one, other, numbered, numbering, sites)
  proof example_meets_floor(found.floor, number, example, first, second, sites)
  if number <= found.floor {
    :exactly(number, example)
  } else {
    :between(found.floor, number, example)
  }
}

// A group that satisfies each rule, and the least that any two such groups can share.
data FoundGroups { floor: Int, one: Set<Text>, other: Set<Text> }

// Searches for the two groups that share the least, starting from a floor that's already known.
fn find_groups(
  first: Rule,
  second: Rule,
  numbered: Set<Text>,
  numbering: SiteNumbers,
  sites: ProofOnly<Sites?>,
  known_floor: Int,
  edit budget: Budget,
) -> FoundGroups {
  proved require every name: Text {
    if appears_in(name, first) or appears_in(name, second) { numbered.has(name) }
  }

  proved require numbering.are_of(numbered, sites)
  proved require known_floor >= 0 and always_share(known_floor, first, second, sites)
  claim result.floor >= known_floor and always_share(result.floor, first, second, sites)
  claim satisfies(as_group(result.one), first) and satisfies(as_group(result.other), second)
  claim numbered.has_all(result.one)

  pair = Pair {
    first: Tally(first).formula_for(:yes, numbered),
    second: Tally(second).formula_for(:yes, numbered),
  }

  proof encodes_a_rule(pair.first, first, numbered)
  found = find_fewest_shared(pair, numbering.numbers, known_floor, edit budget)
  prove always_share(found.floor, first, second, sites) by {
    if found.floor > known_floor {
      floor_is_always_shared(found.floor, pair, first, second, numbered, numbering, sites)
    }
  }

  one = names_of(found.example.one, numbered)
  other = names_of(found.example.other, numbered)
  prove have_voted(found.example.one, votes_for(:yes, as_group(one), numbered))
  prove have_voted(found.example.other, votes_for(:yes, as_group(other), numbered))
  FoundGroups { floor: found.floor, one: first.in_order(one), other: second.in_order(other) }
}

// Counts what two groups share, in members or sites, and makes an example of them.
fn count_split(
  take one: Set<Text>,
  take other: Set<Text>,
  numbered: Set<Text>,
  numbering: SiteNumbers,
  sites: Sites?,
) -> (Int, Split) {
  proved require numbering.are_of(numbered, sites) and numbered.has_all(one)
  claim identical(result.1.first, old one) and identical(result.1.second, old other)
  claim every name: Text {
    result.1.shared.has(name) == ((old one).has(name) and (old other).has(name))
  }

  claim is_counted(result.0, result.1.shared, result.1.sites, sites)

  shared = one.intersection(other)
  lost = numbering.sites_of(shared, numbered, proof_only(sites))
  (
    lost.size,
    Split { first: one, second: other, shared, sites: if sites is none { Set() } else { lost } },
  )
}
