// Shows that a floor for splitting two formulas is one for splitting their rules.

part of quorum

spec fn is_formula_of(passes: Formula, rule: Rule, numbered: Set<Text>) -> Bool {
  (every number: Int {
    if mentions(passes, number) { 0 <= number < numbered.size }
  })
    and every group: Group {
      holds(passes, votes_for(:yes, group, numbered)) == satisfies(group, rule)
    }
}

proof fn encodes_a_rule(passes: Formula, rule: Rule, numbered: Set<Text>) {
  require is_formula_of(passes, rule, numbered)
  require every name: Text {
    if appears_in(name, rule) { numbered.has(name) }
  }

  claim passes is not :settled(_)

  is_never_foregone(rule, SpecSet<Text>(), as_group(numbered))
}

proof fn overlap_is_always_shared(first: Rule, second: Rule, sites: Sites?) {
  require every one: Group, other: Group { not is_split(first, second, one, other) }
  claim always_share(1, first, second, sites)

  prove every one: Group, other: Group, lost: Group {
    if satisfies(one, first)
        and satisfies(other, second)
        and are_within(one.intersection(other), lost, sites) {
      lost.size() >= 1
    }
  } by {
    if one.keys().first_where(name => other.has(name)) is some(name) {
      prove lost.has(site_of(name, sites))
    }
  }
}

proof fn floor_is_always_shared(
  floor: Int,
  pair: Pair,
  first: Rule,
  second: Rule,
  numbered: Set<Text>,
  numbering: SiteNumbers,
  sites: Sites?,
) {
  require is_formula_of(pair.first, first, numbered)
    and is_formula_of(pair.second, second, numbered)
  require numbering.are_of(numbered, sites) and pair.has_floor(floor, Set(), numbering.numbers)
  claim always_share(floor, first, second, sites)

  prove every one: Group, other: Group, lost: Group {
    if satisfies(one, first)
        and satisfies(other, second)
        and are_within(one.intersection(other), lost, sites) {
      lost.size() >= floor
    }
  } by {
    prove pair.splits_at(
      votes_of(lost, numbering.names),
      votes_for(:yes, one, numbered),
      votes_for(:yes, other, numbered),
      numbering.numbers,
    )
    turnout_is_in_group(lost, numbering.names)
  }
}

// A real example never shares less than a floor.
proof fn example_meets_floor(
  floor: Int,
  number: Int,
  example: Split,
  first: Rule,
  second: Rule,
  sites: Sites?,
) {
  require always_share(floor, first, second, sites) and example.shows(number, first, second, sites)
  claim number >= floor
}
