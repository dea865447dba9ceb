// Lemmas for the search for a split.

part of split

proof fn holds_for_everyone(formula: Formula, everyone: [Bool]) {
  require formula is not :settled(false) and is_numbered_below(formula, everyone.size)
  require every vote in everyone { vote }
  claim holds(formula, everyone)
}

// Giving some members' votes never puts a formula out of reach.
proof fn stays_sited(formula: Formula, rest: Formula, site_numbers: [Int]) {
  require is_sited(formula, site_numbers)
    and site_numbers.size <= Size.max_items()
    and implies(formula, rest)
  require every member: Int {
    if mentions(rest, member) { mentions(formula, member) }
  }

  claim is_sited(rest, site_numbers)

  holds_for_everyone(formula, site_numbers.map(_ => true))
}

// If no site can be shared, a split would be a counterexample.
proof fn only_disjoint_splits_count(
  pair: Pair,
  blocks: Formula,
  limit: Int,
  barred: Set<Int>,
  site_numbers: [Int],
) {
  require pair.is_sited(site_numbers)
    and site_numbers.size <= Size.max_items()
    and is_opposite(blocks, pair.second)
  require limit == 0 or pair.is_barred_by(barred, site_numbers)
  claim if implies(pair.first, blocks) { pair.has_floor(limit + 1, barred, site_numbers) }

  prove every sites: [Bool], one: [Bool], other: [Bool] {
    if pair.splits_at(sites, one, other, site_numbers)
        and turnout(sites) <= limit
        and every site in barred { not has_vote(sites, site) } {
      not implies(pair.first, blocks)
    }
  } by {
    spec kept = range_list(0, site_numbers.size)
      .map(member => has_vote(other, member) and mentions(pair.second, member))
    spec against = range_list(0, site_numbers.size).map(member => not kept[member])

    more_votes_hold(pair.first, one, against)
  }
}

proof fn counterexample_splits(
  pair: Pair,
  blocks: Formula,
  one: [Int],
  other: [Int],
  site_numbers: [Int],
) {
  require pair.is_sited(site_numbers)
    and site_numbers.size <= Size.max_items()
    and is_opposite(blocks, pair.second)
  require is_counterexample(one, pair.first, blocks)
  require every member in one { 0 <= member < site_numbers.size }
  require every member in other { mentions(pair.second, member) }
  require every member in 0..site_numbers.size {
    if mentions(pair.second, member) and not one.has(member) { other.has(member) }
  }

  claim are_enough(one, pair.first) and are_enough(other, pair.second)

  spec against = range_list(0, site_numbers.size).map(member => one.has(member))
  spec kept = range_list(0, site_numbers.size).map(member => not one.has(member))
  prove every votes: [Bool] {
    if have_voted(one, votes) { holds(pair.first, votes) }
  } by {
    more_votes_hold(pair.first, against, votes)
  }

  prove every votes: [Bool] {
    if have_voted(other, votes) { holds(pair.second, votes) }
  } by {
    more_votes_hold(pair.second, kept, votes)
  }
}

// A split either uses a site, and splits the rest with one fewer, or would do with that site
// barred.
proof fn floor_of_both_choices(
  pair: Pair,
  rest: Pair,
  site: Int,
  limit: Int,
  barred: Set<Int>,
  more_barred: Set<Int>,
  site_numbers: [Int],
) {
  require implies(pair.first, rest.first) and implies(pair.second, rest.second)
  require every member in 0..site_numbers.size {
    if rest.contests(member) { pair.contests(member) and site_numbers[member] != site }
  }

  require every other in more_barred { other == site or barred.has(other) }
  require rest.has_floor(limit, barred, site_numbers)
    and pair.has_floor(limit + 1, more_barred, site_numbers)
  claim pair.has_floor(limit + 1, barred, site_numbers)

  prove every sites: [Bool], one: [Bool], other: [Bool] {
    if pair.splits_at(sites, one, other, site_numbers)
        and has_vote(sites, site)
        and every each in barred { not has_vote(sites, each) } {
      turnout(sites) > limit
    }
  } by {
    prove rest.splits_at(sites.with_item_at(site, false), one, other, site_numbers)
  }
}
