// Finds how few sites the shared members of two groups can be at, if each satisfies its formula.

import ./budget { Budget, OutOfBudget }
import ./fewest {
  are_enough, find_fewest, have_voted, members_are_enough, passes_per_branch, turnout,
}
import ./formula {
  Formula, evened, has_vote, holds, implies, is_numbered_below, is_opposite, mentions,
  more_votes_hold,
}
import ./implication { compare_by_search, is_counterexample }
import ./regroup { by_site, spread }
import ./sharing { both, must_share }
import ./sparing { take_sparingly }

part proofs/split

pub data Pair { first: Formula, second: Formula }
pub data Groups { one: List<Int>, other: List<Int> }
pub data FewestShared { floor: Int, example: Groups }

// Each member has a site, and there are no more sites than members.
pub spec fn is_sited(formula: Formula, site_numbers: [Int]) -> Bool {
  formula is not :settled(false)
    and is_numbered_below(formula, site_numbers.size)
    and every site in site_numbers { 0 <= site < site_numbers.size }
}

pub spec fn Pair.is_sited(self, site_numbers: [Int]) -> Bool {
  is_sited(@first, site_numbers) and is_sited(@second, site_numbers)
}

pub spec fn Pair.is_won_by(self, groups: Groups) -> Bool {
  are_enough(groups.one, @first) and are_enough(groups.other, @second)
}

// Whether two groups satisfy the formulas, and only share members at the sites that have a vote.
pub spec fn Pair.splits_at(
  self,
  sites: [Bool],
  one: [Bool],
  other: [Bool],
  site_numbers: [Int],
) -> Bool {
  holds(@first, one) and holds(@second, other) and every member in 0..site_numbers.size {
    if @contests(member) and has_vote(one, member) and has_vote(other, member) {
      has_vote(sites, site_numbers[member])
    }
  }
}

pub spec fn Pair.contests(self, member: Int) -> Bool {
  mentions(@first, member) and mentions(@second, member)
}

// Whether it takes this many sites to split, without using any that's barred.
pub spec fn Pair.has_floor(self, floor: Int, barred: Set<Int>, site_numbers: [Int]) -> Bool {
  every sites: [Bool], one: [Bool], other: [Bool] {
    if @splits_at(sites, one, other, site_numbers)
        and every site in barred { not has_vote(sites, site) } {
      turnout(sites) >= floor
    }
  }
}

// The caller may already know of a floor.
pub fn find_fewest_shared(
  pair: Pair,
  site_numbers: [Int],
  known_floor: Int,
  edit budget: Budget,
) -> FewestShared {
  proved require pair.is_sited(site_numbers) and pair.first is not :settled(_) and known_floor >= 0
  claim pair.is_won_by(result.example)
  claim result.floor == known_floor
    or (result.floor > known_floor and pair.has_floor(result.floor, Set(), site_numbers))

  needed = find_fewest(pair.sites_needed(site_numbers), proof_only(site_numbers.size), edit budget)
  example = pair.groups_around(Set.of(needed.example), site_numbers, edit budget)
  start = max(needed.floor, known_floor)

  // Each search that finds nothing raises the floor, so the first split that's found is the best.
  size = example.count_shared(site_numbers)
  for floor in start..size {
    // The floor is the caller's, or one that the weights or a search have shown.
    invariant floor == known_floor
      or (floor > known_floor and pair.has_floor(floor, Set(), site_numbers))

    found = search(pair, floor, Set(), site_numbers, edit budget) catch _ {
      return FewestShared { floor, example }
    }

    if found is some(groups) { return FewestShared { floor, example: groups } }
  }

  FewestShared { floor: max(start, size), example }
}

fn Groups.count_shared(self, site_numbers: [Int]) -> Int {
  proved require every member in @one { 0 <= member < site_numbers.size }

  Set.of(Set.of(@one).intersection(Set.of(@other)).keys().map(member => site_numbers[member])).size
}

// Looks for groups that share members at no more than `limit` sites. It takes one site after
// another, and either shares everyone there or bars it.
fn search(
  pair: Pair,
  limit: Int,
  barred: Set<Int>,
  site_numbers: [Int],
  edit budget: Budget,
) -> Groups? fails OutOfBudget {
  proved require pair.is_sited(site_numbers) and limit >= 0
  claim if succeeds and result is some(groups) { pair.is_won_by(groups) }
  claim if succeeds and result is none { pair.has_floor(limit + 1, barred, site_numbers) }
  claim budget.left <= (old budget).left
  decreases budget.left

  budget.spend(barred.size)
  budget.spend_each(pair.first.size(), passes_per_branch)
  budget.spend_each(pair.second.size(), passes_per_branch)
  needed = pair.sites_needed(site_numbers).given_all(barred, false)
  if needed is :settled(false) { return none }
  var rough = Budget.for_passes_only()
  fewest = find_fewest(needed, proof_only(site_numbers.size), edit rough)
  if fewest.floor > limit { return none }

  // The sites that the weights call for are the likeliest to do.
  next = if limit == 0 {
    none
  } else {
    fewest.example.first() else pair.contested_site(barred, site_numbers)
  }

  site = next else {
    // Nobody else can be shared, so the first group has to leave the second formula unblocked.
    blocks = pair.second.opposite()
    proof only_disjoint_splits_count(pair, blocks, limit, barred, site_numbers)
    :refuted(one) = compare_by_search(pair.first, blocks, edit budget) else return none
    other = pair.second.members().difference(Set.of(one)).keys()
    proof counterexample_splits(pair, blocks, one, other, site_numbers)
    return Groups { one, other }
  }

  shared = Groups {
    one: members_at(site, pair.first, site_numbers),
    other: members_at(site, pair.second, site_numbers),
  }

  rest = Pair {
    first: pair.first.given_all(Set.of(shared.one), true),
    second: pair.second.given_all(Set.of(shared.other), true),
  }

  proof stays_sited(pair.first, rest.first, site_numbers)
  proof stays_sited(pair.second, rest.second, site_numbers)

  // allow(deep-input): Each level has one more site decided, so n levels cost over n * n / 2 steps.
  if search(rest, limit - 1, barred, site_numbers, edit budget) is some(groups) {
    return Groups { one: groups.one + shared.one, other: groups.other + shared.other }
  }

  var more_barred = copy barred
  more_barred.add(site)
  found = search(pair, limit, more_barred, site_numbers, edit budget)
  if found is none {
    proof floor_of_both_choices(pair, rest, site, limit, barred, more_barred, site_numbers)
  }

  found
}

// A site that isn't barred, and has a member who's in both formulas.
fn Pair.contested_site(self, barred: Set<Int>, site_numbers: [Int]) -> Int? {
  proved require @is_sited(site_numbers)
  claim if result is none { @is_barred_by(barred, site_numbers) }

  wanted = @second.members()
  for member in @first.members() {
    if wanted.has(member) and not barred.has(site_numbers[member]) { return site_numbers[member] }
  }

  none
}

spec fn Pair.is_barred_by(self, barred: Set<Int>, site_numbers: [Int]) -> Bool {
  every member in 0..site_numbers.size {
    if @contests(member) { barred.has(site_numbers[member]) }
  }
}

fn members_at(site: Int, formula: Formula, site_numbers: [Int]) -> List<Int> {
  proved require is_numbered_below(formula, site_numbers.size)
  claim every member: Int {
    result.has(member) == (mentions(formula, member) and site_numbers[member] == site)
  }

  formula.members().keys().filter(member => site_numbers[member] == site)
}

// A formula that holds for the sites of the shared members, in every split.
fn Pair.sites_needed(self, site_numbers: [Int]) -> Formula {
  proved require @is_sited(site_numbers)
  claim is_sited(result, site_numbers)
  claim every sites: [Bool], one: [Bool], other: [Bool] {
    if @splits_at(sites, one, other, site_numbers) { holds(result, sites) }
  }

  shared = must_share(evened(@first), evened(@second))
  prove every sites: [Bool], one: [Bool], other: [Bool] {
    if @splits_at(sites, one, other, site_numbers) { holds(shared, spread(sites, site_numbers)) }
  } by {
    more_votes_hold(shared, both(one, other), spread(sites, site_numbers))
  }

  // It isn't out of reach, since both groups can be everyone.
  spec everyone = site_numbers.map(_ => true)
  proof holds_for_everyone(@first, everyone)
  proof holds_for_everyone(@second, everyone)  // That goes for the second group too.
  by_site(shared, site_numbers)
}

// Picks a first group that tries to share members only at these sites. The second group is everyone
// else, along with those at the fewest sites that it still needs.
fn Pair.groups_around(self, sites: Set<Int>, site_numbers: [Int], edit budget: Budget) -> Groups {
  proved require @is_sited(site_numbers) and @first is not :settled(_)
  claim @is_won_by(result)

  wanted = @second.members()
  free =
    @first.members().filter(member => not wanted.has(member) or sites.has(site_numbers[member]))
  taken = take_sparingly(@first, free).taken
  proof members_are_enough(taken, @first)
  one = taken.members()
  prove are_enough(one.keys(), @first)

  outsiders = wanted.difference(one)
  rest = @second.given_all(outsiders, true)
  proof stays_sited(@second, rest, site_numbers)
  found = find_fewest(by_site(rest, site_numbers), proof_only(site_numbers.size), edit budget)
  shared = Set.of(found.example)
  other = wanted.keys().filter(member => outsiders.has(member) or shared.has(site_numbers[member]))
  prove every votes: [Bool] {
    if have_voted(other, votes) { holds(@second, votes) }
  } by {
    spec site_votes = range_list(0, site_numbers.size).map(site => shared.has(site))
    prove have_voted(found.example, site_votes)
    prove every member in outsiders { other.has(member) }
    prove every member in 0..site_numbers.size {
      if mentions(rest, member) and shared.has(site_numbers[member]) { other.has(member) }
    }

    more_votes_hold(rest, spread(site_votes, site_numbers), votes)
  }

  Groups { one: one.keys(), other }
}
