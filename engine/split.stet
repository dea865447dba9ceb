// Finds how few sites the shared members of two groups can be at, if each satisfies its formula.

import ./budget { Budget }
import ./fewest { are_enough, find_fewest, have_voted, is_floor, members_are_enough, turnout }
import ./formula {
  Formula, all_votes_hold, has_vote, holds, is_numbered_below, mentions, more_votes_hold,
}
import ./implication { implies }
import ./regroup { by_site, is_by_site, spread }
import ./sharing { both, evened, must_share }
import ./sparing { take_sparingly }

part proofs/split

pub data Pair { first: Formula, second: Formula }
pub data Groups { one: List<Int>, other: List<Int> }
pub data FewestShared { floor: Int, example: Groups }

// Each member has a site, and there are no more sites than members.
pub spec fn is_sited(formula: Formula, site_of: [Int]) -> Bool {
  formula is not :settled(false)
    and is_numbered_below(formula, site_of.size)
    and every site in site_of { 0 <= site < site_of.size }
}

pub spec fn Pair.is_sited(self, site_of: [Int]) -> Bool {
  is_sited(@first, site_of) and is_sited(@second, site_of)
}

pub spec fn Pair.is_won_by(self, groups: Groups) -> Bool {
  are_enough(groups.one, @first) and are_enough(groups.other, @second)
}

// Whether two groups satisfy the formulas, and only share members at the sites that have a vote.
pub spec fn Pair.splits_at(
  self,
  sites: [Bool],
  one: [Bool],
  other: [Bool],
  site_of: [Int],
) -> Bool {
  holds(@first, one) and holds(@second, other) and every member in 0..site_of.size {
    if @contests(member) and has_vote(one, member) and has_vote(other, member) {
      has_vote(sites, site_of[member])
    }
  }
}

pub spec fn Pair.contests(self, member: Int) -> Bool {
  mentions(@first, member) and mentions(@second, member)
}

pub spec fn Pair.has_floor(self, floor: Int, site_of: [Int]) -> Bool {
  every sites: [Bool], one: [Bool], other: [Bool] {
    if @splits_at(sites, one, other, site_of) { turnout(sites) >= floor }
  }
}

// The caller may already know of a floor.
pub fn find_fewest_shared(
  pair: Pair,
  site_of: [Int],
  known: Int,
  edit budget: Budget,
) -> FewestShared {
  proved require pair.is_sited(site_of) and pair.first is not :settled(_)
  claim pair.is_won_by(result.example)
  claim result.floor == known or (result.floor > known and pair.has_floor(result.floor, site_of))

  needed = find_fewest(pair.sites_needed(site_of), proof_only(site_of.size), edit budget)
  example = pair.groups_around(Set.of(needed.example), site_of, edit budget)
  FewestShared { floor: max(needed.floor, known), example }
}

// A formula that holds for the sites of the shared members, in every split.
fn Pair.sites_needed(self, site_of: [Int]) -> Formula {
  proved require @is_sited(site_of)
  claim is_sited(result, site_of)
  claim every sites: [Bool], one: [Bool], other: [Bool] {
    if @splits_at(sites, one, other, site_of) { holds(result, sites) }
  }

  shared = must_share(evened(@first), evened(@second))
  prove every sites: [Bool], one: [Bool], other: [Bool] {
    if @splits_at(sites, one, other, site_of) { holds(shared, spread(sites, site_of)) }
  } by {
    more_votes_hold(shared, both(one, other), spread(sites, site_of))
  }

  spec everyone = site_of.map(_ => true)
  proof holds_for_everyone(@first, everyone)
  proof holds_for_everyone(@second, everyone)
  prove holds(shared, both(everyone, everyone))
  by_site(shared, site_of)
}

// Picks a first group that tries to share members only at these sites. The second group is everyone
// else, along with those at the fewest sites that it still needs.
fn Pair.groups_around(self, sites: Set<Int>, site_of: [Int], edit budget: Budget) -> Groups {
  proved require @is_sited(site_of) and @first is not :settled(_)
  claim @is_won_by(result)

  wanted = @second.members()
  free = @first.members().filter(member => not wanted.has(member) or sites.has(site_of[member]))
  taken = take_sparingly(@first, free).taken
  proof members_are_enough(taken, @first)
  one = taken.members()

  outsiders = wanted.difference(one)
  rest = @second.given_all(outsiders, true)
  proof stays_sited(@second, rest, site_of)
  found = find_fewest(by_site(rest, site_of), proof_only(site_of.size), edit budget)
  shared = Set.of(found.example)
  other = wanted.filter(member => outsiders.has(member) or shared.has(site_of[member])).keys()
  prove every votes: [Bool] {
    if have_voted(other, votes) { holds(@second, votes) }
  } by {
    spec site_votes = range_list(0, site_of.size).map(site => shared.has(site))
    prove have_voted(found.example, site_votes)
    more_votes_hold(rest, spread(site_votes, site_of), votes)
  }

  Groups { one: one.keys(), other }
}
