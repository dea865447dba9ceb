// Says how few members or sites can make a vote fail.

part of quorum

// The numbers count sites if those were given, and otherwise members.
pub type FewestToBlock =
  // This many can block, as the example does, and no fewer can.
  | exactly(Int, Blockers)
  // The budget ran out. No fewer than the first number can block, and the example does so with the
  // second.
  | between(Int, Int, Blockers)
  // The vote has passed.
  | unblockable

// If sites were given, the members are everyone at these sites who hasn't replied. If not, there
// are no sites.
pub data Blockers { members: Set<Text>, sites: Set<Text> }

// Only members who haven't replied can say no, so a vote that has failed takes none.
pub fn Tally.fewest_to_block(
  self,
  budget: Steps = default_budget,
  sites: Sites? = none,
) -> FewestToBlock fails SiteError {
  numbering = number_sites(@members, sites)
  blocks = by_site(@formula_for(:no, @members), numbering.numbers)
  if blocks is :settled(false) { return :unblockable }

  var work = Budget(budget)
  found = find_fewest(blocks, proof_only(numbering.names.size), edit work)
  lost = names_of(found.example, numbering.names)
  example = @blockers_at(lost, sites)
  if lost.size <= found.floor {
    :exactly(lost.size, example)
  } else {
    :between(found.floor, lost.size, example)
  }
}

fn Tally.blockers_at(self, lost: Set<Text>, sites: Sites?) -> Blockers {
  given = sites else return Blockers { members: lost, sites: Set() }
  names = @members.filter(
    name => @reply_of(name) is none and given.get(name) is some(site) and lost.has(site)
  )
  Blockers { members: names, sites: lost }
}

// The fewest to block before anyone has replied, which is never `:unblockable`.
pub fn Rule.fewest_to_block(
  self,
  budget: Steps = default_budget,
  sites: Sites? = none,
) -> FewestToBlock fails SiteError {
  Tally(self).fewest_to_block(budget, sites)
}
