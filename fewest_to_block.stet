// Says how few members can make a vote fail.

part of quorum

pub type FewestToBlock =
  // This many can block, as the example does, and no fewer can.
  | exactly(Int, Blockers)
  // The budget ran out. No fewer than the first number can block, and the example does so with the
  // second.
  | between(Int, Int, Blockers)
  // The vote has passed.
  | unblockable

pub data Blockers { members: Set<Text> }

// Only members who haven't replied are counted, so a vote that has failed takes none.
pub fn Tally.fewest_to_block(self, budget: Steps = default_budget) -> FewestToBlock {
  blocks = @formula_for(:no, @members)
  if blocks is :settled(false) { return :unblockable }

  var work = Budget(budget)
  found = find_fewest(blocks, proof_only(@members.size), edit work)
  example = Blockers { members: names_of(found.example, @members) }
  size = example.members.size
  if size <= found.floor { :exactly(size, example) } else { :between(found.floor, size, example) }
}

// The fewest to block before anyone has replied, which is never `:unblockable`.
pub fn Rule.fewest_to_block(self, budget: Steps = default_budget) -> FewestToBlock {
  Tally(self).fewest_to_block(budget)
}
