// Lists the groups that could make a vote fail.

part of quorum

// The groups are listed from the smallest to the largest.
pub type Blocking =
  // These are all of the minimal blocking groups.
  | complete(List<Set<Text>>)
  // The budget ran out. These are minimal blocking groups, but there may be more, even smaller
  // ones.
  | unfinished(List<Set<Text>>)

// A group blocks if the vote fails when they all say no, whatever the others reply. It's minimal if
// it wouldn't without any one of them. Only members who haven't replied are listed, so a vote that
// has passed has no groups, and one that has failed has just the empty one.
pub fn Tally.blocking_groups(self, budget: Steps = default_budget) -> Blocking {
  blocks = @formula_for(:no, @members)
  var work = Budget(budget)
  found = find_minimal_groups(blocks, @members.size, edit work)
  var groups = found.groups.map(votes => voters_of(votes, @members))
  groups.sort_by(group => group.size)
  if found.is_complete { :complete(groups) } else { :unfinished(groups) }
}

// The minimal blocking groups before anyone has replied.
pub fn Rule.blocking_groups(self, budget: Steps = default_budget) -> Blocking {
  Tally(self).blocking_groups(budget)
}

fn voters_of(votes: [Bool], numbered: Set<Text>) -> Set<Text> {
  var names = Set<Text>()
  for number, has_voted in votes {
    if has_voted { names.add(numbered.key_at(number)) }
  }

  names
}
