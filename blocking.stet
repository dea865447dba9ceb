// Lists the groups that could make a vote fail.

part of quorum

// The groups that were found are listed from the smallest to the largest.
pub type Blocking =
  // These are all of the minimal blocking groups.
  | complete(List<Set<Text>>)
  // The budget ran out. These are minimal blocking groups, but there may be more, even smaller
  // ones. If any has two or more members, everyone who can block alone is listed.
  | unfinished(List<Set<Text>>)

pub spec fn listed(blocking: Blocking) -> [Set<Text>] {
  match blocking {
    :complete(groups) | :unfinished(groups) => groups
  }
}

// No group is listed twice, or after a larger one.
pub spec fn is_in_order(groups: [Set<Text>]) -> Bool {
  groups.all_distinct(group => as_group(group))
    and every at in 1..groups.size { groups[at - 1].size <= groups[at].size }
}

pub spec fn alone(name: Text) -> Group { SpecSet<Text>().with_key(name) }

// Whether the vote has to fail if this group says no, apart from one member who may be spared.
pub spec fn Tally.is_blocked_by(self, group: Group, spared: Text?) -> Bool {
  every ending: Group {
    if @could_end_with(ending) and satisfies(ending, @rule) {
      any name in group.keys() { name != spared and ending.has(name) }
    }
  }
}

pub spec fn Tally.is_minimal_blocker(self, group: Group) -> Bool {
  @is_blocked_by(group, none) and every name in group.keys() {
    @members.has(name) and @reply_of(name) is none and not @is_blocked_by(group, name)
  }
}

// A group blocks if the vote fails when they all say no, whatever the others reply. It's minimal if
// it wouldn't without any one of them. Only members who haven't replied are listed, so a vote that
// has passed has no groups, and one that has failed has just the empty one. Members who can
// block alone come first, in the order that they first appear in the rule.
pub fn Tally.blocking_groups(self, budget: Steps = default_budget) -> Blocking {
  claim every group in listed(result) { @is_minimal_blocker(as_group(group)) }
  claim is_in_order(listed(result))
  claim terminates
  claim if result is :complete(all) {
    every group: Group {
      if @is_minimal_blocker(group) {
        any each in all { as_group(each) == group }
      }
    }
  }

  // If I'm shown a group of two or more, I'm also shown everyone who can block alone.
  claim if any group in listed(result) { group.size >= 2 } {
    every name: Text {
      if @is_minimal_blocker(alone(name)) {
        any each in listed(result) { as_group(each) == alone(name) }
      }
    }
  }

  // The search pays for each numbered member at every step, so only those who are left get numbers.
  whole = @formula_for(:no, @members)
  left = names_of(whole.members().keys(), @members)
  blocks = renumbered(whole, @members, left)
  prove says_who_wins(blocks, :no, self, left)
  var work = Budget(budget)
  found = find_minimal_groups(blocks, left.size, edit work)
  var groups = found.lone.map(number => names_of([number], left))
    + found.others.map(votes => names_of_votes(votes, left))

  spec votes = found.as_votes(left.size)
  prove groups.size == votes.size
  prove every at, group in groups { is_same_group(as_group(group), votes[at], left) }

  // Each group that was found is a minimal blocker.
  prove every at, group in groups { @is_minimal_blocker(as_group(group)) } by {
    minimal_either_way(self, blocks, left, as_group(group), votes[at])
  }

  // And each minimal blocker was found, if the search finished.
  prove every group: Group {
    if found.is_complete and @is_minimal_blocker(group) {
      any each in groups { as_group(each) == group }
    }
  } by {
    if @is_minimal_blocker(group) {
      blockers_are_numbered(self, blocks, left, group)
      minimal_either_way(self, blocks, left, group, votes_of(group, left))
    }
  }

  // Even if it didn't, those of one member were found before any other.
  prove every name: Text {
    if not groups.is_empty() and @is_minimal_blocker(alone(name)) {
      any each in groups { as_group(each) == alone(name) }
    }
  } by {
    prove alone(name).keys().has(name)
    if @is_minimal_blocker(alone(name)) { blockers_are_numbered(self, blocks, left, alone(name)) }
    if left.position(name) is some(number) {
      minimal_either_way(self, blocks, left, alone(name), only(number, left.size))
    }
  }

  // No two have the same members, before the sort or after it.
  prove every i in 0..groups.size, j in 0..i { as_group(groups[i]) != as_group(groups[j]) } by {
    same_group_same_votes(as_group(groups[i]), votes[i], as_group(groups[j]), votes[j], left)
  }

  spec unsorted = groups
  groups.sort_by(group => group.size)
  proof permutation_distinct(groups, unsorted, group => as_group(group))
  if found.is_complete { :complete(groups) } else { :unfinished(groups) }
}

// Whether every group that satisfies the rule has a member of this one, other than one who may be
// spared.
pub spec fn Rule.is_blocked_by(self, group: Group, spared: Text?) -> Bool {
  every passing: Group {
    if satisfies(passing, self) {
      any name in group.keys() { name != spared and passing.has(name) }
    }
  }
}

pub spec fn Rule.is_minimal_blocker(self, group: Group) -> Bool {
  @is_blocked_by(group, none)
    and every name in group.keys() { appears_in(name, self) and not @is_blocked_by(group, name) }
}

// The minimal blocking groups before anyone has replied.
pub fn Rule.blocking_groups(self, budget: Steps = default_budget) -> Blocking {
  claim every group in listed(result) { @is_minimal_blocker(as_group(group)) }
  claim is_in_order(listed(result))
  claim terminates
  claim if result is :complete(all) {
    every group: Group {
      if @is_minimal_blocker(group) {
        any each in all { as_group(each) == group }
      }
    }
  }

  // If I'm shown a group of two or more, I'm also shown everyone who can block alone.
  claim if any group in listed(result) { group.size >= 2 } {
    every name: Text {
      if @is_minimal_blocker(alone(name)) {
        any each in listed(result) { as_group(each) == alone(name) }
      }
    }
  }

  Tally(self).blocking_groups(budget)
}
