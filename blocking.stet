// Lists the groups that could make a vote fail.

part of quorum

// The groups that were found are listed from the smallest to the largest.
pub type Blocking =
  // These are all of the minimal blocking groups.
  | complete(List<Set<Text>>)
  // The budget ran out. These are minimal blocking groups, but there may be more, even smaller
  // ones. If any has two or more members, everyone who can block alone is listed.
  | unfinished(List<Set<Text>>)

pub spec fn listed(blocking: Blocking) -> [Set<Text>] {
  match blocking {
    :complete(groups) | :unfinished(groups) => groups
  }
}

// No group is listed twice, or after a larger one.
pub spec fn is_in_order(groups: [Set<Text>]) -> Bool {
  groups.all_distinct(group => as_group(group))
    and every at in 1..groups.size { groups[at - 1].size <= groups[at].size }
}

pub spec fn alone(name: Text) -> Group { SpecSet<Text>().with_key(name) }

// Whether the vote has to fail if this group says no, apart from one member who may be spared.
pub spec fn Tally.is_blocked_by(self, group: Group, spared: Text?) -> Bool {
  every ending: Group {
    if @could_end_with(ending) and satisfies(ending, @rule) {
      any name in group.keys() { name != spared and ending.has(name) }
    }
  }
}

pub spec fn Tally.is_minimal_blocker(self, group: Group) -> Bool {
  @is_blocked_by(group, none) and every name in group.keys() {
    @members.has(name) and @reply_of(name) is none and not @is_blocked_by(group, name)
  }
}

// A group blocks if the vote fails when they all say no, whatever the others reply. It's minimal if
// it wouldn't without any one of them. Only members who haven't replied are listed, so a vote that
// has passed has no groups, and one that has failed has just the empty one. Members who can
// block alone come first, in the order that they first appear in the rule.
pub fn Tally.blocking_groups(self, budget: Steps = default_budget) -> Blocking {
  claim every group in listed(result) { @is_minimal_blocker(as_group(group)) }
  claim is_in_order(listed(result))
  claim terminates
  claim if result is :complete(all) {
    every group: Group {
      if @is_minimal_blocker(group) {
        any each in all { as_group(each) == group }
      }
    }
  }

  // If I'm shown a group of two or more, I'm also shown everyone who can block alone.
  claim if any group in listed(result) { group.size >= 2 } {
    every name: Text {
      if @is_minimal_blocker(alone(name)) {
        any each in listed(result) { as_group(each) == alone(name) }
      }
    }
  }

  // The search pays for each numbered member at every step, so only those who are left get numbers.
  whole = @formula_for(:no, @members)
  left = names_of(whole.members().keys(), @members)
  blocks = renumbered(whole, @members, left)
  var work = Budget(budget)
  found = find_minimal_groups(blocks, left.size, edit work)
  var groups = names_of_groups(found, left)
  proof minimal_groups_are_blockers(self, blocks, left, found, groups)
  sort_by_size(edit groups)
  if found.is_complete { :complete(groups) } else { :unfinished(groups) }
}

fn sort_by_size(edit groups: List<Set<Text>>) {
  proved require groups.all_distinct(group => as_group(group))
  claim is_permutation(groups, old groups) and is_in_order(groups)

  groups.sort_by(group => group.size)
}

// Whether every group that satisfies the rule has a member of this one, other than one who may be
// spared.
pub spec fn Rule.is_blocked_by(self, group: Group, spared: Text?) -> Bool {
  every passing: Group {
    if satisfies(passing, self) {
      any name in group.keys() { name != spared and passing.has(name) }
    }
  }
}

pub spec fn Rule.is_minimal_blocker(self, group: Group) -> Bool {
  @is_blocked_by(group, none)
    and every name in group.keys() { appears_in(name, self) and not @is_blocked_by(group, name) }
}

// The minimal blocking groups before anyone has replied.
pub fn Rule.blocking_groups(self, budget: Steps = default_budget) -> Blocking {
  claim every group in listed(result) { @is_minimal_blocker(as_group(group)) }
  claim is_in_order(listed(result))
  claim terminates
  claim if result is :complete(all) {
    every group: Group {
      if @is_minimal_blocker(group) {
        any each in all { as_group(each) == group }
      }
    }
  }

  // If I'm shown a group of two or more, I'm also shown everyone who can block alone.
  claim if any group in listed(result) { group.size >= 2 } {
    every name: Text {
      if @is_minimal_blocker(alone(name)) {
        any each in listed(result) { as_group(each) == alone(name) }
      }
    }
  }

  Tally(self).blocking_groups(budget)
}
