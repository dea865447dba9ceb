// Shows that a minimal blocking group of names is the same thing as a minimal group of the formula.

part of quorum

spec fn votes_of(group: Group, numbered: Set<Text>) -> [Bool] {
  claim if every name in group.keys() { numbered.has(name) } {
    is_same_group(group, result, numbered)
  }

  numbered.keys().map(name => group.has(name))
}

proof fn same_group_same_votes(
  group: Group,
  votes: [Bool],
  other: Group,
  other_votes: [Bool],
  numbered: Set<Text>,
) {
  require is_same_group(group, votes, numbered) and is_same_group(other, other_votes, numbered)
  claim if group == other { votes == other_votes }

  if group == other {
    prove every number in 0..votes.size { votes[number] == other_votes[number] } by {
      prove group.has(numbered.key_at(number)) == other.has(numbered.key_at(number))
    }
  }
}

proof fn blocks_either_way(
  tally: Tally,
  blocks: Formula,
  numbered: Set<Text>,
  group: Group,
  spared: Text?,
  votes: [Bool],
) {
  require says_who_wins(blocks, :no, tally, numbered) and votes.size == numbered.size
  require every number in 0..votes.size {
    votes[number] == (group.has(numbered.key_at(number)) and numbered.key_at(number) != spared)
  }

  require every name in group.keys() { tally.reply_of(name) is none }
  claim tally.is_blocked_by(group, spared) == holds(blocks, votes)

  if holds(blocks, votes) {
    prove every ending: Group {
      if tally.could_end_with(ending) and satisfies(ending, tally.rule) {
        any name in group.keys() { name != spared and ending.has(name) }
      }
    } by {
      if every name in group.keys() { name == spared or not ending.has(name) } {
        more_votes_hold(blocks, votes, votes_for(:no, ending, numbered))
      }
    }
  } else {
    spec ending = as_group(tally.not_against).filter(name => name == spared or not group.has(name))
    more_votes_hold(blocks, votes_for(:no, ending, numbered), votes)
  }
}

proof fn minimal_either_way(
  tally: Tally,
  blocks: Formula,
  numbered: Set<Text>,
  group: Group,
  votes: [Bool],
) {
  require says_who_wins(blocks, :no, tally, numbered) and is_same_group(group, votes, numbered)
  claim tally.is_minimal_blocker(group) == is_minimal(blocks, votes)

  if is_minimal(blocks, votes) {
    prove every number in 0..votes.size {
      if votes[number] { mentions(blocks, number) }
    } by {
      if not mentions(blocks, number) {
        more_votes_hold(blocks, votes, votes.with_item_at(number, false))
      }
    }
  }

  if every name in group.keys() { tally.reply_of(name) is none } {
    blocks_either_way(tally, blocks, numbered, group, none, votes)
    prove every spared in group.keys() {
      numbered.position(spared) is some(number)
        and tally.is_blocked_by(group, spared) == holds(blocks, votes.with_item_at(number, false))
    } by {
      if numbered.position(spared) is some(number) {
        blocks_either_way(tally, blocks, numbered, group, spared, votes.with_item_at(number, false))
      }
    }
  }
}

// A member whom the formula doesn't mention is spare in any group.
proof fn blockers_are_numbered(tally: Tally, blocks: Formula, numbered: Set<Text>, group: Group) {
  require says_who_wins(blocks, :no, tally, numbered) and tally.is_minimal_blocker(group)
  claim every name in group.keys() { numbered.has(name) }

  blocks_either_way(tally, blocks, numbered, group, none, votes_of(group, numbered))
  prove every name in group.keys() { numbered.has(name) } by {
    if not numbered.has(name) {
      blocks_either_way(tally, blocks, numbered, group, name, votes_of(group, numbered))
    }
  }
}

// What the search says of the formula's minimal groups is true of the vote's blocking groups.
proof fn minimal_groups_are_blockers(
  tally: Tally,
  blocks: Formula,
  left: Set<Text>,
  found: MinimalGroups,
  groups: [Set<Text>],
) {
  spec votes = found.as_votes(left.size)

  require says_who_wins(blocks, :no, tally, left) and found.are_true_of(blocks, left.size)
  require are_same_groups(groups, votes, left)

  // Each group that was found is a minimal blocker.
  claim every at, group in groups { tally.is_minimal_blocker(as_group(group)) } by {
    minimal_either_way(tally, blocks, left, as_group(group), votes[at])
  }

  // And each minimal blocker was found, if the search finished.
  claim every group: Group {
    if found.is_complete and tally.is_minimal_blocker(group) {
      any each in groups { as_group(each) == group }
    }
  } by {
    if tally.is_minimal_blocker(group) {
      blockers_are_numbered(tally, blocks, left, group)
      minimal_either_way(tally, blocks, left, group, votes_of(group, left))
    }
  }

  // Even if it didn't, those of one member were found before any other.
  claim every name: Text {
    if not groups.is_empty() and tally.is_minimal_blocker(alone(name)) {
      any each in groups { as_group(each) == alone(name) }
    }
  } by {
    prove alone(name).keys().has(name)
    if left.position(name) is some(number) {
      minimal_either_way(tally, blocks, left, alone(name), only(number, left.size))
    }
  }

  // No two have the same members.
  claim every i in 0..groups.size, j in 0..i { as_group(groups[i]) != as_group(groups[j]) } by {
    same_group_same_votes(as_group(groups[i]), votes[i], as_group(groups[j]), votes[j], left)
  }
}
