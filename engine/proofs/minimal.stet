// Shows that the minimal groups are the lone members, and those of the formula without them.

part of minimal

spec fn is_parted(formula: Formula, lone: [Int], rest: Formula, count: Int) -> Bool {
  0 <= count <= Size.max_items()
    and (every member: Int { lone.has(member) == is_lone(formula, member, count) })
    and (every member in lone { 0 <= member < count and not mentions(rest, member) })
    and every votes: [Bool] {
      if every member in lone { not has_vote(votes, member) } {
        holds(rest, votes) == holds(formula, votes)
      }
    }
}

proof fn lone_is_minimal(formula: Formula, member: Int, count: Int) {
  require 0 <= member < count <= Size.max_items()
  claim is_minimal(formula, only(member, count)) == is_lone(formula, member, count)

  if formula is not :settled(_) {
    needs_a_vote(formula, only(member, count).with_item_at(member, false))
  }
}

proof fn minimal_is_mentioned(formula: Formula, votes: [Bool]) {
  require is_minimal(formula, votes)
  claim every member in 0..votes.size {
    if votes[member] { mentions(formula, member) }
  }

  prove every member in 0..votes.size {
    if votes[member] { mentions(formula, member) }
  } by {
    if not mentions(formula, member) {
      more_votes_hold(formula, votes, votes.with_item_at(member, false))
    }
  }
}

proof fn minimal_in_one_part(formula: Formula, lone: [Int], rest: Formula, votes: [Bool]) {
  require is_parted(formula, lone, rest, votes.size)

  spec is_one_alone = any member in lone { votes == only(member, votes.size) }
  claim is_minimal(formula, votes) == (is_one_alone or is_minimal(rest, votes))
  claim not (is_one_alone and is_minimal(rest, votes))

  if is_minimal(rest, votes) { minimal_is_mentioned(rest, votes) }
  if lone.first_where(member => has_vote(votes, member)) is some(member) {
    // Anyone who joins a lone member is spare.
    prove if is_minimal(formula, votes) { votes == only(member, votes.size) }
    lone_is_minimal(formula, member, votes.size)
  }
}

proof fn parts_make_whole(formula: Formula, rest: Formula, found: MinimalGroups, count: Int) {
  require is_parted(formula, found.lone, rest, count)
  require found.lone.all_distinct(member => member) and found.others.all_distinct(votes => votes)
  require every votes in found.others { votes.size == count and is_minimal(rest, votes) }

  spec all = found.as_votes(count)
  claim every votes in all { votes.size == count and is_minimal(formula, votes) }
  claim all.all_distinct(votes => votes)
  claim every votes: [Bool] {
    if votes.size == count and is_minimal(formula, votes) {
      all.has(votes) or (is_minimal(rest, votes) and not found.others.has(votes))
    }
  }

  claim every member in 0..count {
    if is_minimal(formula, only(member, count)) { all.has(only(member, count)) }
  }

  prove every member in 0..count {
    is_minimal(formula, only(member, count)) == found.lone.has(member)
  } by {
    lone_is_minimal(formula, member, count)
  }

  prove every votes in found.others {
    is_minimal(formula, votes) and every member in found.lone { votes != only(member, count) }
  } by {
    minimal_in_one_part(formula, found.lone, rest, votes)
  }

  prove every i in 0..found.lone.size, j in 0..i { all[i] != all[j] } by {
    prove all[i][found.lone[i]] != all[j][found.lone[i]]
  }

  prove every votes: [Bool] {
    if votes.size == count and is_minimal(formula, votes) {
      all.has(votes) or (is_minimal(rest, votes) and not found.others.has(votes))
    }
  } by {
    minimal_in_one_part(formula, found.lone, rest, votes)
  }
}
