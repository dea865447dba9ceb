// Finds the members whose vote can change whether a formula holds.

import ./budget { Budget, OutOfBudget }
import ./formula {
  Formula, Gate, Term, all_votes_hold, has_vote, holds, is_numbered_below, mentions,
  more_votes_hold, needs_a_vote, score,
}
import ./implication { are_votes_of, compare_by_search }

part tipping, proofs/tipping

// If it isn't exact, some of the members may have no influence after all.
pub data Influence { members: Set<Int>, is_exact: Bool }

// Taking this member's vote away never stops the formula from holding.
pub spec fn ignores(formula: Formula, member: Int) -> Bool {
  every before: [Bool], after: [Bool] {
    if keeps_others(before, after, member) and holds(formula, before) { holds(formula, after) }
  }
}

pub spec fn keeps_others(before: [Bool], after: [Bool], member: Int) -> Bool {
  every other in 0..before.size {
    if before[other] and other != member { has_vote(after, other) }
  }
}

// With the others' votes as they are here, this member's vote decides.
pub spec fn tips(formula: Formula, member: Int, votes: [Bool]) -> Bool {
  0 <= member < votes.size
    and holds(formula, votes.with_item_at(member, true))
    and not holds(formula, votes.with_item_at(member, false))
}

pub spec fn has_influence(formula: Formula, member: Int, count: Int) -> Bool {
  any votes: [Bool] { votes.size == count and tips(formula, member, votes) }
}

pub spec fn Influence.is_true_of(self, formula: Formula, count: Int) -> Bool {
  (every member: Int { @members.has(member) or ignores(formula, member) })
    and (every member in @members { mentions(formula, member) })
    and (if formula is :settled(_) { @is_exact })
    and if @is_exact {
      every member in @members { has_influence(formula, member, count) }
    }
}

pub fn find_influence(formula: Formula, count: Size, edit budget: Budget) -> Influence {
  proved require is_numbered_below(formula, count)
  claim result.is_true_of(formula, count)

  candidates = formula.members()
  proof ignores_unmentioned(formula)

  if clearly_everyone_has_influence(formula, count) {
    return Influence { members: candidates, is_exact: true }
  }

  var members = copy candidates, unconfirmed = copy candidates
  order = candidates.keys()
  for at, member in reverse order {
    invariant every other: Int { members.has(other) or ignores(formula, other) }
    invariant every other in members {
      unconfirmed.has(other) or has_influence(formula, other, count)
    }

    invariant every other in unconfirmed { order[..at].has(other) }

    if not unconfirmed.has(member) { continue }
    is_confirmed = confirm(formula, member, count, edit unconfirmed, edit budget) catch _ {
      return Influence { members, is_exact: false }
    }

    if not is_confirmed { members.swap_remove(member) }
  }

  Influence { members, is_exact: true }
}

// Looks for a tie that this member would break. That often confirms others too, such as its peers
// in a majority, for much less than a search each.
fn confirm(
  formula: Formula,
  member: Int,
  count: Size,
  edit unconfirmed: Set<Int>,
  edit budget: Budget,
) -> Bool fails OutOfBudget {
  proved require is_numbered_below(formula, count) and mentions(formula, member)
  proved require every other in unconfirmed { mentions(formula, other) }
  claim if succeeds and not result { ignores(formula, member) }
  claim if succeeds and result { has_influence(formula, member, count) }
  claim if succeeds {
    not unconfirmed.has(member) and (old unconfirmed).has_all(unconfirmed)
  }

  claim every other in old unconfirmed {
    other == member or unconfirmed.has(other) or has_influence(formula, other, count)
  }

  // What's left after a vote can be much smaller, so the search doesn't pay for this pass.
  cost = formula.size()
  budget.spend(cost)
  with_vote = formula.given(member, true)
  without_vote = formula.given(member, false)
  found = compare_by_search(with_vote, without_vote, edit budget)
  unconfirmed.swap_remove(member)
  :refuted(voters) = found else return false

  var votes = List.filled(count, false)
  for at, voter in voters {
    invariant votes.size == count and are_votes_of(votes, voters[..at])

    votes[voter] = true
  }

  spec tie = votes
  proof tips_if_split(formula, member, with_vote, without_vote, tie)
  for other in unconfirmed.keys() {
    // Each pass starts from the tie, apart from the member's own vote.
    invariant votes.size == count
      and votes.with_item_at(member, false) == tie.with_item_at(member, false)

    budget.spend(cost)

    // The tie holds with the member's vote, and not without. Can the other one change either?
    had_vote = votes[other]
    votes[member] = had_vote
    votes[other] = not had_vote
    if formula.holds_with_votes(votes) != had_vote {
      prove votes.with_item_at(other, had_vote) == tie.with_item_at(member, had_vote)
      unconfirmed.swap_remove(other)
    }

    votes[other] = had_vote
  }

  true
}

proof fn tips_if_split(
  formula: Formula,
  member: Int,
  with_vote: Formula,
  without_vote: Formula,
  tie: [Bool],
) {
  require every votes: [Bool] {
    holds(formula, votes)
      == holds(if has_vote(votes, member) { with_vote } else { without_vote }, votes)
  }

  require 0 <= member < tie.size <= Size.max_items()
  require holds(with_vote, tie) and not holds(without_vote, tie)
  claim tips(formula, member, tie)

  // Adding the member's vote keeps the one holding, and taking it away can't make the other hold.
  more_votes_hold(with_vote, tie, tie.with_item_at(member, true))
  more_votes_hold(without_vote, tie.with_item_at(member, false), tie)
}

// If every member were ignored, their votes could be taken away one by one, down to none.
pub proof fn someone_has_a_say(formula: Formula, count: Int) {
  require is_numbered_below(formula, count) and 0 <= count <= Size.max_items()
  claim formula is :settled(_) or any member in 0..count { not ignores(formula, member) }

  if formula is not :settled(_) and every member in 0..count { ignores(formula, member) } {
    holds_without_first(formula, count, count)
    needs_a_vote(formula, all_but_first(count, count))
  }
}

spec fn all_but_first(dropped: Int, count: Int) -> [Bool] {
  range_list(0, count).map(member => member >= dropped)
}

proof fn holds_without_first(formula: Formula, dropped: Int, count: Int) {
  require is_numbered_below(formula, count) and 0 <= dropped <= count <= Size.max_items()
  require formula is not :settled(_) and every member in 0..count { ignores(formula, member) }
  claim holds(formula, all_but_first(dropped, count))

  if dropped == 0 {
    all_votes_hold(formula, all_but_first(0, count))
  } else {
    holds_without_first(formula, dropped - 1, count)
  }
}

proof fn ignores_unmentioned(formula: Formula) {
  claim every member: Int { mentions(formula, member) or ignores(formula, member) }
}
