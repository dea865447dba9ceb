// Lists the minimal groups whose votes make a formula hold.

import ./budget { Budget, OutOfBudget }
import ./formula {
  Formula, has_vote, holds, is_numbered_below, mentions, more_votes_hold, needs_a_vote,
}
import ./lone { is_lone, lone_members, only }

part proofs/minimal

pub data MinimalGroups {
  // The members who are each a group by themselves, in order. As votes, many of those would take
  // quadratic room.
  lone: List<Int>,
  // Each of the other groups is given as its votes.
  others: List<List<Bool>>,
  is_complete: Bool,
}

pub spec fn MinimalGroups.as_votes(self, count: Int) -> [[Bool]] {
  claim result.size == @lone.size + @others.size
  claim every at, votes in result {
    votes == if at < @lone.size { only(@lone[at], count) } else { @others[at - @lone.size] }
  }

  @lone.map(member => only(member, count)) + @others.map(votes => votes[..])
}

// Whether these are minimal groups, each listed once. A complete list has them all, and any other
// that isn't empty has those of one member.
pub spec fn MinimalGroups.are_true_of(self, formula: Formula, count: Int) -> Bool {
  all = @as_votes(count)
  all.all_distinct(votes => votes)
    and (every member in @lone { 0 <= member < count })
    and (every votes in all { votes.size == count and is_minimal(formula, votes) })
    and (if @is_complete {
      every votes: [Bool] {
        if votes.size == count and is_minimal(formula, votes) { all.has(votes) }
      }
    })
    and if not all.is_empty() {
      every member in 0..count {
        if is_minimal(formula, only(member, count)) { all.has(only(member, count)) }
      }
    }
}

pub spec fn is_minimal(formula: Formula, votes: [Bool]) -> Bool {
  holds(formula, votes) and every member in 0..votes.size {
    if votes[member] { not holds(formula, votes.with_item_at(member, false)) }
  }
}

spec fn includes(votes: [Bool], chosen: [Bool]) -> Bool {
  votes.size == chosen.size and every member in 0..chosen.size {
    if chosen[member] { votes[member] }
  }
}

pub fn find_minimal_groups(formula: Formula, count: Size, edit budget: Budget) -> MinimalGroups {
  proved require is_numbered_below(formula, count) and count <= Size.max_items()
  claim result.are_true_of(formula, count)

  if not budget.allows_passes([formula.size()]) {
    return MinimalGroups { lone: [], others: [], is_complete: false }
  }

  alone = lone_members(formula, proof_only(count))
  lone = alone.keys().sorted()

  // No other minimal group has one of those members.
  rest = formula.given_all(alone, false)
  prove is_parted(formula, lone, rest, count)
  var others = List<List<Bool>>(), is_complete = true
  start = Branch { chosen: List.filled(count, false), allowed: rest, rest }
  explore(rest, start, edit others, edit budget) catch _ { is_complete = false }

  found = MinimalGroups { lone, others, is_complete }
  proof parts_make_whole(formula, rest, found, count)
  found
}

// The groups that have some chosen members, and lack some excluded ones.
data Branch {
  chosen: List<Bool>,
  // The formula without the excluded members.
  allowed: Formula,
  // What the undecided members still have to add.
  rest: Formula,
}

spec fn Branch.is_of(self, formula: Formula) -> Bool {
  every votes: [Bool] {
    (if holds(@allowed, votes) { holds(formula, votes) })
      and (if includes(votes, @chosen) and holds(@rest, votes) { holds(formula, votes) })
  }
}

spec fn Branch.leads_to(self, votes: [Bool]) -> Bool {
  includes(votes, @chosen) and holds(@allowed, votes) and holds(@rest, votes)
}

// Whether the group has the chosen members, and otherwise only undecided ones. The two branches
// below a choice never share a group, which is why none is listed twice.
spec fn Branch.covers(self, votes: [Bool]) -> Bool {
  includes(votes, @chosen) and every member in 0..votes.size {
    if votes[member] { @chosen[member] != mentions(@rest, member) }
  }
}

fn explore(formula: Formula, branch: Branch, edit groups: List<List<Bool>>, edit budget: Budget)
    fails OutOfBudget {
  proved require branch.is_of(formula)
  proved require is_numbered_below(formula, branch.chosen.size)
    and is_numbered_below(branch.rest, branch.chosen.size)
  proved require branch.covers(branch.chosen)
  proved require groups.all_distinct(votes => votes)
    and every votes in groups { not branch.covers(votes) }
  claim groups.all_distinct(votes => votes)
  claim every votes in groups {
    (old groups).has(votes) or (branch.covers(votes) and is_minimal(formula, votes))
  }

  claim every votes in old groups { groups.has(votes) }
  claim if succeeds {
    every votes: [Bool] {
      if branch.leads_to(votes) and is_minimal(formula, votes) { groups.has(votes) }
    }
  }

  claim budget.left <= (old budget).left
  decreases budget.left

  budget.spend(branch.allowed.size())
  budget.spend(branch.chosen.size)
  if branch.rest is :settled(is_enough) {
    if is_enough and needs_all(formula, branch.chosen, edit budget) { groups.push(branch.chosen) }
    return
  }

  member = branch.rest.heaviest_member() else never
  var chosen = copy branch.chosen
  chosen[member] = true
  with_member = Branch { chosen, allowed: branch.allowed, rest: branch.rest.given(member, true) }

  // allow(deep-input): Each level has fewer members, so n levels cost over n * n / 2 steps.
  explore(formula, with_member, edit groups, edit budget)

  allowed = branch.allowed.given(member, false)

  // The minimal groups that have this member are listed by now, and the others are still allowed.
  prove every votes: [Bool] {
    if branch.leads_to(votes) and is_minimal(formula, votes) {
      if has_vote(votes, member) {
        with_member.leads_to(votes) and groups.has(votes)
      } else {
        holds(allowed, votes)
      }
    }
  }

  // Leaving a member out can put a gate out of reach, and waste those that were chosen for it.
  if wastes_a_member(allowed, branch.chosen) {
    prove every votes: [Bool], wasted: Int {
      if includes(votes, branch.chosen)
          and holds(allowed, votes)
          and has_vote(branch.chosen, wasted)
          and not mentions(allowed, wasted) {
        not is_minimal(formula, votes)
      }
    } by {
      more_votes_hold(allowed, votes, votes.with_item_at(wasted, false))
    }

    return
  }

  without_member = Branch { chosen: branch.chosen, allowed, rest: branch.rest.given(member, false) }
  explore(formula, without_member, edit groups, edit budget)
}

fn wastes_a_member(allowed: Formula, chosen: [Bool]) -> Bool {
  claim result == any member in 0..chosen.size { chosen[member] and not mentions(allowed, member) }

  useful = allowed.members()
  for member, is_chosen in chosen {
    if is_chosen and not useful.has(member) { return true }
  }

  false
}

fn needs_all(formula: Formula, chosen: [Bool], edit budget: Budget) -> Bool fails OutOfBudget {
  proved require is_numbered_below(formula, chosen.size)
  claim if succeeds and holds(formula, chosen) { result == is_minimal(formula, chosen) }
  claim budget.left <= (old budget).left

  cost = formula.size()
  var votes = copy chosen
  for member, is_chosen in chosen {
    if not is_chosen { continue }
    budget.spend(cost)
    votes[member] = false
    if formula.holds_with_votes(votes) { return false }
    votes[member] = true
  }

  true
}
