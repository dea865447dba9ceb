// Asks whether one formula holds whenever another does, and finds votes that show it if it doesn't.

import ./budget { Budget, OutOfBudget }
import ./formula {
  Formula, Gate, Term, has_vote, holds, mentions, more_votes_hold, score, weight_of,
}

pub spec fn implies(premise: Formula, conclusion: Formula) -> Bool {
  every votes: [Bool] {
    if holds(premise, votes) { holds(conclusion, votes) }
  }
}

// Whether these members' votes alone make the premise hold and not the conclusion.
pub spec fn is_counterexample(voters: [Int], premise: Formula, conclusion: Formula) -> Bool {
  (every voter in voters { mentions(premise, voter) }) and every votes: [Bool] {
    if are_votes_of(votes, voters) { holds(premise, votes) and not holds(conclusion, votes) }
  }
}

pub spec fn are_votes_of(votes: [Bool], voters: [Int]) -> Bool {
  every member: Int { has_vote(votes, member) == voters.has(member) }
}

// Returns members whose votes alone make the premise hold and not the conclusion, or none if there
// are no such members.
pub fn find_counterexample(premise: Formula, conclusion: Formula, edit budget: Budget) -> List<Int>?
    fails OutOfBudget {
  claim if succeeds and result is none { implies(premise, conclusion) }
  claim if succeeds and result is some(voters) { is_counterexample(voters, premise, conclusion) }
  claim budget.left <= (old budget).left

  var known = Set<(Formula, Formula)>()
  search(premise, conclusion, edit known, edit budget)
}

// Tries both votes of one member after another. `known` has the positions that led nowhere. In a
// threshold, most of the orders that votes can come in reach one of those again.
fn search(
  take premise: Formula,
  take conclusion: Formula,
  edit known: Set<(Formula, Formula)>,
  edit budget: Budget,
) -> List<Int>? fails OutOfBudget {
  proved require every pair in known { implies(pair.0, pair.1) }
  claim if succeeds {
    every pair in known { implies(pair.0, pair.1) }
  }

  claim if succeeds and result is none { implies(old premise, old conclusion) }
  claim if succeeds and result is some(voters) {
    is_counterexample(voters, old premise, old conclusion)
  }

  claim budget.left <= (old budget).left
  decreases budget.left

  budget.spend(premise.size())
  budget.spend(conclusion.size())
  if implies_by_weight(premise, conclusion) { return none }

  // With no members left, the premise holds, and the conclusion still needs votes that it won't
  // get.
  member = premise.heaviest_member() else {
    proof nobody_is_a_counterexample(premise, conclusion)
    return some([])
  }

  position = (premise, conclusion)
  if known.has(position) { return none }

  for vote in [true, false] {
    // allow(deep-input): Each level has fewer members, so n levels cost over n * n / 2 steps.
    found = search(
      position.0.given(member, vote),
      position.1.given(member, vote),
      edit known,
      edit budget,
    )
    if take found is some(voters) {
      proof extends_counterexample(voters, position.0, position.1, member, vote)
      return if vote { voters + [member] } else { voters }
    }
  }

  known.put(position)
  none
}

// Compares the formulas' weights term by term, which is enough when they have the same shape, as a
// rule has with itself. It spares the search from trying every sum of uneven weights. False only
// means that it can't tell. The search only pays for one pass, so a term's work mustn't grow with
// the conclusion's width or depth.
pub fn implies_by_weight(premise: Formula, conclusion: Formula) -> Bool {
  claim if result { implies(premise, conclusion) }
  claim if premise is :settled(false) or conclusion is :settled(true) { result }

  if premise is :settled(false) or conclusion is :settled(true) { return true }
  if premise is :member(member) { return conclusion is :member(other) and other == member }
  :gate(Gate { need, terms, .. }) = premise else return false
  :gate(Gate { need: other_need, terms: others, .. }) = conclusion else return false

  // This is the most that the premise's score can be ahead. A term adds all of its weight, unless
  // it brings along a term of the conclusion, each of which is only paired once.
  var lead = 0, next: Size = 0
  for at, term in terms {
    invariant 0 <= lead <= weight_of(terms[..at])
    invariant every votes: [Bool] {
      score(terms[..at], votes) - score(others[..next], votes) <= lead
    }

    first = term.formula.first_member() else return false
    if next < others.size and starts_before(others[next], first) {
      // Many terms may be tried against one gate, so this can't go through its terms one by one.
      // Votes can put them out of order, but that only loses a pairing.
      next += others[next..].partition_point(other => starts_before(other, first))
    }

    if next < others.size and implies_by_weight(term.formula, others[next].formula) {
      lead += max(term.weight - others[next].weight, 0)
      next += 1
    } else {
      lead += term.weight
    }
  }

  need - lead >= other_need
}

pub fn starts_before(term: Term, member: Int) -> Bool {
  term.formula.first_member() is some(first) and first < member
}

proof fn nobody_is_a_counterexample(premise: Formula, conclusion: Formula) {
  require premise is :settled(true) and conclusion is not :settled(true)
  claim is_counterexample([], premise, conclusion)
}

// A counterexample to what's left after a member's vote is one to the whole, along with that vote.
proof fn extends_counterexample(
  voters: [Int],
  premise: Formula,
  conclusion: Formula,
  member: Int,
  vote: Bool,
) {
  require mentions(premise, member) and Int.min_value() <= member <= Int.max_value()
  require every voter in voters { Int.min_value() <= voter <= Int.max_value() }
  require is_counterexample(voters, premise.given(member, vote), conclusion.given(member, vote))
  claim is_counterexample(if vote { voters + [member] } else { voters }, premise, conclusion)

  if vote {
    prove every votes: [Bool] {
      if are_votes_of(votes, voters + [member]) {
        holds(premise, votes) and not holds(conclusion, votes)
      }
    } by {
      spec others = votes.with_item_at(member, false)

      // What's left of each formula doesn't mention the member, so its vote makes no difference.
      more_votes_hold(premise.given(member, vote), others, votes)
      more_votes_hold(conclusion.given(member, vote), votes, others)
    }
  }
}
