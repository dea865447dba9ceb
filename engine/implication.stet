// Asks whether one formula holds whenever another does, and finds votes that show it if it doesn't.

import ./budget { Budget, OutOfBudget }
import ./fewest { members_are_enough }
import ./formula {
  Formula, Gate, Term, evened, has_vote, holds, implies, is_numbered_below, mentions,
  more_votes_hold, score, sole_formula, weight_of,
}
import ./lone { vetoes_of }
import ./sparing { take_sparingly }

part shortcuts

// The votes of the members in a `refuted` make the premise hold, and not the conclusion.
pub type Finding = implied | refuted(List<Int>)

pub spec fn Finding.is_true_of(self, premise: Formula, conclusion: Formula) -> Bool {
  match self {
    :implied => implies(premise, conclusion)
    :refuted(voters) => is_counterexample(voters, premise, conclusion)
  }
}

// Whether these members' votes alone make the premise hold and not the conclusion.
pub spec fn is_counterexample(voters: [Int], premise: Formula, conclusion: Formula) -> Bool {
  (every voter in voters { mentions(premise, voter) }) and every votes: [Bool] {
    if are_votes_of(votes, voters) { holds(premise, votes) and not holds(conclusion, votes) }
  }
}

pub spec fn are_votes_of(votes: [Bool], voters: [Int]) -> Bool {
  every member: Int { has_vote(votes, member) == voters.has(member) }
}

// Tries the shortcuts, and searches if they can't tell.
pub fn compare(
  premise: Formula,
  conclusion: Formula,
  count: ProofOnly<Size>,
  edit budget: Budget,
) -> Finding fails OutOfBudget {
  proved require is_numbered_below(premise, count) and count <= Size.max_items()
  claim if succeeds { result.is_true_of(premise, conclusion) }

  if not budget.allows_passes([premise.size(), conclusion.size()]) { fail OutOfBudget {} }
  compare_by_shortcut(premise, conclusion, count, budget)
    else compare_by_search(premise, conclusion, edit budget)
}

pub fn compare_by_search(premise: Formula, conclusion: Formula, edit budget: Budget) -> Finding
    fails OutOfBudget {
  claim if succeeds { result.is_true_of(premise, conclusion) }
  claim budget.left <= (old budget).left

  var known = Set<(Formula, Formula)>()
  search(premise, conclusion, edit known, edit budget)
}

// Tries both votes of one member after another. `known` has the positions that led nowhere. In a
// threshold, most of the orders that votes can come in reach one of those again.
fn search(
  take premise: Formula,
  take conclusion: Formula,
  edit known: Set<(Formula, Formula)>,
  edit budget: Budget,
) -> Finding fails OutOfBudget {
  proved require every pair in known { implies(pair.0, pair.1) }
  claim if succeeds {
    every pair in known { implies(pair.0, pair.1) }
  }

  claim if succeeds { result.is_true_of(old premise, old conclusion) }
  claim budget.left <= (old budget).left
  decreases budget.left

  budget.spend(premise.size())
  budget.spend(conclusion.size())
  if implies_by_weight(premise, conclusion) { return :implied }

  // With no members left, the premise holds, and the conclusion still needs votes that it won't
  // get.
  member = premise.heaviest_member() else {
    proof nobody_is_a_counterexample(premise, conclusion)
    return :refuted([])
  }

  position = (premise, conclusion)
  if known.has(position) { return :implied }

  for vote in [true, false] {
    // allow(deep-input): Each level has fewer members, so n levels cost over n * n / 2 steps.
    found = search(
      position.0.given(member, vote),
      position.1.given(member, vote),
      edit known,
      edit budget,
    )
    if take found is :refuted(voters) {
      proof extends_counterexample(voters, position.0, position.1, member, vote)
      return :refuted(if vote { voters + [member] } else { voters })
    }
  }

  known.put(position)
  :implied
}

proof fn nobody_is_a_counterexample(premise: Formula, conclusion: Formula) {
  require premise is :settled(true) and conclusion is not :settled(true)
  claim is_counterexample([], premise, conclusion)
}

// A counterexample to what's left after a member's vote is one to the whole, along with that vote.
proof fn extends_counterexample(
  voters: [Int],
  premise: Formula,
  conclusion: Formula,
  member: Int,
  vote: Bool,
) {
  require mentions(premise, member) and Int.min_value() <= member <= Int.max_value()
  require every voter in voters { Int.min_value() <= voter <= Int.max_value() }
  require is_counterexample(voters, premise.given(member, vote), conclusion.given(member, vote))
  claim is_counterexample(if vote { voters + [member] } else { voters }, premise, conclusion)

  if vote {
    prove every votes: [Bool] {
      if are_votes_of(votes, voters + [member]) {
        holds(premise, votes) and not holds(conclusion, votes)
      }
    } by {
      spec others = votes.with_item_at(member, false)

      // What's left of each formula doesn't mention the member, so its vote makes no difference.
      more_votes_hold(premise.given(member, vote), others, votes)
      more_votes_hold(conclusion.given(member, vote), votes, others)
    }
  }
}
