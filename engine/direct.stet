// Settles whether one formula implies another, for the plain kinds that need no search. A search
// takes members in the order of their numbers, so how far it gets depends on how a rule is listed.

import ./fewest { members_are_enough }
import ./formula { Formula, Gate, is_numbered_below }
import ./implication { implies, implies_by_weight, is_counterexample }
import ./lone { vetoes_of }
import ./required { implies_by_required_gate }
import ./sharing { evened }
import ./sparing { take_sparingly }

// The votes of the members in a `refuted` make the premise hold, and not the conclusion.
pub type Finding = implied | refuted(List<Int>) | unknown

pub spec fn Finding.is_true_of(self, premise: Formula, conclusion: Formula) -> Bool {
  match self {
    :implied => implies(premise, conclusion)
    :refuted(voters) => is_counterexample(voters, premise, conclusion)
    :unknown => true
  }
}

// This takes a few passes over each formula.
pub fn compare_directly(premise: Formula, conclusion: Formula, count: ProofOnly<Size>) -> Finding {
  proved require is_numbered_below(premise, count) and count <= Size.max_items()
  claim result.is_true_of(premise, conclusion)

  if implies_by_required_gate(premise, conclusion) { return :implied }
  if conclusion.holds_for(vetoes_of(premise, count)) { return :implied }
  compare_counts(premise, conclusion)
}

// Settles two gates that each count members of equal weight, if nobody is listed twice in either.
fn compare_counts(premise: Formula, conclusion: Formula) -> Finding {
  claim result.is_true_of(premise, conclusion)

  if not (counts_members(premise) and counts_members(conclusion)) { return :unknown }
  if implies_by_weight(evened(premise), evened(conclusion)) { return :implied }

  // No group gives the conclusion fewer votes than one that starts with those whom it lacks.
  free = premise.members().difference(conclusion.members())
  taken = take_sparingly(premise, free).taken
  proof members_are_enough(taken, premise)
  voters = taken.members()
  if conclusion.holds_for(voters) { :unknown } else { :refuted(voters.keys()) }
}

fn counts_members(formula: Formula) -> Bool {
  :gate(Gate { terms, .. }) = formula else return false
  terms.all(term => term.formula is :member(_) and term.weight == terms[0].weight)
}
