// Settles whether one formula implies another, for the plain kinds that need no search. A search
// takes members in the order of their numbers, so how far it gets depends on how a rule is listed.

import ./budget { Budget, OutOfBudget }
import ./fewest { members_are_enough }
import ./formula { Formula, Gate, evened, is_numbered_below, size_of }
import ./implication { implies, implies_by_weight, is_counterexample }
import ./lone { vetoes_of }
import ./required { implies_by_required_gate }
import ./sparing { take_sparingly }

// The votes of the members in a `refuted` make the premise hold, and not the conclusion.
pub type Finding = implied | refuted(List<Int>) | unknown

pub spec fn Finding.is_true_of(self, premise: Formula, conclusion: Formula) -> Bool {
  match self {
    :implied => implies(premise, conclusion)
    :refuted(voters) => is_counterexample(voters, premise, conclusion)
    :unknown => true
  }
}

// This takes a few passes over each formula, and a budget of its own for lists of groups.
pub fn compare_directly(
  premise: Formula,
  conclusion: Formula,
  count: ProofOnly<Size>,
  budget: Budget,
) -> Finding {
  proved require is_numbered_below(premise, count) and count <= Size.max_items()
  claim result.is_true_of(premise, conclusion)

  if implies_by_required_gate(premise, conclusion) { return :implied }
  by_counts = compare_counts(premise, conclusion)
  if by_counts is not :unknown { return by_counts }
  by_vetoes = compare_vetoes(premise, conclusion, count)
  if by_vetoes is not :unknown { return by_vetoes }

  // A search would see this in its first pass, so it shouldn't have to wait for the groups.
  if implies_by_weight(premise, conclusion) { return :implied }
  var for_lists = budget.for_own_stage()
  compare_lists(premise, conclusion, count, edit for_lists) catch _ { :unknown }
}

// Settles two gates that each count members of equal weight, if nobody is listed twice in either.
fn compare_counts(premise: Formula, conclusion: Formula) -> Finding {
  claim result.is_true_of(premise, conclusion)

  if not (counts_members(premise) and counts_members(conclusion)) { return :unknown }
  if implies_by_weight(evened(premise), evened(conclusion)) { return :implied }

  // No group gives the conclusion fewer votes than one that starts with those whom it lacks.
  free = premise.members().difference(conclusion.members())
  taken = take_sparingly(premise, free).taken
  proof members_are_enough(taken, premise)
  voters = taken.members()
  if conclusion.holds_with_only(voters) { :unknown } else { :refuted(voters.keys()) }
}

fn counts_members(formula: Formula) -> Bool {
  :gate(Gate { terms, .. }) = formula else return false
  terms.all(term => term.formula is :member(_) and term.weight == terms[0].weight)
}

// Tries the members that the premise can't do without. That settles it if they're enough for the
// conclusion, or if the premise is a group that needs nobody else.
fn compare_vetoes(premise: Formula, conclusion: Formula, count: ProofOnly<Size>) -> Finding {
  proved require is_numbered_below(premise, count) and count <= Size.max_items()
  claim result.is_true_of(premise, conclusion)

  needed = vetoes_of(premise, count)
  if conclusion.holds_with_only(needed) { return :implied }
  if premise.holds_with_only(needed) { :refuted(needed.keys()) } else { :unknown }
}

// Tries each list of groups that the premise requires, or is. A required part that's a single group
// is passed over, since its members are among the vetoes of the whole.
fn compare_lists(
  premise: Formula,
  conclusion: Formula,
  count: ProofOnly<Size>,
  edit budget: Budget,
) -> Finding fails OutOfBudget {
  proved require is_numbered_below(premise, count) and count <= Size.max_items()
  claim if succeeds { result.is_true_of(premise, conclusion) }
  decreases size_of(premise)

  whole = premise.unwrapped()
  :gate(gate) = whole else return :unknown
  if gate.takes_any() { return compare_groups(whole, conclusion, count, edit budget) }
  for term in gate.required_terms() {
    if compare_lists(term.formula, conclusion, count, edit budget) is :implied { return :implied }
  }

  :unknown
}

// Settles a list, any one of whose groups will do, for a pass over the conclusion with each group.
fn compare_groups(
  list: Formula,
  conclusion: Formula,
  count: ProofOnly<Size>,
  edit budget: Budget,
) -> Finding fails OutOfBudget {
  proved require is_numbered_below(list, count) and count <= Size.max_items()
  claim if succeeds { result.is_true_of(list, conclusion) }

  if list is :gate(gate) and gate.takes_any() {
    for term in gate.terms {
      finding = compare_groups(term.formula, conclusion, count, edit budget)
      if finding is not :implied { return finding }
    }

    return :implied
  }

  budget.spend(conclusion.size())
  compare_vetoes(list, conclusion, count)
}
