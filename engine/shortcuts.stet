// Settles whether one formula implies another, for the plain kinds that need no search. A search
// takes members in the order of their numbers, so how far it gets depends on how a rule is listed.

part of implication

// Tries each shortcut in turn, and returns none if none of them can tell. That takes a few passes
// over each formula, and a budget of its own for lists of groups.
pub fn compare_by_shortcut(
  premise: Formula,
  conclusion: Formula,
  count: ProofOnly<Size>,
  budget: Budget,
) -> Finding? {
  proved require is_numbered_below(premise, count) and count <= Size.max_items()
  claim if result is some(finding) { finding.is_true_of(premise, conclusion) }

  if implies_by_required_gate(premise, conclusion) { return :implied }
  if compare_counts(premise, conclusion) is some(finding) { return finding }
  if compare_vetoes(premise, conclusion, count) is some(finding) { return finding }
  if implies_by_weight(premise, conclusion) { return :implied }

  // This comes last, since it may take more than a few passes.
  var for_lists = budget.for_own_stage()
  compare_lists(premise, conclusion, count, edit for_lists) catch _ { none }
}

// Whether the premise requires a gate over members, and the same members and weights are then
// enough for the conclusion. False only means that it can't tell. A search could take exponential
// time to see that, if it started on another gate.
fn implies_by_required_gate(premise: Formula, conclusion: Formula) -> Bool {
  claim if result { implies(premise, conclusion) }

  var floors = Floors()
  add_floors(premise, proof_only(premise), edit floors)
  follows_from(conclusion, floors, proof_only(premise))
}

// The least that some lists of members score when the premise holds. Only gates that have no gates
// inside are looked at. Those don't overlap, so hashing them all takes one pass.
type Floors = Map<List<Term>, Int>

spec fn are_floors_of(floors: Floors, premise: Formula) -> Bool {
  every terms, floor in floors {
    every votes: [Bool] {
      if holds(premise, votes) { score(terms, votes) >= floor }
    }
  }
}

fn add_floors(required: Formula, premise: ProofOnly<Formula>, edit floors: Floors) {
  proved require implies(premise, required) and are_floors_of(floors, premise)
  claim are_floors_of(floors, premise)

  :gate(gate) = required else return
  if are_members(gate.terms) {
    floors[gate.terms] = max(floors.get(gate.terms) else gate.need, gate.need)
    return
  }

  required_weight = gate.required_weight()
  for term in gate.terms {
    if term.weight >= required_weight { add_floors(term.formula, premise, edit floors) }
  }
}

fn follows_from(conclusion: Formula, floors: Floors, premise: ProofOnly<Formula>) -> Bool {
  proved require are_floors_of(floors, premise)
  claim if result { implies(premise, conclusion) }

  :gate(Gate { need, terms, .. }) = conclusion else return false
  if are_members(terms) { return floors.get(terms) is some(floor) and floor >= need }
  for term in terms {
    if term.weight >= need and follows_from(term.formula, floors, premise) { return true }
  }

  false
}

fn are_members(terms: [Term]) -> Bool { terms.all(term => term.formula is :member(_)) }

// Settles two gates that each count members of equal weight, if nobody is listed twice in either.
fn compare_counts(premise: Formula, conclusion: Formula) -> Finding? {
  claim if result is some(finding) { finding.is_true_of(premise, conclusion) }

  if not (counts_members(premise) and counts_members(conclusion)) { return none }
  if implies_by_weight(evened(premise), evened(conclusion)) { return :implied }

  // No group gives the conclusion fewer votes than one that starts with those whom it lacks.
  free = premise.members().difference(conclusion.members())
  taken = take_sparingly(premise, free).taken
  proof members_are_enough(taken, premise)
  voters = taken.members()
  if conclusion.holds_with_only(voters) { none } else { :refuted(voters.keys()) }
}

fn counts_members(formula: Formula) -> Bool {
  :gate(Gate { terms, .. }) = formula else return false
  terms.all(term => term.formula is :member(_) and term.weight == terms[0].weight)
}

// Tries the members that the premise can't do without. That settles it if they're enough for the
// conclusion, or if the premise is a group that needs nobody else.
fn compare_vetoes(premise: Formula, conclusion: Formula, count: ProofOnly<Size>) -> Finding? {
  proved require is_numbered_below(premise, count) and count <= Size.max_items()
  claim if result is some(finding) { finding.is_true_of(premise, conclusion) }

  needed = vetoes_of(premise, count)
  if conclusion.holds_with_only(needed) { return :implied }
  if premise.holds_with_only(needed) { :refuted(needed.keys()) } else { none }
}

// Compares the formulas' weights term by term, which is enough when they have the same shape, as a
// rule has with itself. False only means that it can't tell. The search also tries this at each
// branch, so as not to try every sum of uneven weights. It only pays for one pass, so a term's work
// mustn't grow with the conclusion's width or depth.
fn implies_by_weight(premise: Formula, conclusion: Formula) -> Bool {
  claim if result { implies(premise, conclusion) }
  claim if premise is :settled(false) or conclusion is :settled(true) { result }

  if premise is :settled(false) or conclusion is :settled(true) { return true }
  if premise is :member(member) { return conclusion is :member(other) and other == member }
  :gate(Gate { need, terms, .. }) = premise else return false
  :gate(Gate { need: other_need, terms: others, .. }) = conclusion else return false

  // This is the most that the premise's score can be ahead. A term adds all of its weight, unless
  // it brings along a term of the conclusion, each of which is only paired once.
  var lead = 0, next: Size = 0
  for at, term in terms {
    invariant 0 <= lead <= weight_of(terms[..at])
    invariant every votes: [Bool] {
      score(terms[..at], votes) - score(others[..next], votes) <= lead
    }

    first = term.formula.first_member() else return false
    if next < others.size and others[next].starts_before(first) {
      // Many terms may be tried against one gate, so this can't go through its terms one by one.
      // Votes can put them out of order, but that only loses a pairing.
      next += others[next..].partition_point(other => other.starts_before(first))
    }

    if next < others.size and implies_by_weight(term.formula, others[next].formula) {
      lead += max(term.weight - others[next].weight, 0)
      next += 1
    } else {
      lead += term.weight
    }
  }

  need - lead >= other_need
}

// Tries each list of groups that the premise requires, or is. A required part that's a single group
// is passed over, since its members are among the vetoes of the whole.
fn compare_lists(
  premise: Formula,
  conclusion: Formula,
  count: ProofOnly<Size>,
  edit budget: Budget,
) -> Finding? fails OutOfBudget {
  proved require is_numbered_below(premise, count) and count <= Size.max_items()
  claim if succeeds and result is some(finding) { finding.is_true_of(premise, conclusion) }

  :gate(gate) = premise else return none
  if sole_formula(gate.terms) is some(inner) {
    return compare_lists(inner, conclusion, count, edit budget)
  }

  if gate.takes_any() {
    return compare_groups(premise, conclusion, count, edit budget)
  }

  required_weight = gate.required_weight()
  for term in gate.terms {
    if term.weight < required_weight { continue }
    if compare_lists(term.formula, conclusion, count, edit budget) == :implied { return :implied }
  }

  none
}

// Settles a list, any one of whose groups will do, for a pass over the conclusion with each group.
fn compare_groups(
  list: Formula,
  conclusion: Formula,
  count: ProofOnly<Size>,
  edit budget: Budget,
) -> Finding? fails OutOfBudget {
  proved require is_numbered_below(list, count) and count <= Size.max_items()
  claim if succeeds and result is some(finding) { finding.is_true_of(list, conclusion) }

  if list is :gate(gate) and gate.takes_any() {
    for term in gate.terms {
      finding = try compare_groups(term.formula, conclusion, count, edit budget)
      if finding is not :implied { return finding }
    }

    return :implied
  }

  budget.spend(conclusion.size())
  compare_vetoes(list, conclusion, count)
}
