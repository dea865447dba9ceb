// Sees that one formula implies another from a single gate of each, whatever else they have. A
// search could take exponential time to see that, if it started on another gate.

import ./formula { Formula, Gate, Term, holds, score, size_of }
import ./implication { implies }

// The least that some lists of members score when the premise holds. Only gates that have no gates
// inside are looked at. Those don't overlap, so hashing them all takes one pass.
type Floors = Map<List<Term>, Int>

spec fn are_floors_of(floors: Floors, premise: Formula) -> Bool {
  every terms, floor in floors {
    every votes: [Bool] {
      if holds(premise, votes) { score(terms, votes) >= floor }
    }
  }
}

// Whether the premise requires a gate over members, and the same members and weights are then
// enough for the conclusion. False only means that it can't tell.
pub fn implies_by_required_gate(premise: Formula, conclusion: Formula) -> Bool {
  claim if result { implies(premise, conclusion) }

  var floors = Floors()
  add_floors(premise, proof_only(premise), edit floors)
  follows_from(conclusion, floors, proof_only(premise))
}

fn add_floors(required: Formula, premise: ProofOnly<Formula>, edit floors: Floors) {
  proved require implies(premise, required) and are_floors_of(floors, premise)
  claim are_floors_of(floors, premise)
  decreases size_of(required)

  :gate(gate) = required else return
  if are_members(gate.terms) {
    floors[gate.terms] = max(floors.get(gate.terms) else gate.need, gate.need)
    return
  }

  for term in gate.required_terms() { add_floors(term.formula, premise, edit floors) }
}

fn follows_from(conclusion: Formula, floors: Floors, premise: ProofOnly<Formula>) -> Bool {
  proved require are_floors_of(floors, premise)
  claim if result { implies(premise, conclusion) }

  :gate(Gate { need, terms, .. }) = conclusion else return false
  if are_members(terms) { return floors.get(terms) is some(floor) and floor >= need }
  for term in terms {
    if term.weight >= need and follows_from(term.formula, floors, premise) { return true }
  }

  false
}

fn are_members(terms: [Term]) -> Bool { terms.all(term => term.formula is :member(_)) }
