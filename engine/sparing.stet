// Picks members who make a formula hold, and tries to leave enough for a second group.

import ./estimate { narrows }
import ./formula { Formula, Gate, Term, mentions, score, total_weight, weight_of }
import ./picking { count_to_reach, first_enough }

pub data Sparing { taken: Formula, leaves_enough: Bool }

// Members who are `free` can be taken at no cost to the second group. If each gate's terms weigh
// the same and nobody has two places, this leaves enough whenever any choice does.
pub fn take_sparingly(formula: Formula, free: Set<Int>) -> Sparing {
  proved require formula is not :settled(_)
  claim narrows(result.taken, formula)

  :gate(Gate { need, terms, .. }) = formula else return Sparing {
    taken: formula,
    leaves_enough: formula is :member(member) and free.has(member),
  }

  // The second group can still win a shared term after the first has, but not one that's contested.
  var shared = List<Term>(), contested = List<Term>()
  for at, term in terms {
    invariant weight_of(shared) + weight_of(contested) == weight_of(terms[..at])
    invariant every votes: [Bool] {
      score(shared, votes) + score(contested, votes) <= score(terms[..at], votes)
    }

    invariant are_parts_of(shared, formula) and are_parts_of(contested, formula)

    inner = take_sparingly(term.formula, free)
    narrowed = Term { weight: term.weight, formula: inner.taken }
    if inner.leaves_enough { shared.push(narrowed) } else { contested.push(narrowed) }
  }

  // Ending with the lighter terms takes less beyond what's needed.
  contested.sort_by(term => -term.weight)
  count = count_to_reach(need - total_weight(shared), contested)
  left = total_weight(terms) - total_weight(contested[..count])
  Sparing { taken: first_enough(need, shared + contested), leaves_enough: left >= need }
}

spec fn are_parts_of(terms: [Term], formula: Formula) -> Bool {
  every term in terms {
    term.formula is not :settled(_) and every member: Int {
      if mentions(term.formula, member) { mentions(formula, member) }
    }
  }
}
