// Works out from two formulas' weights what any two groups that satisfy them have to share.

import ./formula {
  Formula, Gate, Term, gate, has_vote, holds, mentions, score, total_weight, weight_of,
}

pub spec fn both(one: [Bool], other: [Bool]) -> [Bool] {
  claim result.size == one.size
  claim every member: Int {
    has_vote(result, member) == (has_vote(one, member) and has_vote(other, member))
  }

  range_list(0, one.size).map(member => one[member] and has_vote(other, member))
}

// Returns a formula that the shared members always satisfy. Satisfying it may not be enough for a
// split, since the other terms might not divide evenly, or might have members in common. It only
// pairs terms that start with the same member, so it says little of formulas with different shapes.
pub fn must_share(first: Formula, second: Formula) -> Formula {
  claim every one: [Bool], other: [Bool] {
    if holds(first, one) and holds(second, other) { holds(result, both(one, other)) }
  }

  claim every member: Int {
    if mentions(result, member) { mentions(first, member) and mentions(second, member) }
  }

  if first is :member(_) and first == second { return first }
  :gate(Gate { need, terms, .. }) = first else return :settled(true)
  :gate(Gate { need: other_need, terms: others, .. }) = second else return :settled(true)

  // The first group wins `free` weight at no cost to the second. Any more is in paired terms, which
  // the second group either loses or shares.
  var pairs = List<Term>(), free = 0, next: Size = 0
  for at, term in terms {
    invariant next <= others.size
      and free >= 0
      and free + weight_of(pairs) == weight_of(terms[..at])
    invariant every one: [Bool], other: [Bool] {
      score(terms[..at], one) + score(others[..next], other)
        <= free + weight_of(others[..next]) + score(pairs, both(one, other))
    }

    invariant every member: Int {
      if any pair in pairs { mentions(pair.formula, member) } {
        mentions(first, member) and mentions(second, member)
      }
    }

    start = term.formula.first_member() else never
    next += others[next..].find_where(other => not other.starts_before(start))
      else others.size - next
    if next < others.size and others[next].formula.first_member() == start {
      weight = min(term.weight, others[next].weight)
      pairs.push(Term { weight, formula: must_share(term.formula, others[next].formula) })
      free += term.weight - weight
      next += 1
    } else {
      free += term.weight
    }
  }

  can_lose = total_weight(others) - other_need
  if need - free <= can_lose { return :settled(true) }
  gate(need - free - can_lose, pairs)
}
