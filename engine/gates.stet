// What a gate's weights say about its terms.

part of formula

pub fn total_weight(terms: [Term]) -> Int {
  proved require weight_of(terms) <= Int.max_value()
  claim result == weight_of(terms) and result >= 0

  var total = 0
  for term in terms { total += term.weight }
  total
}

// Whether any one of its terms is enough.
pub fn Gate.takes_any(self) -> Bool { @terms.all(term => term.weight >= @need) }

// A term is required just when it weighs at least this, since the others then weigh too little.
pub fn Gate.required_weight(self) -> Int { total_weight(@terms) - @need + 1 }

// A gate of one term is just that term. This gives its formula, to use in place of the gate.
pub fn sole_formula(terms: [Term]) -> read Formula? {
  if terms is [only] { only.formula } else { none }
}

// Counts terms in place of weight, in each gate whose terms all weigh the same. A need of 5 from
// terms that weigh 2 is really a need of 6, which a comparison of weights can't see.
pub fn evened(formula: Formula) -> Formula {
  claim every votes: [Bool] { holds(result, votes) == holds(formula, votes) }
  claim every member: Int {
    if mentions(result, member) { mentions(formula, member) }
  }

  :gate(Gate { need, terms, .. }) = formula else return formula
  unit = terms[0].weight
  is_even = terms.all(term => term.weight == unit)
  var counted = List<Term>()
  for at, term in terms {
    invariant weight_of(counted) <= weight_of(terms[..at])
    invariant every votes: [Bool] {
      score(terms[..at], votes)
        == if is_even { unit * score(counted, votes) } else { score(counted, votes) }
    }

    invariant every member: Int {
      if any done in counted { mentions(done.formula, member) } { mentions(formula, member) }
    }

    counted.push(Term {
      weight: if is_even { 1 } else { term.weight },
      formula: evened(term.formula),
    })
  }

  gate(if is_even { need.ceil_div(unit) } else { need }, counted)
}
