// Sees from the weights alone that every member has influence, which spares most rules a search.

part of influence

// False only means that it can't tell.
fn clearly_everyone_has_influence(formula: Formula, count: Size) -> Bool {
  proved require is_numbered_below(formula, count)
  claim if formula is :settled(_) { result }
  claim if result { everyone_has_influence(formula, count) }

  // With no member in two places, each term can be made to hold or not whatever the others do.
  var seen = List.filled(count, false)
  marks_each_once(formula, edit seen) and every_term_can_tip(formula, proof_only(count))
}

spec fn everyone_has_influence(formula: Formula, count: Int) -> Bool {
  every member: Int {
    if mentions(formula, member) { has_influence(formula, member, count) }
  }
}

spec fn places(formula: Formula, member: Int) -> Int {
  claim result >= 0 and (result > 0) == mentions(formula, member)

  match formula {
    :settled(_) => 0
    :member(other) => if other == member { 1 } else { 0 }
    :gate(Gate { terms, .. }) => terms.sum(term => places(term.formula, member))
  }
}

// Marks the formula's members as seen, and gives up at one that already was.
fn marks_each_once(formula: Formula, edit seen: [Bool]) -> Bool {
  proved require is_numbered_below(formula, seen.size)
  claim if formula is :settled(_) { result }
  claim if result {
    every member: Int {
      Int(has_vote(seen, member)) == Int(has_vote(old seen, member)) + places(formula, member)
    }
  }

  match formula {
    :settled(_) => true
    :member(member) => not replace(edit seen[member], true)
    :gate(Gate { terms, .. }) => {
      for at, term in terms {
        invariant every member: Int {
          Int(has_vote(seen, member))
            == Int(has_vote(old seen, member))
              + terms[..at].sum(done => places(done.formula, member))
        }

        if not marks_each_once(term.formula, edit seen) { return false }
      }

      true
    }
  }
}

fn every_term_can_tip(formula: Formula, count: ProofOnly<Size>) -> Bool {
  proved require is_numbered_below(formula, count) and count <= Size.max_items()
  proved require every member: Int { places(formula, member) <= 1 }
  claim if formula is :settled(_) { result }
  claim if result { everyone_has_influence(formula, count) }

  :gate(gate) = formula else {
    prove if formula is :member(member) { tips(formula, member, all_votes(count, false)) }
    return true
  }

  if not lightest_can_tip(gate, count) { return false }
  for term in gate.terms {
    if not every_term_can_tip(term.formula, count) { return false }
  }

  prove every at, term in gate.terms {
    every member: Int {
      if mentions(term.formula, member) { has_influence(formula, member, count) }
    }
  } by {
    influence_passes_up(formula, gate, at, count)
  }

  true
}

// If a gate's lightest term can tip it, then any other can, by trading places with it. This only
// tries one way of filling the gate to just short of its need, which always works for equal
// weights.
fn lightest_can_tip(gate: Gate, count: ProofOnly<Size>) -> Bool {
  proved require are_separate(gate.terms, count)
  claim if result {
    every term in gate.terms { can_tip(term, gate.need, gate.terms, count) }
  }

  weights = gate.terms.map(term => term.weight).sorted()
  spec terms = gate.terms.sorted_by(term => term.weight)
  prove weights == terms.map(term => term.weight) by {
    permutation_map(terms, gate.terms, term => term.weight)
  }

  prove are_separate(terms, count)
  var missing = gate.need
  spec var votes = all_votes(count, false)
  prove every term in terms { not holds(term.formula, votes) } by {
    needs_a_vote(term.formula, votes)
  }

  for at in reverse 1..weights.size {
    invariant votes.size == count and missing >= 1 and score(terms, votes) == gate.need - missing
    invariant every lighter in 0..at { not holds(terms[lighter].formula, votes) }

    if weights[at] < missing {
      missing -= weights[at]
      proof sets_one_term(terms, at, true, votes)
      spec votes = with_votes_for(terms[at].formula, all_votes(count, true), votes)
    }
  }

  prove every at, term in terms {
    if weights[0] >= missing { can_tip(term, gate.need, terms, count) }
  } by {
    trades_with_lightest(terms, at, gate.need, votes)
  }

  // The order of the terms makes no difference.
  prove every term in gate.terms {
    if weights[0] >= missing { can_tip(term, gate.need, gate.terms, count) }
  } by {
    can_tip_in_any_order(term, gate.need, terms, gate.terms, count)
  }

  weights[0] >= missing
}
