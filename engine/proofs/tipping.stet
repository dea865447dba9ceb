// Builds the votes in which a member decides, one term at a time, when no member is repeated.

part of influence

// Terms that can each be made to hold or not, by `count` votes, without a change to any other.
spec fn are_separate(terms: [Term], count: Int) -> Bool {
  0 <= count <= Size.max_items()
    and (every term in terms {
      term.formula is not :settled(_) and is_numbered_below(term.formula, count)
    })
    and every member: Int { terms.sum(term => places(term.formula, member)) <= 1 }
}

// The other terms can fall short of the need by no more than this one's weight.
spec fn can_tip(term: Term, need: Int, terms: [Term], count: Int) -> Bool {
  any votes: [Bool] { votes.size == count and is_tie_for(term, need, terms, votes) }
}

spec fn is_tie_for(term: Term, need: Int, terms: [Term], votes: [Bool]) -> Bool {
  not holds(term.formula, votes) and need - term.weight <= score(terms, votes) < need
}

spec fn all_votes(count: Int, vote: Bool) -> [Bool] {
  claim result.size == max(count, 0) and every each in result { each == vote }

  range_list(0, count).map(_ => vote)
}

// Takes the votes of the formula's members from `inside`, and everyone else's from `outside`.
spec fn with_votes_for(formula: Formula, inside: [Bool], outside: [Bool]) -> [Bool] {
  claim result.size == outside.size
  claim every member in 0..outside.size {
    result[member]
      == if mentions(formula, member) { has_vote(inside, member) } else { outside[member] }
  }

  range_list(0, outside.size).map(member => if mentions(formula, member) {
    has_vote(inside, member)
  } else {
    outside[member]
  })
}

proof fn term_is_separate(terms: [Term], at: Int, count: Int) {
  require are_separate(terms, count) and 0 <= at < terms.size
  claim every member: Int { places(terms[at].formula, member) <= 1 }
  claim every other in 0..terms.size {
    every member: Int {
      other == at
        or not (mentions(terms[at].formula, member) and mentions(terms[other].formula, member))
    }
  }
}

// New votes for one term's members change that term, and no other.
proof fn changes_one_term(terms: [Term], at: Int, inside: [Bool], outside: [Bool]) {
  require are_separate(terms, outside.size) and 0 <= at < terms.size
  require inside.size == outside.size

  spec term = terms[at]
  spec mixed = with_votes_for(term.formula, inside, outside)
  claim holds(term.formula, mixed) == holds(term.formula, inside)
  claim every other in 0..terms.size {
    other == at or holds(terms[other].formula, mixed) == holds(terms[other].formula, outside)
  }

  claim score(terms, mixed) - score_of(term, inside)
    == score(terms, outside) - score_of(term, outside)

  term_is_separate(terms, at, outside.size)
  more_votes_hold(term.formula, mixed, inside)
  more_votes_hold(term.formula, inside, mixed)  // They agree on all of the term's members.

  // The other terms have none of those members.
  prove every other in 0..terms.size {
    if other != at {
      holds(terms[other].formula, mixed) == holds(terms[other].formula, outside)
    }
  }
}

spec fn score_of(term: Term, votes: [Bool]) -> Int {
  if holds(term.formula, votes) { term.weight } else { 0 }
}

proof fn sets_one_term(terms: [Term], at: Int, vote: Bool, votes: [Bool]) {
  require are_separate(terms, votes.size) and 0 <= at < terms.size

  spec term = terms[at]
  spec mixed = with_votes_for(term.formula, all_votes(votes.size, vote), votes)
  claim holds(term.formula, mixed) == vote
  claim every other in 0..terms.size {
    other == at or holds(terms[other].formula, mixed) == holds(terms[other].formula, votes)
  }

  claim score(terms, mixed) - score_of(term, mixed) == score(terms, votes) - score_of(term, votes)

  changes_one_term(terms, at, all_votes(votes.size, vote), votes)
  if vote {
    all_votes_hold(term.formula, all_votes(votes.size, vote))
  } else {
    needs_a_vote(term.formula, all_votes(votes.size, vote))
  }
}

proof fn trades_with_lightest(terms: [Term], at: Int, need: Int, votes: [Bool]) {
  require are_separate(terms, votes.size) and 0 <= at < terms.size
  require terms[0].weight <= terms[at].weight and is_tie_for(terms[0], need, terms, votes)
  claim can_tip(terms[at], need, terms, votes.size)

  if holds(terms[at].formula, votes) {
    spec dropped = with_votes_for(terms[at].formula, all_votes(votes.size, false), votes)
    sets_one_term(terms, at, false, votes)
    sets_one_term(terms, 0, true, dropped)

    // With the lightest in this term's place, the gate is short by no more than this term's weight.
    spec traded = with_votes_for(terms[0].formula, all_votes(votes.size, true), dropped)
    prove is_tie_for(terms[at], need, terms, traded)  // So this term can tip it.
  }
}

proof fn can_tip_in_any_order(term: Term, need: Int, sorted: [Term], terms: [Term], count: Int) {
  require is_permutation(sorted, terms) and can_tip(term, need, sorted, count)
  claim can_tip(term, need, terms, count)
}

// A member who can tip a term that can tip its gate can tip the gate.
proof fn influence_passes_up(formula: Formula, gate: Gate, at: Int, count: Int) {
  require formula is :gate(top)
    and top == gate
    and are_separate(gate.terms, count)
    and 0 <= at < gate.terms.size

  spec term = gate.terms[at]

  require can_tip(term, gate.need, gate.terms, count)
    and everyone_has_influence(term.formula, count)

  claim every member: Int {
    if mentions(term.formula, member) { has_influence(formula, member, count) }
  }

  prove every member: Int, inside: [Bool], outside: [Bool] {
    if mentions(term.formula, member)
        and inside.size == count
        and outside.size == count
        and tips(term.formula, member, inside)
        and is_tie_for(term, gate.need, gate.terms, outside) {
      has_influence(formula, member, count)
    }
  } by {
    spec mixed = with_votes_for(term.formula, inside, outside)
    changes_one_term(gate.terms, at, inside.with_item_at(member, true), outside)
    changes_one_term(gate.terms, at, inside.with_item_at(member, false), outside)
    prove mixed.with_item_at(member, true)
      == with_votes_for(term.formula, inside.with_item_at(member, true), outside)
    prove mixed.with_item_at(member, false)
      == with_votes_for(term.formula, inside.with_item_at(member, false), outside)
    prove tips(formula, member, mixed)
  }
}
