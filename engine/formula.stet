// The form of a rule that the searches work on. Members are numbers, and whatever has been decided
// is folded away, so that two ways of reaching the same position give equal formulas.

part gates

pub type Weight = Int where it >= 0

// A search keeps many formulas, and Frozen keeps each of their terms small.
pub type Formula = settled(Bool) | member(Int) | gate(Frozen<Gate>)

// Holds when the terms that hold weigh at least `need`. Only a whole formula is ever settled, so a
// gate holds with everyone's vote, and not with nobody's.
pub type Gate {
  pub readonly need: Int,
  pub readonly terms: List<Term>,
  // The searches ask for this many times in a pass, and finding it takes a step for each level.
  first_member: Int,
}
  claim 1 <= @need <= weight_of(@terms) <= Int.max_value()
  claim every term in @terms { term.weight > 0 and term.formula is not :settled(_) }

pub data Term { weight: Weight, formula: Formula }

// Votes are listed by member.
pub spec fn has_vote(votes: [Bool], member: Int) -> Bool {
  0 <= member < votes.size and votes[member]
}

pub spec fn holds(formula: Formula, votes: [Bool]) -> Bool {
  match formula {
    :settled(value) => value
    :member(member) => has_vote(votes, member)
    :gate(Gate { need, terms, .. }) => {
      terms.sum(term => if holds(term.formula, votes) { term.weight } else { 0 }) >= need
    }
  }
}

pub spec fn implies(premise: Formula, conclusion: Formula) -> Bool {
  every votes: [Bool] {
    if holds(premise, votes) { holds(conclusion, votes) }
  }
}

pub spec fn score(terms: [Term], votes: [Bool]) -> Int {
  terms.sum(term => if holds(term.formula, votes) { term.weight } else { 0 })
}

pub spec fn weight_of(terms: [Term]) -> Int { terms.sum(term => term.weight) }

pub spec fn mentions(formula: Formula, member: Int) -> Bool {
  match formula {
    :settled(_) => false
    :member(other) => other == member
    :gate(Gate { terms, .. }) => any term in terms { mentions(term.formula, member) }
  }
}

// Whether a list of `count` votes has a place for each of the formula's members.
pub spec fn is_numbered_below(formula: Formula, count: Int) -> Bool {
  every member: Int {
    if mentions(formula, member) { 0 <= member < count }
  }
}

// More votes never hurt, and only those of the members that are mentioned count.
pub proof fn more_votes_hold(formula: Formula, fewer: [Bool], more: [Bool]) {
  require every member in 0..fewer.size {
    if fewer[member] and mentions(formula, member) { has_vote(more, member) }
  }

  claim if holds(formula, fewer) { holds(formula, more) }

  if formula is :gate(Gate { terms, .. }) {
    prove every term in terms {
      if holds(term.formula, fewer) { holds(term.formula, more) }
    } by {
      more_votes_hold(term.formula, fewer, more)
    }
  }
}

// A formula that isn't settled needs a vote from one of its members.
pub proof fn needs_a_vote(formula: Formula, votes: [Bool]) {
  require formula is not :settled(_)
  require every member in 0..votes.size { not (votes[member] and mentions(formula, member)) }
  claim not holds(formula, votes)

  if formula is :gate(Gate { terms, .. }) {
    prove every term in terms { not holds(term.formula, votes) } by {
      needs_a_vote(term.formula, votes)
    }
  }
}

// And the votes of all its members are enough.
pub proof fn all_votes_hold(formula: Formula, votes: [Bool]) {
  require formula is not :settled(_)
  require every member: Int {
    if mentions(formula, member) { has_vote(votes, member) }
  }

  claim holds(formula, votes)

  if formula is :gate(Gate { terms, .. }) {
    prove every term in terms { holds(term.formula, votes) } by {
      all_votes_hold(term.formula, votes)
    }
  }
}

// Makes a gate, without the terms that are settled or weigh nothing.
pub fn gate(need: Int, take terms: List<Term>) -> Formula {
  proved require need >= 0 and weight_of(terms) <= Int.max_value()
  claim every votes: [Bool] { holds(result, votes) == (score(old terms, votes) >= need) }
  claim every member: Int {
    if mentions(result, member) {
      any term in old terms { mentions(term.formula, member) }
    }
  }

  claim if 1 <= need <= weight_of(old terms)
      and every term in old terms { term.formula is not :settled(_) } {
    result is not :settled(_)
  }

  var won = 0, undecided = 0
  for at, term in terms {
    invariant won
      == terms[..at].sum(done => if done.formula is :settled(true) { done.weight } else { 0 })
    invariant undecided
      == terms[..at].sum(done => if done.formula is :settled(_) { 0 } else { done.weight })
    invariant won >= 0 and undecided >= 0 and won + undecided <= weight_of(terms[..at])

    match term.formula {
      :settled(true) => won += term.weight
      :settled(false) => {}
      :member(_) | :gate(_) => undecided += term.weight
    }
  }

  still_needed = need - won
  if still_needed <= 0 { return :settled(true) }
  if still_needed > undecided { return :settled(false) }
  terms.retain(term => term.weight > 0 and term.formula is not :settled(_))
  first_member = terms[0].formula.first_member() else never
  :gate(Frozen.of(Gate { need: still_needed, terms, first_member }))
}

// What's left of the formula once one member's vote is known. This is the same walk as `given_all`,
// and is kept apart for speed, since every search makes it at each branch. One walk that took a
// closure for both made a search 8% slower.
pub fn Formula.given(self, member: Int, vote: Bool) -> Formula {
  claim every other: Int {
    if mentions(result, other) { other != member and mentions(self, other) }
  }

  claim every votes: [Bool] {
    if has_vote(votes, member) == vote { holds(result, votes) == holds(self, votes) }
  }

  claim every votes: [Bool] {
    if not vote and holds(result, votes) { holds(self, votes) }
  }

  match self {
    :member(other) if other == member => :settled(vote)
    :member(_) | :settled(_) => self
    :gate(Gate { need, terms, .. }) => {
      var rest = List<Term>()
      rest.reserve(terms.size)
      for at, term in terms {
        invariant every other: Int {
          if any done in rest { mentions(done.formula, other) } {
            other != member and mentions(self, other)
          }
        }

        invariant every votes: [Bool] {
          if has_vote(votes, member) == vote { score(rest, votes) == score(terms[..at], votes) }
        }

        invariant every votes: [Bool] { vote or score(rest, votes) <= score(terms[..at], votes) }

        rest.push(Term { weight: term.weight, formula: term.formula.given(member, vote) })
      }

      gate(need, rest)
    }
  }
}

// What's left of the formula once these members all give the same vote. It takes one pass, however
// many they are.
pub fn Formula.given_all(self, members: Set<Int>, vote: Bool) -> Formula {
  claim every member: Int {
    if mentions(result, member) { not members.has(member) and mentions(self, member) }
  }

  claim every votes: [Bool] {
    if every member in members { has_vote(votes, member) == vote } {
      holds(result, votes) == holds(self, votes)
    }
  }

  claim every votes: [Bool] {
    if vote and holds(self, votes) { holds(result, votes) }
  }

  match self {
    :member(member) if members.has(member) => :settled(vote)
    :member(_) | :settled(_) => self
    :gate(Gate { need, terms, .. }) => {
      var rest = List<Term>()
      for at, term in terms {
        invariant every member: Int {
          if any done in rest { mentions(done.formula, member) } {
            not members.has(member) and mentions(self, member)
          }
        }

        invariant every votes: [Bool] {
          if every member in members { has_vote(votes, member) == vote } {
            score(rest, votes) == score(terms[..at], votes)
          }
        }

        invariant every votes: [Bool] {
          not vote or score(rest, votes) >= score(terms[..at], votes)
        }

        rest.push(Term { weight: term.weight, formula: term.formula.given_all(members, vote) })
      }

      gate(need, rest)
    }
  }
}

pub spec fn are_opposed(formula: Formula, votes: [Bool], against: [Bool]) -> Bool {
  every member: Int {
    if mentions(formula, member) { has_vote(votes, member) != has_vote(against, member) }
  }
}

pub spec fn is_opposite(blocks: Formula, formula: Formula) -> Bool {
  every votes: [Bool], against: [Bool] {
    if are_opposed(formula, votes, against) { holds(blocks, against) != holds(formula, votes) }
  }
}

// A formula that holds for the members who can block this one.
pub fn Formula.opposite(self) -> Formula {
  claim is_opposite(result, self)
  claim every member: Int {
    if mentions(result, member) { mentions(self, member) }
  }

  match self {
    :settled(value) => :settled(not value)
    :member(_) => self
    :gate(Gate { need, terms, .. }) => {
      var blocks = List<Term>(), total = 0
      for at, term in terms {
        invariant total == weight_of(blocks) and total == weight_of(terms[..at])
        invariant every votes: [Bool], against: [Bool] {
          if are_opposed(self, votes, against) {
            score(blocks, against) == total - score(terms[..at], votes)
          }
        }

        blocks.push(Term { weight: term.weight, formula: term.formula.opposite() })
        total += term.weight
      }

      gate(total - need + 1, blocks)
    }
  }
}

// Whether the formula holds, given every member's vote.
pub fn Formula.holds_with_votes(self, votes: [Bool]) -> Bool {
  proved require is_numbered_below(self, votes.size)
  claim result == holds(self, votes)

  @holds_where(member => votes.get(member) == true)
}

// Whether these members' votes alone make the formula hold.
pub fn Formula.holds_with_only(self, voters: Set<Int>) -> Bool {
  claim every votes: [Bool] {
    if result and every voter in voters { has_vote(votes, voter) } { holds(self, votes) }
  }

  claim every votes: [Bool] {
    if not result and are_among(votes, voters) { not holds(self, votes) }
  }

  @holds_where(member => voters.has(member))
}

// The walk behind both of those.
fn Formula.holds_where(self, has_voted: pure fn(Int) -> Bool) -> Bool {
  claim every votes: [Bool] {
    if every member: Int {
      if has_voted(member) { has_vote(votes, member) }
    } {
      if result { holds(self, votes) }
    }
  }

  claim every votes: [Bool] {
    if every member: Int {
      if has_vote(votes, member) { has_voted(member) }
    } {
      if holds(self, votes) { result }
    }
  }

  match self {
    :settled(value) => value
    :member(member) => has_voted(member)
    :gate(Gate { need, terms, .. }) => {
      var won = 0
      for at, term in terms {
        invariant 0 <= won <= weight_of(terms[..at])
        invariant every votes: [Bool] {
          if every member: Int {
            if has_voted(member) { has_vote(votes, member) }
          } {
            score(terms[..at], votes) >= won
          }
        }

        invariant every votes: [Bool] {
          if every member: Int {
            if has_vote(votes, member) { has_voted(member) }
          } {
            score(terms[..at], votes) <= won
          }
        }

        if term.formula.holds_where(has_voted) { won += term.weight }
      }

      won >= need
    }
  }
}

pub spec fn are_among(votes: [Bool], voters: Set<Int>) -> Bool {
  every member: Int {
    if has_vote(votes, member) { voters.has(member) }
  }
}

pub fn Formula.members(self) -> Set<Int> {
  claim every member: Int { result.has(member) == mentions(self, member) }

  var found = Set<Int>()
  @add_members(edit found)
  found
}

fn Formula.add_members(self, edit found: Set<Int>) {
  claim every member: Int {
    found.has(member) == ((old found).has(member) or mentions(self, member))
  }

  match self {
    :settled(_) => {}
    :member(member) => found.add(member)
    :gate(Gate { terms, .. }) => for term in terms { term.formula.add_members(edit found) }
  }
}

pub spec fn size_of(formula: Formula) -> Int {
  claim result >= 1

  :gate(Gate { terms, .. }) = formula else return 1
  1 + terms.sum(term => size_of(term.formula))
}

// The number of gates and members, which is what one pass over the formula costs.
pub fn Formula.size(self) -> Int {
  claim result >= 1 and result == size_of(self)

  var count = 1
  @count_terms(edit count)
  count
}

fn Formula.count_terms(self, edit count: Int) {
  claim count >= old count and count == old count + size_of(self) - 1

  :gate(Gate { terms, .. }) = self else return
  for term in terms {
    count += 1
    term.formula.count_terms(edit count)
  }
}

// A gate's terms start out in order of this, so that like terms of two formulas line up.
pub fn Formula.first_member(self) -> Int? {
  match self {
    :settled(_) => none
    :member(member) => member
    :gate(Gate { first_member, .. }) => first_member
  }
}

pub fn Term.starts_before(self, member: Int) -> Bool {
  @formula.first_member() is some(first) and first < member
}

// The member to decide next. Taking the heaviest term settles a gate soonest, and finishes one term
// before it starts on another.
pub fn Formula.heaviest_member(self) -> Int? {
  claim if result is some(member) { mentions(self, member) } else { self is :settled(_) }

  match self {
    :settled(_) => none
    :member(member) => member
    :gate(Gate { terms, .. }) => (try terms.min_by(term => -term.weight)).formula.heaviest_member()
  }
}
