// Finds how few members have to vote for a formula to hold.

import ./budget { Budget, OutOfBudget }
import ./estimate as estimates { estimate, narrows, places_won }
import ./formula {
  Formula, Gate, Term, all_votes_hold, has_vote, holds, is_numbered_below, mentions,
  more_votes_hold, needs_a_vote, score,
}
import ./lone { is_lone, lone_members, only }
import ./picking { count_holding, fewest_terms }

// It's exact if the example is no larger than the floor.
pub data Fewest { floor: Int, example: List<Int> }

pub spec fn turnout(votes: [Bool]) -> Int { votes.count(vote => vote) }

pub spec fn is_floor(floor: Int, formula: Formula) -> Bool {
  every votes: [Bool] {
    if holds(formula, votes) { turnout(votes) >= floor }
  }
}

pub spec fn have_voted(members: [Int], votes: [Bool]) -> Bool {
  every member in members { has_vote(votes, member) }
}

// Whether these are members of the formula whose votes make it hold.
pub spec fn are_enough(members: [Int], formula: Formula) -> Bool {
  (every member in members { mentions(formula, member) }) and every votes: [Bool] {
    if have_voted(members, votes) { holds(formula, votes) }
  }
}

pub fn find_fewest(formula: Formula, count: ProofOnly<Size>, edit budget: Budget) -> Fewest {
  proved require formula is not :settled(false) and is_numbered_below(formula, count)
  claim result.floor >= 0
    and is_floor(result.floor, formula)
    and are_enough(result.example, formula)
  claim if formula is :settled(_) { result.example.is_empty() }
  claim if any member in 0..count { is_lone(formula, member, count) } {
    result.floor == 1 and result.example.size == 1
  }

  if formula is :settled(_) { return Fewest { floor: 0, example: [] } }

  // An estimate can miss a member whose places are only enough together.
  if lone_members(formula, count).keys().min() is some(member) {
    proof one_is_a_floor(formula)
    proof lone_is_enough(formula, member, count)
    return Fewest { floor: 1, example: [member] }
  }

  estimate_members(formula, places_in(formula), edit budget)
}

// How many places each member has.
type Places = Map<Int, Size>

spec fn places_of_voters(places: Places, votes: [Bool]) -> Int {
  places.entry_list().sum(entry => if has_vote(votes, entry.key) { entry.value } else { 0 })
}

spec fn are_places_of(places: Places, formula: Formula) -> Bool {
  every votes: [Bool] {
    places_of_voters(places, votes) == places_won(formula, votes)
  }
}

// Turns an estimate in places into one in members, by supposing that the busiest members fill them.
fn estimate_members(formula: Formula, places: Places, edit budget: Budget) -> Fewest {
  proved require formula is not :settled(_) and are_places_of(places, formula)
  claim result.floor >= 0
    and is_floor(result.floor, formula)
    and are_enough(result.example, formula)
  claim budget.left <= (old budget).left

  _ = formula.size()  // This shows that the places can be added up without overflow.
  found = estimate(formula, edit budget)
  members =
    places.entry_list().map(entry => Term { weight: entry.value, formula: :member(entry.key) })
  prove every votes: [Bool] { score(members, votes) == places_of_voters(places, votes) }
  prove every votes: [Bool] { count_holding(members, votes) <= turnout(votes) } by {
    prove count_holding(members, votes) == places.keys().count(member => has_vote(votes, member))
    voters_are_in_turnout(places.keys(), votes)
  }

  proof members_are_enough(found.example, formula)
  Fewest { floor: fewest_terms(found.floor, members), example: found.example.members().keys() }
}

fn places_in(formula: Formula) -> Places {
  claim are_places_of(result, formula)

  var places = Places()
  add_places(formula, edit places)
  places
}

fn add_places(formula: Formula, edit places: Places) {
  claim every votes: [Bool] {
    places_of_voters(places, votes)
      == places_of_voters(old places, votes) + places_won(formula, votes)
  }

  match formula {
    :settled(_) => {}
    :member(member) => places.get_or_insert(member, 0) += 1
    :gate(Gate { terms, .. }) => for at, term in terms {
      invariant every votes: [Bool] {
        places_of_voters(places, votes)
          == places_of_voters(old places, votes)
            + terms[..at].sum(done => places_won(done.formula, votes))
      }

      add_places(term.formula, edit places)
    }
  }
}

proof fn voters_are_in_turnout(members: [Int], votes: [Bool]) {
  require members.all_distinct(member => member)
  claim members.count(member => has_vote(votes, member)) <= turnout(votes)

  if members.last() is some(last) {
    rest = members[..members.size - 1]
    others = if has_vote(votes, last) { votes.with_item_at(last, false) } else { votes }
    voters_are_in_turnout(rest, others)
    count_same(rest, member => has_vote(votes, member), member => has_vote(others, member))
  }
}

proof fn one_is_a_floor(formula: Formula) {
  require formula is not :settled(_)
  claim is_floor(1, formula)

  prove every votes: [Bool] {
    if turnout(votes) < 1 { not holds(formula, votes) }
  } by {
    needs_a_vote(formula, votes)
  }
}

proof fn lone_is_enough(formula: Formula, member: Int, count: Int) {
  require is_lone(formula, member, count)
  claim are_enough([member], formula)

  if not mentions(formula, member) { needs_a_vote(formula, only(member, count)) }
  prove every votes: [Bool] {
    if has_vote(votes, member) { holds(formula, votes) }
  } by {
    more_votes_hold(formula, only(member, count), votes)
  }
}

pub proof fn members_are_enough(part: Formula, whole: Formula) {
  require narrows(part, whole)
  claim every votes: [Bool] {
    if every member: Int {
      if mentions(part, member) { has_vote(votes, member) }
    } {
      holds(whole, votes)
    }
  } by {
    if every member: Int {
      if mentions(part, member) { has_vote(votes, member) }
    } {
      all_votes_hold(part, votes)
    }
  }
}
