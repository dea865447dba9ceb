// Finds how few members have to vote for a formula to hold.

import ./budget { Budget, OutOfBudget }
import ./estimate as estimates { estimate, narrows, places_won }
import ./formula {
  Formula, Gate, Term, all_votes_hold, has_vote, holds, is_numbered_below, mentions,
  more_votes_hold, score,
}
import ./lone { is_lone, lone_members }
import ./picking { count_holding, fewest_terms }

// It's exact if the example is no larger than the floor.
pub data Fewest { floor: Int, example: List<Int> }

pub spec fn turnout(votes: [Bool]) -> Int { votes.count(vote => vote) }

pub spec fn is_floor(floor: Int, formula: Formula) -> Bool {
  every votes: [Bool] {
    if holds(formula, votes) { turnout(votes) >= floor }
  }
}

pub spec fn have_voted(members: [Int], votes: [Bool]) -> Bool {
  every member in members { has_vote(votes, member) }
}

// Whether these are members of the formula whose votes make it hold.
pub spec fn are_enough(members: [Int], formula: Formula) -> Bool {
  (every member in members { mentions(formula, member) }) and every votes: [Bool] {
    if have_voted(members, votes) { holds(formula, votes) }
  }
}

pub fn find_fewest(formula: Formula, count: ProofOnly<Size>, edit budget: Budget) -> Fewest {
  proved require formula is not :settled(false) and is_numbered_below(formula, count)
  claim result.floor >= 0
    and is_floor(result.floor, formula)
    and are_enough(result.example, formula)
  claim if formula is :settled(_) { result.example.is_empty() }
  claim if any member in 0..count { is_lone(formula, member, count) } {
    result.floor == 1 and result.example.size == 1
  }

  if formula is :settled(_) { return Fewest { floor: 0, example: [] } }

  // An estimate can miss a member whose places are only enough together.
  if lone_members(formula, count).keys().min() is some(member) {
    proof one_is_a_floor(formula)
    proof lone_is_enough(formula, member, count)
    return Fewest { floor: 1, example: [member] }
  }

  var estimating = budget.for_own_stage()
  Fewest { floor, example } = estimate_members(formula, count_places(formula), edit estimating)
  var best = copy example
  if floor < best.size {
    search(formula, [], proof_only(formula), edit best, edit budget) catch _ {
      return Fewest { floor, example: best }
    }
  }

  Fewest { floor: best.size, example: best }
}

// What a search is charged for each gate and member of a formula that it estimates and branches on.
pub const passes_per_branch = 8

// Looks for fewer than `best`, among the groups that have the chosen members and make the rest
// hold. An estimate is exact once the members with several places are decided, so it only branches
// on those.
fn search(
  rest: Formula,
  chosen: [Int],
  whole: ProofOnly<Formula>,
  edit best: List<Int>,
  edit budget: Budget,
) fails OutOfBudget {
  proved require is_rest_of(rest, chosen, whole) and are_enough(best, whole)
  claim are_enough(best, whole) and best.size <= (old best).size
  claim if succeeds { is_floor(best.size - chosen.size, rest) }
  claim budget.left <= (old budget).left
  decreases budget.left

  if rest is :settled(is_enough) {
    if is_enough and chosen.size < best.size { best = copy chosen }
    return
  }

  // If any one term will do, as for the halves of a joint rule, it doesn't matter what they share.
  if rest is :gate(gate) and gate.takes_any() {
    terms = gate.terms
    budget.spend(terms.size)
    for at, term in terms {
      invariant are_enough(best, whole) and best.size <= (old best).size
      invariant budget.left < (old budget).left
      invariant every done in terms[..at] { is_floor(best.size - chosen.size, done.formula) }

      // allow(deep-input): This follows a rule's nesting, which is limited.
      search(term.formula, chosen, whole, edit best, edit budget)
    }

    return
  }

  budget.spend(chosen.size)
  budget.spend_each(rest.size(), passes_per_branch)
  places = count_places(rest)
  prove rest.heaviest_member() is some(member) and places.has(member)
  busiest = places.entry_list().max_by(entry => entry.value) else never

  // Tables are only worth their cost where they give an exact answer.
  var rough = Budget.for_passes_only()
  found = if busiest.value == 1 {
    estimate_members(rest, places, edit budget)
  } else {
    estimate_members(rest, places, edit rough)
  }

  if chosen.size + found.example.size < best.size { best = chosen + found.example }
  if chosen.size + found.floor >= best.size { return }

  member = busiest.key

  // allow(deep-input): Each level has fewer members, so n levels cost over n * n / 2 steps.
  search(rest.given(member, true), chosen + [member], whole, edit best, edit budget)
  search(rest.given(member, false), chosen, whole, edit best, edit budget)
  proof floor_of_both_votes(best.size - chosen.size, rest, member)
}

// Whether the whole formula holds with the chosen members and any that make the rest hold.
spec fn is_rest_of(rest: Formula, chosen: [Int], whole: Formula) -> Bool {
  (every member: Int {
    if chosen.has(member) or mentions(rest, member) { mentions(whole, member) }
  })
    and every votes: [Bool] {
      if have_voted(chosen, votes) and holds(rest, votes) { holds(whole, votes) }
    }
}

// How many places each member has.
type PlaceCounts = Map<Int, Size>

spec fn places_of_voters(places: PlaceCounts, votes: [Bool]) -> Int {
  places.entry_list().sum(entry => if has_vote(votes, entry.key) { entry.value } else { 0 })
}

spec fn are_places_of(places: PlaceCounts, formula: Formula) -> Bool {
  every votes: [Bool] {
    places_of_voters(places, votes) == places_won(formula, votes)
  }
}

// Turns an estimate in places into one in members, by supposing that the busiest members fill them.
fn estimate_members(formula: Formula, places: PlaceCounts, edit budget: Budget) -> Fewest {
  proved require formula is not :settled(_) and are_places_of(places, formula)
  claim result.floor >= 0
    and is_floor(result.floor, formula)
    and are_enough(result.example, formula)
  claim budget.left <= (old budget).left

  _ = formula.size()  // This shows that the places can be added up without overflow.
  found = estimate(formula, edit budget)
  members =
    places.entry_list().map(entry => Term { weight: entry.value, formula: :member(entry.key) })
  prove every votes: [Bool] { score(members, votes) == places_of_voters(places, votes) }
  prove every votes: [Bool] { count_holding(members, votes) <= turnout(votes) } by {
    prove count_holding(members, votes) == places.keys().count(member => has_vote(votes, member))
    voters_are_in_turnout(places.keys(), votes)
  }

  proof members_are_enough(found.example, formula)
  Fewest { floor: fewest_terms(found.floor, members), example: found.example.members().keys() }
}

fn count_places(formula: Formula) -> PlaceCounts {
  claim are_places_of(result, formula)

  var places = PlaceCounts()
  add_places(formula, edit places)
  places
}

fn add_places(formula: Formula, edit places: PlaceCounts) {
  claim every member: Int {
    places.has(member) == ((old places).has(member) or mentions(formula, member))
  }

  claim every votes: [Bool] {
    places_of_voters(places, votes)
      == places_of_voters(old places, votes) + places_won(formula, votes)
  }

  match formula {
    :settled(_) => {}
    :member(member) => places.get_or_insert(member, 0) += 1
    :gate(Gate { terms, .. }) => for at, term in terms {
      invariant every votes: [Bool] {
        places_of_voters(places, votes)
          == places_of_voters(old places, votes)
            + terms[..at].sum(done => places_won(done.formula, votes))
      }

      add_places(term.formula, edit places)
    }
  }
}

proof fn voters_are_in_turnout(members: [Int], votes: [Bool]) {
  require members.all_distinct(member => member)
  claim members.count(member => has_vote(votes, member)) <= turnout(votes)

  if members.last() is some(last) {
    rest = members[..members.size - 1]
    others = if has_vote(votes, last) { votes.with_item_at(last, false) } else { votes }
    voters_are_in_turnout(rest, others)
  }
}

proof fn floor_of_both_votes(floor: Int, formula: Formula, member: Int) {
  require Int.min_value() <= member <= Int.max_value()
  require is_floor(floor - 1, formula.given(member, true))
    and is_floor(floor, formula.given(member, false))
  claim is_floor(floor, formula)

  prove every votes: [Bool] {
    if has_vote(votes, member) and holds(formula, votes) { turnout(votes) >= floor }
  } by {
    more_votes_hold(formula.given(member, true), votes, votes.with_item_at(member, false))
  }
}

proof fn one_is_a_floor(formula: Formula) {
  require formula is not :settled(_)
  claim is_floor(1, formula)
}

proof fn lone_is_enough(formula: Formula, member: Int, count: Int) {
  require is_lone(formula, member, count)
  claim are_enough([member], formula)
}

pub proof fn members_are_enough(part: Formula, whole: Formula) {
  require narrows(part, whole)
  claim every votes: [Bool] {
    if every member: Int {
      if mentions(part, member) { has_vote(votes, member) }
    } {
      holds(whole, votes)
    }
  } by {
    if every member: Int {
      if mentions(part, member) { has_vote(votes, member) }
    } {
      all_votes_hold(part, votes)
    }
  }
}
