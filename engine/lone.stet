// Finds the members whose vote alone makes a formula hold, in one pass.

import ./formula {
  Formula, Gate, Term, Weight, has_vote, holds, is_numbered_below, mentions, more_votes_hold,
  needs_a_vote,
}

// The votes of `count` members, when just this one has voted.
pub spec fn only(member: Int, count: Int) -> [Bool] {
  claim result.size == max(count, 0)
  claim every other in 0..count { result[other] == (other == member) }

  range_list(0, count).map(other => other == member)
}

// A settled formula has none, since no vote makes a difference to it.
pub spec fn is_lone(formula: Formula, member: Int, count: Int) -> Bool {
  formula is not :settled(_) and 0 <= member < count and holds(formula, only(member, count))
}

pub fn lone_members(formula: Formula, count: ProofOnly<Size>) -> Set<Int> {
  proved require is_numbered_below(formula, count)
  claim every member: Int { result.has(member) == is_lone(formula, member, count) }

  var found = Set<Int>()
  add_lone_members(formula, count, edit found)
  found
}

// The members without whose vote the formula can't hold.
pub fn vetoes_of(formula: Formula, count: ProofOnly<Size>) -> Set<Int> {
  proved require is_numbered_below(formula, count) and count <= Size.max_items()
  claim every member in result { mentions(formula, member) }
  claim every votes: [Bool], member: Int {
    if result.has(member) and holds(formula, votes) { has_vote(votes, member) }
  }

  blocks = formula.opposite()
  vetoes = lone_members(blocks, count)
  prove every member in vetoes { mentions(blocks, member) } by {
    if not mentions(blocks, member) { needs_a_vote(blocks, only(member, count)) }
  }

  prove every votes: [Bool], member: Int {
    if vetoes.has(member) and holds(formula, votes) { has_vote(votes, member) }
  } by {
    // The member blocks it even if everyone else votes.
    spec others = range_list(0, count).map(other => other != member)
    if not has_vote(votes, member) { more_votes_hold(formula, votes, others) }
  }

  vetoes
}

// A term that's heavy enough by itself adds its members straight to `found`. So a member is only
// handled again where two or more of its places join forces, and the work doesn't grow with depth.
fn add_lone_members(formula: Formula, count: ProofOnly<Size>, edit found: Set<Int>) {
  proved require is_numbered_below(formula, count)
  claim every member: Int {
    found.has(member) == ((old found).has(member) or is_lone(formula, member, count))
  }

  match formula {
    :settled(_) => {}
    :member(member) => found.add(member)
    :gate(Gate { need, terms, .. }) => {
      // What each member wins through the lighter terms.
      var won = Map<Int, Int>()
      for at, term in terms {
        invariant every member: Int {
          found.has(member)
            == ((old found).has(member) or wins_heavy(terms[..at], need, member, count))
        }

        invariant every member: Int {
          (won.get(member) else 0) == light_score(terms[..at], need, member, count)
        }

        if term.weight >= need {
          add_lone_members(term.formula, count, edit found)
        } else {
          credit(lone_members(term.formula, count), term.weight, edit won)
        }
      }

      for member, weight in won {
        if weight >= need { found.add(member) }
      }

      prove every member: Int {
        is_lone(formula, member, count)
          == (wins_heavy(terms, need, member, count)
            or light_score(terms, need, member, count) >= need)
      }
    }
  }
}

fn credit(members: Set<Int>, weight: Weight, edit won: Map<Int, Int>) {
  proved require every member in members { (won.get(member) else 0) + weight <= Int.max_value() }
  claim every member: Int {
    (won.get(member) else 0)
      == ((old won).get(member) else 0) + if members.has(member) { weight } else { 0 }
  }

  for member in members { won.get_or_insert(member, 0) += weight }
}

spec fn wins_heavy(terms: [Term], need: Int, member: Int, count: Int) -> Bool {
  any term in terms { term.weight >= need and is_lone(term.formula, member, count) }
}

spec fn light_score(terms: [Term], need: Int, member: Int, count: Int) -> Int {
  terms.sum(term => if term.weight < need and is_lone(term.formula, member, count) {
    term.weight
  } else {
    0
  })
}
