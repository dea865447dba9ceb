// Turns a formula over members into one over the sites that they're at. Here and in the other
// searches, `site_numbers` has the number of each member's site.

import ./formula {
  Formula, Gate, Term, gate, has_vote, holds, is_numbered_below, mentions, score, sole_formula,
  weight_of,
}

// The members' votes, when each votes as its site does.
pub spec fn spread(votes: [Bool], site_numbers: [Int]) -> [Bool] {
  claim result.size == site_numbers.size
  claim every member, site in site_numbers { result[member] == has_vote(votes, site) }

  site_numbers.map(site => has_vote(votes, site))
}

pub spec fn mentions_site(formula: Formula, site: Int, site_numbers: [Int]) -> Bool {
  any member in 0..site_numbers.size { site_numbers[member] == site and mentions(formula, member) }
}

pub spec fn is_by_site(regrouped: Formula, formula: Formula, site_numbers: [Int]) -> Bool {
  (if formula is :settled(_) { regrouped == formula } else { regrouped is not :settled(_) })
    and (every votes: [Bool] {
      holds(regrouped, votes) == holds(formula, spread(votes, site_numbers))
    })
    and every site: Int {
      if mentions(regrouped, site) { mentions_site(formula, site, site_numbers) }
    }
}

// Terms that come out the same are merged, so a threshold over members has one place for each site.
pub fn by_site(formula: Formula, site_numbers: [Int]) -> Formula {
  proved require is_numbered_below(formula, site_numbers.size)
  claim is_by_site(result, formula, site_numbers)

  match formula {
    :settled(_) => formula
    :member(member) => :member(site_numbers[member])
    :gate(Gate { need, terms, .. }) => {
      var moved = List<Term>()
      for at, term in terms {
        invariant weight_of(moved) == weight_of(terms[..at]) and are_open(moved)
        invariant every votes: [Bool] {
          score(moved, votes) == score(terms[..at], spread(votes, site_numbers))
        }

        invariant every site: Int {
          if any done in moved { mentions(done.formula, site) } {
            mentions_site(formula, site, site_numbers)
          }
        }

        moved.push(Term { weight: term.weight, formula: by_site(term.formula, site_numbers) })
      }

      moved.sort_by(term => term.formula.first_member() else -1)
      kept = merged(moved)
      sole_formula(kept) else gate(need, kept)
    }
  }
}

spec fn are_open(terms: [Term]) -> Bool {
  every term in terms { term.weight > 0 and term.formula is not :settled(_) }
}

spec fn is_among(member: Int, terms: [Term]) -> Bool {
  any term in terms { mentions(term.formula, member) }
}

// Adds up the weights of neighbors that have the same formula.
fn merged(terms: [Term]) -> List<Term> {
  proved require weight_of(terms) <= Int.max_value() and are_open(terms)
  claim weight_of(result) == weight_of(terms) and are_open(result)
  claim every votes: [Bool] { score(result, votes) == score(terms, votes) }
  claim every member: Int {
    if is_among(member, result) { is_among(member, terms) }
  }

  var kept = List<Term>()
  for term in terms {
    if not kept.is_empty() and kept[kept.size - 1].formula == term.formula {
      kept[kept.size - 1].weight += term.weight
    } else {
      kept.push(term)
    }
  }

  kept
}
