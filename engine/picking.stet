// Picks terms from a list by their weights.

import ./formula { Formula, Term, gate, holds, mentions, score, total_weight, weight_of }

pub spec fn count_holding(terms: [Term], votes: [Bool]) -> Int {
  terms.count(term => holds(term.formula, votes))
}

// How few of these terms can weigh `need`.
pub fn fewest_terms(need: Int, terms: [Term]) -> Int {
  claim 0 <= result <= terms.size
  claim every votes: [Bool] {
    if score(terms, votes) >= need { count_holding(terms, votes) >= result }
  }

  sorted = terms.sorted_by(term => -term.weight)
  prove every votes: [Bool] {
    score(terms, votes) <= weight_of(sorted[..count_holding(terms, votes)])
  } by {
    heaviest_score_most(sorted, votes)
  }

  count_to_reach(need, sorted)
}

// The least that `count` of these terms can weigh.
pub fn least_weight(count: Int, terms: [Term]) -> Int {
  proved require 0 <= count <= terms.size and weight_of(terms) <= Int.max_value()
  claim 0 <= result <= weight_of(terms)
  claim every votes: [Bool] {
    if count_holding(terms, votes) >= count { score(terms, votes) >= result }
  }

  sorted = terms.sorted_by(term => term.weight)
  prove every votes: [Bool] {
    if count_holding(terms, votes) >= count { score(terms, votes) >= weight_of(sorted[..count]) }
  } by {
    lightest_score_least(sorted, count, votes)
  }

  total_weight(sorted[..count])
}

// A gate over as many of the first terms as it takes to weigh `need`.
pub fn first_enough(need: Int, take terms: List<Term>) -> Formula {
  proved require 1 <= need <= weight_of(terms) <= Int.max_value()
  proved require every term in terms { term.formula is not :settled(_) }
  claim result is not :settled(_)
  claim every votes: [Bool] {
    if holds(result, votes) { score(old terms, votes) >= need }
  }

  claim every member: Int {
    if mentions(result, member) {
      any term in old terms { mentions(term.formula, member) }
    }
  }

  terms.truncate(count_to_reach(need, terms))
  gate(need, terms)
}

// How many of the first terms it takes to weigh `need`, or all of them if they weigh less.
pub fn count_to_reach(need: Int, terms: [Term]) -> Int {
  claim 0 <= result <= terms.size
  claim result == terms.size or weight_of(terms[..result]) >= need
  claim every fewer in 0..result { weight_of(terms[..fewer]) < need }

  var missing = need
  for at, term in terms {
    if missing <= 0 { return at }
    missing -= term.weight
  }

  terms.size
}

proof fn heaviest_score_most(terms: [Term], votes: [Bool]) {
  require every i in 0..terms.size, j in 0..i { terms[j].weight >= terms[i].weight }
  claim score(terms, votes) <= weight_of(terms[..count_holding(terms, votes)])

  if terms.size > 0 { heaviest_score_most(terms[..terms.size - 1], votes) }
}

proof fn lightest_score_least(terms: [Term], count: Int, votes: [Bool]) {
  require every i in 0..terms.size, j in 0..i { terms[j].weight <= terms[i].weight }
  require 0 <= count <= count_holding(terms, votes)
  claim score(terms, votes) >= weight_of(terms[..count])

  if count > 0 {
    last = terms.size - 1
    lightest_score_least(terms[..last], count - Int(holds(terms[last].formula, votes)), votes)
  }
}
