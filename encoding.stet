// Turns a vote in progress into a formula, for the searches.

part of quorum

// Which of the numbered members are on one side, when just this group says yes.
spec fn votes_for(side: Reply, group: Group, numbered: Set<Text>) -> [Bool] {
  numbered.keys().map(name => group.has(name) == (side == :yes))
}

spec fn Tally.is_waiting_for(self, number: Int, numbered: Set<Text>) -> Bool {
  0 <= number < numbered.size and @reply_of(numbered.key_at(number)) is none
}

// Says which of the members who have yet to reply can win the vote for one side, by passing it or
// by blocking it. A member's number is its position in `numbered`, which has to have them all.
fn Tally.formula_for(self, side: Reply, numbered: Set<Text>) -> Formula {
  proved require numbered.has_all(@members)
  claim every number: Int {
    if mentions(result, number) { @is_waiting_for(number, numbered) }
  }

  claim every group: Group {
    if @could_end_with(group) {
      holds(result, votes_for(side, group, numbered)) == (satisfies(group, @rule) == (side == :yes))
    }
  }

  @encode(@rule, side, numbered)
}

fn Tally.encode(self, rule: Rule, side: Reply, numbered: Set<Text>) -> Formula {
  proved require every name: Text {
    if appears_in(name, rule) { numbered.has(name) }
  }

  claim every number: Int {
    if mentions(result, number) { @is_waiting_for(number, numbered) }
  }

  claim every group: Group {
    if @could_end_with(group) {
      holds(result, votes_for(side, group, numbered)) == (satisfies(group, rule) == (side == :yes))
    }
  }

  match rule.shape {
    :member(name) => {
      if @reply_of(name) is some(reply) { return :settled(reply == side) }
      :member(numbered.position(name) else never)
    }
    :threshold(need, parts) => {
      var terms = List<Term>(), total = 0
      for at, part in parts {
        invariant total == weight_of(terms) and total == parts[..at].sum(done => done.weight)
        invariant every number: Int {
          if any term in terms { mentions(term.formula, number) } {
            @is_waiting_for(number, numbered)
          }
        }

        invariant every group: Group {
          if @could_end_with(group) {
            won = weight_won(group, parts[..at])
            score(terms, votes_for(side, group, numbered))
              == if side == :yes { won } else { total - won }
          }
        }

        terms.push(Term { weight: part.weight, formula: @encode(part.rule, side, numbered) })
        total += part.weight
      }

      terms.sort_by(term => term.formula.first_member() else -1)

      // To block a threshold is to take away more weight than it can spare.
      gate(if side == :yes { need } else { total - need + 1 }, terms)
    }
  }
}

// The same formula, with each member's position in `to` in place of its position in `from`. It
// also drops the gates that have only one term, as replies can leave many of those.
fn renumbered(formula: Formula, from: Set<Text>, to: Set<Text>) -> Formula {
  proved require every number: Int {
    if mentions(formula, number) { 0 <= number < from.size and to.has(from.key_at(number)) }
  }

  claim is_numbered_below(result, to.size)
  claim every group: Group {
    holds(result, votes_for(:no, group, to)) == holds(formula, votes_for(:no, group, from))
  }

  match formula {
    :settled(_) => formula
    :member(number) => :member(to.position(from.key_at(number)) else never)
    :gate(Gate { need, terms, .. }) => {
      if sole_formula(terms) is some(inner) { return renumbered(inner, from, to) }
      var moved = List<Term>()
      for at, term in terms {
        invariant every done in moved { is_numbered_below(done.formula, to.size) }
        invariant every group: Group {
          score(moved, votes_for(:no, group, to)) == score(terms[..at], votes_for(:no, group, from))
        }

        moved.push(Term { weight: term.weight, formula: renumbered(term.formula, from, to) })
      }

      gate(need, moved)
    }
  }
}
