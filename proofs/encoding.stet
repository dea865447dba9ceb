// What the formula of a vote says about that vote.

part of quorum

// Whether the formula holds just for those who can win the vote for one side, among the numbered
// members who have yet to reply.
spec fn says_who_wins(formula: Formula, side: Reply, tally: Tally, numbered: Set<Text>) -> Bool {
  tally.members.has_all(numbered)
    and (every number: Int {
      if mentions(formula, number) { tally.is_waiting_for(number, numbered) }
    })
    and every group: Group {
      if tally.could_end_with(group) {
        holds(formula, votes_for(side, group, numbered))
          == (satisfies(group, tally.rule) == (side == :yes))
      }
    }
}

// A formula is settled just when the vote is decided, and then says whether its side has won.
proof fn settled_by_verdict(tally: Tally, side: Reply, formula: Formula) {
  require says_who_wins(formula, side, tally, tally.members)
  claim (formula is :settled(_)) == (tally.verdict() != :open)
  claim if formula is :settled(has_won) {
    (tally.verdict() == :passed) == (has_won == (side == :yes))
  }

  spec worst = as_group(tally.in_favor)
  spec best = as_group(tally.not_against)
  prove tally.could_end_with(worst) and tally.could_end_with(best)
  if formula is not :settled(_) {
    needs_a_vote(formula, votes_for(side, if side == :yes { worst } else { best }, tally.members))
    all_votes_hold(formula, votes_for(side, if side == :yes { best } else { worst }, tally.members))
  }
}
