// Shows that a member who has influence on the formula matters to the vote.

part of quorum

spec fn says_who_passes(passes: Formula, tally: Tally) -> Bool {
  (every number: Int {
    if mentions(passes, number) { tally.is_waiting_for(number, tally.members) }
  })
    and every group: Group {
      if tally.could_end_with(group) {
        holds(passes, votes_for(:yes, group, tally.members)) == satisfies(group, tally.rule)
      }
    }
}

// Everyone who says yes, if those who have yet to reply vote like this.
spec fn Tally.ending_with(self, votes: [Bool]) -> Group {
  as_group(@not_against).filter(
    name => @in_favor.has(name)
      or (@members.position(name) is some(number) and has_vote(votes, number))
  )
}

proof fn ends_as_voted(tally: Tally, passes: Formula, votes: [Bool]) {
  require says_who_passes(passes, tally) and votes.size <= Size.max_items()

  spec ending = tally.ending_with(votes)
  claim tally.could_end_with(ending) and satisfies(ending, tally.rule) == holds(passes, votes)

  more_votes_hold(passes, votes, votes_for(:yes, ending, tally.members))

  // The two agree on everyone who has yet to reply, so it goes the other way too.
  more_votes_hold(passes, votes_for(:yes, ending, tally.members), votes)
}

proof fn influence_matters(tally: Tally, passes: Formula, number: Int) {
  require says_who_passes(passes, tally) and 0 <= number < tally.members.size
  require has_influence(passes, number, tally.members.size)

  spec name = tally.members.key_at(number)
  claim tally.matters(name)

  prove every votes: [Bool] {
    if tips(passes, number, votes) { tally.matters(name) }
  } by {
    spec with_vote = votes.with_item_at(number, true)
    spec without_vote = votes.with_item_at(number, false)
    ends_as_voted(tally, passes, with_vote)
    ends_as_voted(tally, passes, without_vote)  // This is the ending that fails.
    prove tally.hinges_on(name, tally.ending_with(with_vote), tally.ending_with(without_vote))
  }
}
