// Shows that a member who has influence on the formula matters to the vote.

part of quorum

// Everyone who says yes, if those who have yet to reply vote like this.
spec fn Tally.ending_with(self, votes: [Bool]) -> Group {
  as_group(@not_against).filter(
    name => @in_favor.has(name)
      or (@members.position(name) is some(number) and has_vote(votes, number))
  )
}

proof fn ends_as_voted(tally: Tally, passes: Formula, votes: [Bool]) {
  require says_who_wins(passes, :yes, tally, tally.members) and votes.size <= Size.max_items()

  spec ending = tally.ending_with(votes)
  claim tally.could_end_with(ending) and satisfies(ending, tally.rule) == holds(passes, votes)

  more_votes_hold(passes, votes, votes_for(:yes, ending, tally.members))

  // The two agree on everyone who has yet to reply, so it goes the other way too.
  more_votes_hold(passes, votes_for(:yes, ending, tally.members), votes)
}

proof fn influence_matters(tally: Tally, passes: Formula, number: Int) {
  require says_who_wins(passes, :yes, tally, tally.members) and 0 <= number < tally.members.size
  require has_influence(passes, number, tally.members.size)

  spec name = tally.members.key_at(number)
  claim tally.matters(name)

  prove every votes: [Bool] {
    if tips(passes, number, votes) { tally.matters(name) }
  } by {
    spec with_vote = votes.with_item_at(number, true)
    spec without_vote = votes.with_item_at(number, false)
    ends_as_voted(tally, passes, with_vote)
    ends_as_voted(tally, passes, without_vote)  // This is the ending that fails.
    prove tally.hinges_on(name, tally.ending_with(with_vote), tally.ending_with(without_vote))
  }
}

// The members who have influence on the formula are the ones who matter to the vote.
proof fn influence_is_mattering(
  tally: Tally,
  passes: Formula,
  influence: Influence,
  names: Set<Text>,
) {
  require says_who_wins(passes, :yes, tally, tally.members)
  require influence.is_true_of(passes, tally.members.size)
  require are_names_of(names, influence.members.keys(), tally.members)
  claim every name: Text, passing: Group, failing: Group {
    if tally.hinges_on(name, passing, failing) { names.has(name) }
  }

  claim every name in names {
    if influence.is_exact { tally.matters(name) }
  }

  claim if tally.verdict() == :open {
    not names.is_empty()
  } else {
    influence.is_exact and names.is_empty()
  }

  prove every name: Text, passing: Group, failing: Group {
    if tally.hinges_on(name, passing, failing) { names.has(name) }
  } by {
    if not tally.members.has(name) { larger_group_satisfies(tally.rule, passing, failing) }
    if tally.members.position(name) is some(number) {
      prove keeps_others(
        votes_for(:yes, passing, tally.members),
        votes_for(:yes, failing, tally.members),
        number,
      )
      prove not ignores(passes, number)
    }
  }

  prove every name in names {
    if influence.is_exact { tally.matters(name) }
  } by {
    if tally.members.position(name) is some(number) { influence_matters(tally, passes, number) }
  }

  settled_by_verdict(tally, :yes, passes)
  someone_has_a_say(passes, tally.members.size)
  prove every number in influence.members { names.has(tally.members.key_at(number)) }
}
