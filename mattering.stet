// Says whose reply is still worth waiting for.

part of quorum

pub type Mattering =
  // Just these members can still change the outcome.
  | exactly(Set<Text>)
  // The budget ran out. Nobody else can change the outcome, but some of these may not be able to
  // either.
  | at_most(Set<Text>)

// The members to keep waiting for, which is safe whether or not the answer is exact.
pub fn Mattering.members(self) -> read Set<Text> {
  claim self is :exactly(names) | :at_most(names) and identical(result, names)

  match self {
    :exactly(names) | :at_most(names) => names
  }
}

// Whether the vote could pass, and would have failed if only this member had said no.
pub spec fn Tally.hinges_on(self, name: Str, passing: Group, failing: Group) -> Bool {
  @could_end_with(passing)
    and satisfies(passing, @rule)
    and @could_end_with(failing)
    and not satisfies(failing, @rule)
    and every other: Text { other == name or passing.has(other) == failing.has(other) }
}

pub spec fn Tally.matters(self, name: Str) -> Bool {
  any passing: Group, failing: Group { @hinges_on(name, passing, failing) }
}

// A member matters if it hasn't replied, and the others could reply so that its reply decides the
// vote. Once there's a verdict, nobody does.
pub fn Tally.who_matters(self, budget: Steps = default_budget) -> Mattering {
  claim every name: Text, passing: Group, failing: Group {
    if @hinges_on(name, passing, failing) { result.members().has(name) }
  }

  claim if result is :exactly(names) {
    every name in names { @matters(name) }
  }

  // Whatever the budget, I never wait for a stranger, for a reply that I have, or after a verdict.
  claim every name in result.members() { appears_in(name, @rule) and @reply_of(name) is none }
  claim if @verdict() != :open { result is :exactly(names) and names.is_empty() }

  // Nor am I left with an open vote and nobody to wait for.
  claim if @verdict() == :open { not result.members().is_empty() }
  claim terminates

  passes = @formula_for(:yes, @members)
  var work = Budget(budget)
  influence = find_influence(passes, @members.size, edit work)
  names = names_of(influence.members.keys(), @members)
  proof influence_is_mattering(self, passes, influence, names)
  if influence.is_exact { :exactly(names) } else { :at_most(names) }
}
