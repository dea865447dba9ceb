// Helpers that check the overlap of two rules both ways round.
import quorum { Rule, check_overlap }

pub fn expect_always(one: Rule, other: Rule, budget: quorum.Steps = quorum.default_budget) {
  expect check_overlap(one, other, budget) == :always
  expect check_overlap(other, one, budget) == :always
}

// Returns the groups of the first rule and the second, once for each order that the rules can be
// passed in.
pub fn splits(
  first: Rule,
  second: Rule,
  budget: quorum.Steps = quorum.default_budget,
) -> List<(Set<Text>, Set<Text>)> {
  :disjoint(one, other) = check_overlap(first, second, budget) else panic("no split was found")
  :disjoint(swapped_other, swapped_one) =
    check_overlap(second, first, budget) else panic("no split was found with the rules swapped")
  found: List<(Set<Text>, Set<Text>)> = [(one, other), (swapped_one, swapped_other)]
  for (mine, theirs) in found {
    expect first.is_satisfied_by(mine)
      and second.is_satisfied_by(theirs)
      and not mine.has_any(theirs)
  }

  found
}
