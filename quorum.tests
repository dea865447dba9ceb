test "what's left of a vote is encoded for each side" {
  var tally = Tally(at_least(3, members(["a", "b", "c", "d", "e"])))
  tally.record("b", :yes)
  waiting = [0, 2, 3, 4].map(number => Term { weight: 1, formula: :member(number) })
  expect tally.formula_for(:yes, tally.members) == gate(2, waiting)
  expect tally.formula_for(:no, tally.members) == gate(3, waiting)
}

test "the order that parts are listed in doesn't change the formula" {
  forward = Tally(majority(members(["a", "b", "c"])))
  backward = Tally(majority(members(["c", "b", "a"])))
  expect forward.formula_for(:yes, forward.members) == backward.formula_for(:yes, forward.members)
}

fn Count.totals(self) -> List<(Int, Int)> {
  var totals: List<(Int, Int)> = [(@won, @possible)]
  for part in @parts { totals.append(part.totals()) }
  totals
}

test "counting no reply in a member's places puts the totals back" {
  tally = Tally(all_of([majority(members(["a", "b", "x"])), member("x")]))
  var count = copy tally.count
  count.record_all(tally.places["x"], "x", each(Reply.all))
  expect count.totals() != tally.count.totals()
  count.record_all(tally.places["x"], "x", none)
  expect count.totals() == tally.count.totals()
}
