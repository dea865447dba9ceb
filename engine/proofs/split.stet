// Lemmas for the search for a split.

part of split

proof fn holds_for_everyone(formula: Formula, everyone: [Bool]) {
  require formula is not :settled(false) and is_numbered_below(formula, everyone.size)
  require every vote in everyone { vote }
  claim holds(formula, everyone)

  if formula is not :settled(_) { all_votes_hold(formula, everyone) }
}

// Giving some members' votes never puts a formula out of reach.
proof fn stays_sited(formula: Formula, rest: Formula, site_of: [Int]) {
  require is_sited(formula, site_of) and site_of.size <= Size.max_items() and implies(formula, rest)
  require every member: Int {
    if mentions(rest, member) { mentions(formula, member) }
  }

  claim is_sited(rest, site_of)

  holds_for_everyone(formula, site_of.map(_ => true))
}
