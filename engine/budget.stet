// Limits the work of a search. A step is a visit to one gate or member, so the same question with
// the same budget always gets the same answer, on any machine.
//
// A search pays for each step with `spend`, and so does the trimming of its example. Other work
// goes by one of the three functions at the end.

pub type Steps = Int where it >= 0
pub type Budget { pub readonly left: Steps }
pub data OutOfBudget {}

pub fn Budget.new(steps: Steps) -> Budget { Budget { left: steps } }

pub fn Budget.spend(edit self, steps: Steps) fails OutOfBudget {
  claim fails == (steps > old @left)
  claim @left == if succeeds { old @left - steps } else { old @left }

  if steps > @left { fail OutOfBudget {} }
  @left -= steps
}

pub fn Budget.spend_each(edit self, count: Steps, steps: Steps) fails OutOfBudget {
  claim fails == (count * steps > old @left)
  claim @left == if succeeds { old @left - count * steps } else { old @left }

  @spend(count.checked_mul(steps) else fail OutOfBudget {})
}

// Whether to make the few passes that come before a search, over formulas of these sizes. The
// budget has to cover one pass, so that a tiny budget means little work. But nothing is taken from
// it, so the search gets as far as it would have without them.
pub fn Budget.allows_passes(self, sizes: [Steps]) -> Bool { sizes.sum(size => i128(size)) <= @left }

// A budget of the same size, for a stage that comes before a search and may do as much work. The
// stage may settle nothing, so it mustn't leave the search any less.
pub fn Budget.for_own_stage(self) -> Budget { Budget(@left) }

// A budget that pays for nothing, so an estimate makes its passes, but no tables and no search.
// It's for a search that wants a rough estimate at each branch, and has paid for those passes. A
// table can cost as much as many of them.
pub fn Budget.for_passes_only() -> Budget { Budget(0) }
