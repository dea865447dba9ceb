// Limits the work of a search. A step is a visit to one gate or member, so the same question with
// the same budget always gets the same answer, on any machine.

pub type Steps = Int where it >= 0
pub type Budget { pub readonly left: Steps }
pub data OutOfBudget {}

pub fn Budget.new(steps: Steps) -> Budget { Budget { left: steps } }

pub fn Budget.spend(edit self, steps: Steps) fails OutOfBudget {
  claim fails == (steps > old @left)
  claim @left == if succeeds { old @left - steps } else { old @left }

  if steps > @left { fail OutOfBudget {} }
  @left -= steps
}

pub fn Budget.spend_each(edit self, count: Steps, steps: Steps) fails OutOfBudget {
  claim fails == (count * steps > old @left)
  claim @left == if succeeds { old @left - count * steps } else { old @left }

  @spend(count.checked_mul(steps) else fail OutOfBudget {})
}
