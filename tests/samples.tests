// Rules of the kinds that real systems use.
import quorum { Rule, RuleError, all_of, any_of, at_least, majority, member }

pub fn nodes(from: Int, to: Int) -> List<Rule> {
  List.filled_by(to - from, at => member("node{from + at}"))
}

// Organizations of three nodes, each of which agrees when two of its nodes do.
pub fn federation(need: Int, organizations: Int) -> Rule fails RuleError {
  var rules = List<Rule>()
  for at in 0..organizations { rules.push(majority(nodes(3 * at, 3 * at + 3))) }
  at_least(need, rules)
}

// Any whole row of a square grid, or with the strides swapped, any whole column.
pub fn any_line(side: Int, line_stride: Int, node_stride: Int) -> Rule fails RuleError {
  var lines = List<Rule>()
  for line in 0..side {
    lines.push(
      all_of(List.filled_by(side, at => member("node{line * line_stride + at * node_stride}")))
    )
  }

  any_of(lines)
}
