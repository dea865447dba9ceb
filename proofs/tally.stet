// Why the running totals can tell whether a verdict needs a reply.

part of quorum

// Without one member's reply, an open vote stays open, and a decided one keeps its verdict unless
// the worst ending and the best one differ.
proof fn verdict_without(tally: Tally, name: Str, worst: Group, best: Group) {
  require every other: Text {
    worst.has(other) == (other != name and tally.in_favor.has(other))
  }

  require every other: Text {
    best.has(other) == (other == name or tally.not_against.has(other))
  }

  claim if satisfies(worst, tally.rule) {
    tally.verdict() == :passed and satisfies(best, tally.rule)
  }

  claim if not satisfies(best, tally.rule) { tally.verdict() == :failed }
  claim tally.verdict_needs(name)
    == (tally.verdict() != :open
      and satisfies(best, tally.rule)
      and not satisfies(worst, tally.rule))

  prove tally.could_end_without(name, worst) and tally.could_end_without(name, best)
  prove every group: Group {
    if tally.could_end_without(name, group) {
      (if satisfies(worst, tally.rule) { satisfies(group, tally.rule) })
        and (if satisfies(group, tally.rule) { satisfies(best, tally.rule) })
    }
  } by {
    larger_group_satisfies(tally.rule, worst, group)
    larger_group_satisfies(tally.rule, group, best)
  }
}
