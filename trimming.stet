// Leaves the spare members out of the groups that show a split.

part of quorum

// Drops the members that a satisfying group can do without, until the budget runs out.
fn Rule.trimmed(self, group: Set<Text>, edit budget: Budget) -> Set<Text> {
  proved require satisfies(as_group(group), self)
  claim satisfies(as_group(result), self) and group.has_all(result)

  var kept = copy group
  cost = @size()
  for name in reverse group.keys() {
    invariant satisfies(as_group(kept), self) and group.has_all(kept)

    budget.spend(cost) catch _ { break }
    spec before = as_group(kept)
    kept.swap_remove(name)
    if not @is_satisfied_by(kept) {
      kept.add(name)
      proof larger_group_satisfies(self, before, as_group(kept))
    }
  }

  // Removals shuffle a set, so this puts the members back in order.
  ordered = group.intersection(kept)
  proof larger_group_satisfies(self, as_group(kept), as_group(ordered))
  ordered
}

// The number of thresholds and members, which is what one pass over the rule costs.
fn Rule.size(self) -> Steps {
  var count = 1
  @count_parts(edit count)
  count
}

fn Rule.count_parts(self, edit count: Int) {
  claim count >= old count

  :threshold(_, parts) = @shape else return
  for part in parts {
    count += 1
    part.rule.count_parts(edit count)
  }
}
