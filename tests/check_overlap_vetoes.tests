// Two rules always overlap if some member can block each of them alone.
import quorum { Order, Part, Rule, RuleError, all_of, any_of, member, weighted }
import random
import ./helpers/both_ways { expect_always, splits }
import ./helpers/samples { node, uneven_majority }

test "a rule that needs an auditor overlaps that auditor" {
  var order = Order(u64(each(0..6)))
  auditor = member("auditor")
  audited = order.of(all_of([uneven_majority(0, 24), auditor]))
  expect_always(audited, auditor)
}

test "so does a rule that needs the auditor in each of its alternatives" {
  var order = Order(u64(each(0..6)))
  auditor = member("auditor")
  by_stake = all_of([uneven_majority(0, 24), auditor])
  by_admin = all_of([member("admin"), auditor])
  expect_always(order.of(any_of([by_stake, by_admin])), auditor)
}

test "a rule that can do without the auditor can split from it" {
  var order = Order(u64(each(0..6)))
  auditor = member("auditor")
  for (_, other) in splits(order.of(any_of([uneven_majority(0, 24), auditor])), auditor) {
    expect other == auditor.members()
  }
}

// A rule of up to this many places and levels, which the auditor can block alone. It may take
// several of the auditor's places to do so, and none of them need be required.
fn random_audited(places: Int, levels: Int, edit rng: random.Rng) -> Rule fails RuleError {
  if levels == 0 or places < 3 { return member("auditor") }
  audited = 1 + rng.below(3)
  others = [0, 2, places / 2][rng.below(3)].clamp(0, places - audited)
  var parts = List<Part>()
  for _ in 0..others {
    parts.push(node(rng.below(places)).weighing(rng.below(1_000_000_000)))
  }

  without_auditor = parts.sum(part => part.weight)
  for _ in 0..audited {
    inner = random_audited((places - others) / audited, levels - 1, edit rng)
    parts.push(inner.weighing(1 + rng.below(1_000_000_000)))
  }

  rng.shuffle(edit parts)
  total = parts.sum(part => part.weight)
  weighted(without_auditor + 1 + rng.below(total - without_auditor), parts)
}

test "any two rules that one member can block alone overlap" (seed: u64) {
  var rng = random.new(seed)
  places = [10, 100, 10_000][rng.below(3)]
  first = random_audited(places, rng.below(6), edit rng)
  second = random_audited(places, rng.below(6), edit rng)
  for rule in [first, second] {
    expect not rule.is_satisfied_by(rule.members().filter(name => name != "auditor"))
  }

  expect_always(first, second)
}
