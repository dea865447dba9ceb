// Two rules always overlap if some member can block each of them alone.
import quorum {
  Part, Rule, RuleError, all_of, any_of, fewest_to_split, member, weighted, weighted_majority,
}
import random
import ./any_order { Order, expect_always, splits }

// Hardly any two groups weigh the same, so a search can't try them all.
fn stake(edit order: Order) -> Rule fails RuleError {
  weighted_majority(order.of(List.filled_by(24, i => {
    member("n{i}").weighing(1_000_000 + i * i * i * 7_919 % 1_000_003)
  })))
}

test "a rule that needs an auditor overlaps that auditor, who alone can split them" {
  var order = Order(u64(each(0..6)))
  auditor = member("auditor")
  audited = all_of(order.of([stake(edit order), auditor]))
  expect_always(audited, auditor)
  expect fewest_to_split(audited, auditor) is :exactly(1, _)
  expect fewest_to_split(auditor, audited) is :exactly(1, _)
}

test "so does a rule that needs the auditor in each of its alternatives" {
  var order = Order(u64(each(0..6)))
  auditor = member("auditor")
  by_stake = all_of(order.of([stake(edit order), auditor]))
  by_admin = all_of(order.of([member("admin"), auditor]))
  expect_always(any_of(order.of([by_stake, by_admin])), auditor)
}

test "a rule that can do without the auditor can split from it" {
  var order = Order(u64(each(0..6)))
  auditor = member("auditor")
  for (_, other) in splits(any_of(order.of([stake(edit order), auditor])), auditor) {
    expect other == auditor.members()
  }
}

// A rule of up to this many places and levels, which the auditor can block alone. It may take
// several of the auditor's places to do so, and none of them need be required.
fn random_audited(places: Int, levels: Int, edit rng: random.Rng) -> Rule fails RuleError {
  if levels == 0 or places < 3 { return member("auditor") }
  audited = 1 + rng.below(3)
  others = [0, 2, places / 2][rng.below(3)].clamp(0, places - audited)
  var parts = List<Part>()
  for _ in 0..others {
    parts.push(member("n{rng.below(places)}").weighing(rng.below(1_000_000_000)))
  }

  without_auditor = parts.sum(part => part.weight)
  for _ in 0..audited {
    inner = random_audited((places - others) / audited, levels - 1, edit rng)
    parts.push(inner.weighing(1 + rng.below(1_000_000_000)))
  }

  rng.shuffle(edit parts)
  total = parts.sum(part => part.weight)
  weighted(without_auditor + 1 + rng.below(total - without_auditor), parts)
}

test "any two rules that one member can block alone overlap" (seed: u64) {
  var rng = random.new(seed)
  places = [10, 100, 10_000][rng.below(3)]
  first = random_audited(places, rng.below(6), edit rng)
  second = random_audited(places, rng.below(6), edit rng)
  for rule in [first, second] {
    expect not rule.is_satisfied_by(rule.members().filter(name => name != "auditor"))
  }

  expect_always(first, second)
}
