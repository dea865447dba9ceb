// Two rules always overlap if some member can block each of them alone.
import quorum { Rule, RuleError, all_of, any_of, fewest_to_split, member, weighted_majority }
import ./any_order { Order, expect_always, splits }

// Hardly any two groups weigh the same, so a search can't try them all.
fn stake(edit order: Order) -> Rule fails RuleError {
  weighted_majority(order.of(List.filled_by(24, i => {
    member("n{i}").weighing(1_000_000 + i * i * i * 7_919 % 1_000_003)
  })))
}

test "a rule that needs an auditor overlaps that auditor, who alone can split them" {
  var order = Order(u64(each(0..6)))
  auditor = member("auditor")
  audited = all_of(order.of([stake(edit order), auditor]))
  expect_always(audited, auditor)
  expect fewest_to_split(audited, auditor) is :exactly(1, _)
  expect fewest_to_split(auditor, audited) is :exactly(1, _)
}

test "so does a rule that needs the auditor in each of its alternatives" {
  var order = Order(u64(each(0..6)))
  auditor = member("auditor")
  by_stake = all_of(order.of([stake(edit order), auditor]))
  by_admin = all_of(order.of([member("admin"), auditor]))
  expect_always(any_of(order.of([by_stake, by_admin])), auditor)
}

test "a rule that can do without the auditor can split from it" {
  var order = Order(u64(each(0..6)))
  auditor = member("auditor")
  for (_, other) in splits(any_of(order.of([stake(edit order), auditor])), auditor) {
    expect other == auditor.members()
  }
}
