// Two rules that are each one threshold over members of equal weight are always settled.
import quorum { majority }
import ./any_order { Order, expect_always, splits }
import ./samples { nodes }

test "a majority can split from one with two members replaced, and not from one with just one" {
  count = each(3_000, 10_000)
  var order = Order(each(0, 1))
  before = majority(order.of(nodes(0, count)))
  two_replaced = majority(order.of(nodes(0, count - 2) + nodes(count, count + 2)))
  for (one, other) in splits(before, two_replaced) {
    expect one.size == count / 2 + 1 and other.size == count / 2 + 1
  }

  expect_always(before, majority(order.of(nodes(0, count - 1) + nodes(count, count + 1))))
}

test "a majority can split from one that two members have left, and not from one that one has" {
  var order = Order(each(0, 1))
  before = majority(order.of(nodes(0, 3_001)))
  for (one, other) in splits(before, majority(order.of(nodes(0, 2_999)))) {
    expect one.size == 1_501 and other.size == 1_500
  }

  expect_always(before, majority(order.of(nodes(0, 3_000))))
}
