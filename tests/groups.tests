// A list of groups is any one of several groups, each of which needs all of its members.
import quorum { Rule, RuleError, all_of, any_of, fewest_to_split, member }
import ./any_order { Order, expect_always, splits }

// Every other row lists its members backwards.
fn rows(side: Int) -> List<List<Int>> {
  List.filled_by(side, row => {
    List.filled_by(side, at => side * row + if row % 2 == 0 { at } else { side - 1 - at })
  })
}

fn columns(side: Int) -> List<List<Int>> {
  List.filled_by(side, column => List.filled_by(side, row => side * row + column))
}

fn any_whole(groups: [List<Int>], edit order: Order) -> Rule fails RuleError {
  var parts = List<Rule>()
  for group in groups {
    parts.push(all_of(order.of(group.map(number => member("n{number}")))))
  }

  any_of(order.of(parts))
}

fn names(numbers: [Int]) -> Set<Text> { Set.of(numbers.map(number => "n{number}")) }

test "any row crosses any column" {
  side = each(10, 30)
  var order = Order(u64(each(0..4)))
  expect_always(any_whole(rows(side), edit order), any_whole(columns(side), edit order))
}

test "one member can split a row from a column" {
  var order = Order(u64(each(0..2)))
  row = any_whole(rows(10), edit order)
  column = any_whole(columns(10), edit order)
  for fewest in [fewest_to_split(row, column), fewest_to_split(column, row)] {
    expect fewest is :exactly(1, _) | :between(1, _, _)
  }
}

test "a column that stops short can split from the last row" {
  var order = Order(u64(each(0..4))), short = columns(30)
  _ = short[29].pop()
  for (row, column) in splits(any_whole(rows(30), edit order), any_whole(short, edit order)) {
    expect row == names(rows(30)[29]) and column == names(short[29])
  }
}
