// Two lists of groups are always settled, and so are two rules that require lists which cross. A
// list is any one of several groups, each of which needs all of its members.
import quorum { Order, Rule, RuleError, all_of, any_of, member, weighted }
import random
import ./helpers/both_ways { expect_always, splits }
import ./helpers/samples {
  any_whole, columns, grid_quorum, node, nodes, random_requiring, rows, zigzag,
}

fn names(numbers: [Int]) -> Set<Text> { Set.of(numbers.map(number => "node{number}")) }

test "any row crosses any column" {
  side = each(10, 30)
  var order = Order(u64(each(0..4)))
  expect_always(order.of(any_whole(zigzag(rows(side)))), order.of(any_whole(columns(side))))
}

test "a column that stops short can split from the last row" {
  var order = Order(u64(each(0..4))), short = columns(30)
  _ = short[29].pop()
  for (row, column) in splits(order.of(any_whole(zigzag(rows(30)))), order.of(any_whole(short))) {
    expect row == names(rows(30)[29]) and column == names(short[29])
  }
}

data Lists { first: List<List<Int>>, second: List<List<Int>> }

// Two lists in which each group of one has a member of each group of the other. Each has up to
// `places` places, and a member may have several, even in one group.
fn random_crossing(places: Int, edit rng: random.Rng) -> Lists {
  count = 1 + rng.below([3, 30, places][rng.below(3)])
  other_count = 1 + rng.below(places / count)
  members = [5, places, 1_000_000][rng.below(3)]
  first = List.filled_by(count, _ => List.filled_by(other_count, _ => rng.below(members)))
  Lists { first, second: List.filled_by(other_count, at => first.map(group => group[at])) }
}

// The same as `any_whole`, with uneven weights. A group of one may be just its member.
fn random_list(groups: [List<Int>], edit rng: random.Rng) -> Rule fails RuleError {
  var parts = List<quorum.Part>()
  for group in groups {
    var places = group.map(number => node(number).weighing(10 + rng.below(1_000)))
    rng.shuffle(edit places)
    whole = weighted(places.sum(place => place.weight) - rng.below(10), places)
    part = if places.size == 1 and rng.below(2) == 0 { places[0].rule } else { whole }
    parts.push(part.weighing(10 + rng.below(1_000)))
  }

  rng.shuffle(edit parts)
  weighted(1 + rng.below(10), parts)
}

test "any two lists of groups are settled, and overlap just when each two groups do" (seed: u64) {
  var rng = random.new(seed)
  var lists = random_crossing(999, edit rng)
  for _ in 0..rng.below(3) {
    edit group = lists.second[rng.below(lists.second.size)]
    group[rng.below(group.size)] = -1
  }

  first = random_list(lists.first, edit rng)
  second = random_list(lists.second, edit rng)
  if lists.first.all(one => lists.second.all(other => one.any(number => other.has(number)))) {
    expect_always(first, second)
  } else {
    _ = splits(first, second)
  }
}

test "the longest list is settled against the largest group" {
  anyone = any_of(nodes(0, 1_997) + [all_of([member("last")])])
  expect_always(anyone, any_of([all_of(nodes(0, 1_997) + [member("last")])]))
  for (one, other) in splits(anyone, any_of([all_of(nodes(0, 1_997) + [member("other")])])) {
    expect one == Set.of(["last"]) and other.size == 1_998
  }
}

test "a list may have lists among its groups, and a group may have groups among its members" {
  var order = Order(u64(each(0..4)))
  in_halves =
    columns(28).map(column => all_of([any_whole([column[..14]]), any_whole([column[14..]])]))
  lines = zigzag(rows(28))
  either_half = any_of([any_whole(lines[..14]), any_whole(lines[14..])])
  expect_always(order.of(either_half), order.of(all_of([any_of(in_halves)])))
}

test "a quorum of a row and a column overlaps itself" {
  side = each(7, 10, 30)
  var order = Order(u64(each(0..4)))
  rule = all_of([any_whole(zigzag(rows(side))), any_whole(columns(side))])
  expect_always(order.of(rule), order.of(rule))
  expect_always(grid_quorum(side), grid_quorum(side))
}

// Requires a list, beside lists and majorities of the same members. That adds at most 900 to its
// size.
fn with_required_list(groups: [List<Int>], edit rng: random.Rng) -> Rule fails RuleError {
  list = random_list(groups, edit rng)
  names = list.members().keys()
  random_requiring(list, 5, edit rng, draws => {
    picked = List.filled_by(1 + draws.below(29), _ => member(names[draws.below(names.size)]))
    match draws.below(3) {
      0 => picked[0]
      1 => quorum.majority(picked)
      else => any_of(picked.chunks(3).map(group => all_of(group)))
    }
  })
}

test "any two rules overlap if they require lists whose groups all cross" (seed: u64) {
  var rng = random.new(seed)
  lists = random_crossing(549, edit rng)
  expect_always(
    with_required_list(lists.first, edit rng),
    with_required_list(lists.second, edit rng),
  )
}

test "a list isn't required if the other parts weigh just enough without it" {
  var order = Order(u64(each(0..4)))
  row = any_whole(zigzag(rows(4)))
  parts = [row.weighing(5), member("d").weighing(3), member("e").weighing(4)]
  column = order.of(any_whole(columns(4)))
  expect_always(order.of(weighted(8, parts)), column)
  expect splits(order.of(weighted(7, parts)), column)
    .all(((group, _)) => group == Set.of(["d", "e"]))
}
