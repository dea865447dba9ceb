import quorum {
  Order, Part, Reply, Rule, RuleError, Tally, all_of, any_of, majority, member, members, weighted,
}
import random
import ./helpers/model
import ./helpers/samples { federation, nodes }

fn groups(lists: [List<Text>]) -> List<Set<Text>> { lists.map(names => Set.of(names)) }

test "any two of three can block a majority" {
  expect majority(members(["a", "b", "c"])).blocking_groups()
    == :complete(groups([["a", "b"], ["a", "c"], ["b", "c"]]))
}

test "the smallest groups come first" {
  rule = all_of([any_of(members(["a", "b"])), member("veto")])
  expect rule.blocking_groups() == :complete(groups([["veto"], ["a", "b"]]))
}

test "a group isn't listed if part of it would do" {
  rule = all_of([any_of(members(["a", "b"])), member("b")])
  expect rule.blocking_groups() == :complete(groups([["b"]]))
}

test "replies shrink the groups, down to none after a pass and an empty one after a failure" {
  var tally = Tally(majority(members(["a", "b", "c"])))
  tally.record("a", :no)
  expect tally.blocking_groups() == :complete(groups([["b"], ["c"]]))
  tally.record("b", :yes)
  expect tally.blocking_groups() == :complete(groups([["c"]]))
  reply = each(quorum.Reply.all)
  tally.record("c", reply)
  expect tally.blocking_groups() == :complete(if reply == :yes { [] } else { [Set()] })
}

test "five of seven organizations are blocked by two nodes in each of three" {
  :complete(found) =
    federation(5, 7).blocking_groups(budget: 1_000_000) else panic("the wrong case")
  expect found.size == 35 * 27 and found.all(group => group.size == 6)
}

test "a list that's too long for the budget says so" {
  :unfinished(found) =
    majority(nodes(0, 41)).blocking_groups(budget: 100_000) else panic("the wrong case")
  expect found.size > 50 and found.all(group => group.size == 21)
  expect member("a").blocking_groups(budget: 0) == :unfinished([])
}

test "an unfinished list can lack the smallest group, which a complete one has first" {
  auditors = any_of(members(["auditor", "deputy"]))
  rule = all_of([majority(nodes(0, 9)), auditors])
  :unfinished(some_groups) = rule.blocking_groups(budget: 10_000) else panic("the wrong case")
  expect some_groups.size > 0 and some_groups.all(group => group.size == 5)
  :complete(found) = rule.blocking_groups() else panic("the wrong case")
  expect found.size == 127 and found[0] == auditors.members()

  // README.md offers this way to ask about one group.
  expect not rule.is_satisfied_by(rule.members().difference(auditors.members()))
}

// Reaching the one group takes about 20,000 steps, and trying it without each member 10,000 more.
test "showing that a group needs all its members counts against the budget" {
  rule = any_of(nodes(0, 100))
  expect rule.blocking_groups(budget: 25_000) == :unfinished([])
  expect rule.blocking_groups(budget: 35_000) == :complete([rule.members()])
}

test "it agrees with trying every group, and lists each once" (seed: u64) {
  vote = model.random_vote(seed)
  expected = vote.model.blocking_groups(vote.replies)
  :complete(found) = vote.tally.blocking_groups() else panic("the wrong case")
  expect Set.of(found.map(model.group_of)) == expected and found.size == expected.size
  expect found.map(group => group.size).is_sorted()
}

test "a small budget lists only minimal groups, and admits that some may be missing" (seed: u64) {
  vote = model.random_vote(seed)
  expected = vote.model.blocking_groups(vote.replies)
  for budget in 0..1_000 by 50 {
    match vote.tally.blocking_groups(budget) {
      :complete(found) => expect Set.of(found.map(model.group_of)) == expected
      :unfinished(found) => expect found.all(group => expected.has(model.group_of(group)))
    }
  }
}

test "a group's members are listed in the order that they first appear" (seed: u64) {
  vote = model.random_vote(seed)
  :complete(found) = vote.tally.blocking_groups() else panic("the wrong case")
  expect found.all(group => vote.model.is_in_order(group))
}

test "a large vote that's nearly over gets a complete list" {
  var order = Order(u64(each(0, 1)))
  var tally = Tally(order.of(majority(nodes(0, 100_000))))
  for at in 0..99_990 {
    tally.record("node{at}", if at < 49_995 { :yes } else { :no })
  }

  :complete(of_ten) = tally.blocking_groups() else panic("the list is unfinished")
  last_ten = all_of(nodes(99_990, 100_000)).members()
  expect of_ten.size == 252 and of_ten.all(group => group.size == 5 and last_ten.has_all(group))

  tally.take_back("node99989")
  :complete(of_eleven) = tally.blocking_groups() else panic("the list is unfinished")
  last_eleven = all_of(nodes(99_989, 100_000)).members()
  expect of_eleven.size == 462
    and of_eleven.all(group => group.size == 6 and last_eleven.has_all(group))
}

// The model's rule, with others who reply so that they change nothing. They stand beside its parts,
// or in thresholds around them. Some have a colleague, whose reply then makes no difference.
fn padded(plain: model.Model, edit replies: List<(Text, Reply)>, edit rng: random.Rng) -> Rule
    fails RuleError {
  var rule = match plain {
    :one(_) => plain.rule()
    :some_of(need, parts) => {
      var wider = List<Part>(), won = 0
      for (weight, inner) in parts {
        wider.push(padded(inner, edit replies, edit rng).weighing(weight))
        for _ in 0..rng.below(4) {
          reply = Reply.all[rng.below(2)]
          wider.push(one_who_says(reply, edit replies).weighing(3))
          if reply == :yes { won += 3 }
        }
      }

      weighted(need + won, wider)
    }
  }

  for _ in 0..rng.below(3) {
    rule = match rng.below(3) {
      0 => all_of([one_who_says(:yes, edit replies), rule])
      1 => any_of([rule, one_who_says(:no, edit replies)])
      else => {
        colleague = member("colleague{replies.size}")
        all_of([any_of([colleague, one_who_says(:yes, edit replies)]), rule])
      }
    }
  }

  rule
}

fn one_who_says(reply: Reply, edit replies: List<(Text, Reply)>) -> Rule {
  name = "other{replies.size}"
  replies.push((name, reply))
  member(name)
}

test "at any budget, members who have replied make no difference to the list" (seed: u64) {
  var rng = random.new(seed), replies = List<(Text, Reply)>()
  plain = model.random_model(edit rng)
  var tally = Tally(padded(plain, edit replies, edit rng))
  for (name, reply) in replies { tally.record(name, reply) }
  for budget in 0..2_000 by 25 {
    expect tally.blocking_groups(budget) == plain.rule().blocking_groups(budget)
  }
}
