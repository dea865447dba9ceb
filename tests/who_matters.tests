import quorum { Tally, all_of, any_of, majority, member, members, weighted }
import ./helpers/model
import ./helpers/samples { federation, nodes, staked }

test "the rest of a region stops mattering once it has decided" {
  var tally = Tally(federation(2, 3))
  tally.record("node0", each(quorum.Reply.all))
  expect tally.who_matters().members().size == 8
  tally.record("node1", tally.reply_of("node0") else panic("it replied"))
  expect tally.who_matters() == :exactly(all_of(nodes(3, 9)).members())
}

test "nobody matters after a verdict, whatever the budget" {
  reply = each(quorum.Reply.all)
  var tally = Tally(majority(members(["a", "b", "c"])))
  tally.record("a", reply)
  tally.record("b", reply)
  expect tally.who_matters(budget: 0) == :exactly(Set())
}

// The Council of the European Economic Community, in 1958.
test "a weight can be too small ever to tip the balance" {
  seats = [("FR", 4), ("DE", 4), ("IT", 4), ("BE", 2), ("NL", 2), ("LU", 1)]
  tally = Tally(weighted(12, seats.map(((name, weight)) => member(name).weighing(weight))))
  expect tally.who_matters() == :exactly(Set.of(["FR", "DE", "IT", "BE", "NL"]))
  expect tally.who_matters(budget: 0) == :at_most(tally.rule.members())
}

test "a member doesn't matter if another always makes it redundant" {
  tally = Tally(any_of([member("a"), all_of(members(["a", "b"]))]))
  expect tally.who_matters() == :exactly(Set.of(["a"]))
}

test "a large rule with no repeated member needs no search" {
  rule = each(majority(nodes(0, 3_000)), federation(501, 1_000), staked(2, 0, 1_000))
  expect Tally(rule).who_matters(budget: 0) == :exactly(rule.members())
}

// Finding one tie takes about 5,000 steps, and trying the other members on it 10,000 more.
test "one tie confirms a member's peers, and that counts against the budget" {
  rule = all_of(nodes(0, 100) + [member("node0")])
  expect Tally(rule).who_matters(budget: 10_000) == :at_most(rule.members())
  expect Tally(rule).who_matters(budget: 20_000) == :exactly(rule.members())
}

// Random rules tend to repeat a member, which rules that shortcut out.
test "every weighting of four members agrees with the model" {
  for code in 0..5 * 5 * 5 * 5 {
    parts = List.filled_by(4, at => (code / 5.pow(at) % 5, model.Model.one(at)))
    for need in 1..=parts.sum(((weight, _)) => weight) {
      plain = model.Model.some_of(need, parts)
      expected = model.names_in(plain.who_matters(model.Replies { no: 0b111_0000 }))
      expect Tally(plain.rule()).who_matters() == :exactly(expected)
    }
  }
}

test "it agrees with trying every ending" (seed: u64) {
  vote = model.random_vote(seed)
  expect vote.tally.who_matters() == :exactly(model.names_in(vote.model.who_matters(vote.replies)))
}

test "a small budget leaves out nobody who matters, and lists nobody who has replied" (seed: u64) {
  vote = model.random_vote(seed)
  mattering = model.names_in(vote.model.who_matters(vote.replies))
  for budget in 0..600 by 20 {
    match vote.tally.who_matters(budget) {
      :exactly(names) => expect names == mattering
      :at_most(names) => {
        expect names.has_all(mattering) and names.all(name => vote.tally.reply_of(name) is none)
      }
    }
  }
}

test "members are listed in the order that they first appear" (seed: u64) {
  vote = model.random_vote(seed)
  for budget in [100, quorum.default_budget] {
    expect vote.model.is_in_order(vote.tally.who_matters(budget).members())
  }
}
