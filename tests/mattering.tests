import quorum { Tally, all_of, any_of, majority, member, members, weighted }
import ./model
import ./samples { federation, nodes }

test "the rest of a region stops mattering once it has decided" {
  var tally = Tally(federation(2, 3))
  tally.record("node0", each(quorum.Reply.all))
  expect tally.who_matters().members().size == 8
  tally.record("node1", tally.reply_of("node0") else panic("it replied"))
  expect tally.who_matters() == :exactly(all_of(nodes(3, 9)).members())
}

test "nobody matters after a verdict, whatever the budget" {
  reply = each(quorum.Reply.all)
  var tally = Tally(majority(members(["a", "b", "c"])))
  tally.record("a", reply)
  tally.record("b", reply)
  expect tally.who_matters(budget: 0) == :exactly(Set())
}

// The Council of the European Economic Community, in 1958.
test "a weight can be too small ever to tip the balance" {
  seats = [("FR", 4), ("DE", 4), ("IT", 4), ("BE", 2), ("NL", 2), ("LU", 1)]
  tally = Tally(weighted(12, seats.map(((name, weight)) => member(name).weighing(weight))))
  expect tally.who_matters() == :exactly(Set.of(["FR", "DE", "IT", "BE", "NL"]))
  expect tally.who_matters(budget: 0) == :at_most(tally.rule.members())
}

test "a member doesn't matter if another always makes it redundant" {
  tally = Tally(any_of([member("a"), all_of(members(["a", "b"]))]))
  expect tally.who_matters() == :exactly(Set.of(["a"]))
}

test "it agrees with trying every ending" (seed: u64) {
  vote = model.random_vote(seed)
  expect vote.tally.who_matters() == :exactly(model.names_in(vote.model.who_matters(vote.replies)))
}

test "a small budget leaves out nobody who matters, and lists nobody who has replied" (seed: u64) {
  vote = model.random_vote(seed)
  mattering = model.names_in(vote.model.who_matters(vote.replies))
  for budget in 0..600 by 20 {
    match vote.tally.who_matters(budget) {
      :exactly(names) => expect names == mattering
      :at_most(names) => {
        expect names.has_all(mattering) and names.all(name => vote.tally.reply_of(name) is none)
      }
    }
  }
}
