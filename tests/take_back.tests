import quorum {
  Blockers, Reply, Sites, Steps, TakeBackError, Tally, all_of, any_of, majority, member, members,
  weighted,
}
import random
import ./helpers/model
import ./helpers/samples { majority_of, sites_of_letters }

// Exactly who matters, in order.
fn mattering(tally: Tally) -> Text {
  :exactly(names) = tally.who_matters() else panic("the budget ran out")
  names.keys().join(" ")
}

fn blocking(tally: Tally) -> List<Text> {
  :complete(groups) = tally.blocking_groups() else panic("the budget ran out")
  groups.map(group => group.keys().join(" ")).sorted()
}

test "a slow member's no is taken back, and its yes then counts" {
  var tally = Tally(majority_of("abc"))
  tally.record("a", :no)
  expect blocking(tally) == ["b", "c"]
  tally.take_back("a")
  expect tally.reply_of("a") is none and tally.verdict() == :open
  expect mattering(tally) == "a b c"
  expect blocking(tally) == ["a b", "a c", "b c"]
  tally.record("a", :yes)
  expect tally.verdict() == :open
  tally.record("b", :yes)
  expect tally.verdict() == :passed
}

test "taking a reply back makes others matter again, in the rule's order" {
  parts = [("a", 2), ("b", 2), ("c", 1), ("d", 1)].map(((name, weight)) => {
    member(name).weighing(weight)
  })

  var tally = Tally(weighted(4, parts))
  tally.record("c", :no)
  expect mattering(tally) == "a b" and tally.fewest_to_block() is :exactly(1, _)
  tally.take_back("c")
  expect mattering(tally) == "a b c d" and tally.fewest_to_block() is :exactly(2, _)
}

test "a reply is taken back from each of its member's places" {
  joint = all_of([majority(members(["a", "b", "x"])), majority(members(["c", "d", "x"]))])
  var tally = Tally(joint)
  tally.record("x", :yes)
  tally.record("a", :yes)
  expect tally.verdict() == :open and mattering(tally) == "c d"
  tally.take_back("x")
  expect mattering(tally) == "b x c d"
  tally.record("c", :yes)
  tally.record("d", :yes)
  expect tally.verdict() == :open
  tally.record("x", :no)
  expect mattering(tally) == "b"
  tally.record("b", :no)
  expect tally.verdict() == :failed
}

test "a repeated reply is taken back once, a retry does nothing, and a stranger is refused" {
  var tally = Tally(majority_of("abcde"))
  for name in ["a", "a", "b"] { tally.record(name, :yes) }
  tally.take_back("a")
  tally.record("c", :yes)
  expect tally.verdict() == :open and mattering(tally) == "a d e"
  tally.take_back("a")
  tally.take_back("d")
  expect tally.take_back("z") fails :unknown_member("z")
  expect tally.record("b", :no) fails :changed_reply("b")
  expect tally.reply_of("b") == :yes
  expect tally.verdict() == :open and mattering(tally) == "a d e"
}

test "a member whose reply is taken back can help its site to block" {
  sites = sites_of_letters([("north", "abc"), ("south", "de")])
  var tally = Tally(majority_of("abcde"))
  tally.record("a", :yes)
  expect tally.fewest_to_block(sites: sites) is :exactly(2, _)
  tally.take_back("a")
  expect tally.fewest_to_block(sites: sites)
    == :exactly(1, Blockers { members: Set.of(["a", "b", "c"]), sites: Set.of(["north"]) })
}

test "a reply that the verdict needs stands" {
  reply = each(Reply.all)
  var tally = Tally(majority_of("abc"))
  tally.record("a", reply)
  tally.record("b", reply)
  expect tally.take_back("a") fails :verdict_needs_reply("a")
  expect tally.take_back("b") fails :verdict_needs_reply("b")
  tally.take_back("c")
  expect tally.reply_of("a") == reply and tally.reply_of("b") == reply
  expect tally.verdict() == if reply == :yes { :passed } else { :failed }
}

test "a reply that the verdict doesn't need is taken back, even if it came first" {
  reply = each(Reply.all)
  var tally = Tally(majority_of("abc"))
  tally.record("a", each(Reply.all))
  tally.record("b", reply)
  tally.record("c", reply)
  tally.take_back("a")
  expect tally.reply_of("a") is none
  expect tally.take_back("b") fails :verdict_needs_reply("b")
  expect tally.verdict() == if reply == :yes { :passed } else { :failed }
}

test "a verdict can need a reply without needing any one of its places" {
  var tally = Tally(any_of([member("x"), member("a"), member("x")]))
  tally.record("x", :yes)
  expect tally.take_back("x") fails :verdict_needs_reply("x")
  tally.record("a", :yes)
  tally.take_back("x")
  expect tally.verdict() == :passed
}

test "a refusal's message names the member and says why" {
  expect "{TakeBackError.unknown_member("z")}" == "z isn't a member of the rule"
  expect "{TakeBackError.verdict_needs_reply("a")}"
    == "a's reply stands, since the verdict needs it and is final"
}

// Every question's answer, as text, since Sets are equal in any order.
fn answers(tally: Tally, budget: Steps, sites: Sites?) -> List<Text> {
  model.names.map(name => "{name}: {tally.reply_of(name)?.name else "none"}") + [
    "{tally.verdict()}",
    "{tally.who_matters(budget)}",
    "{tally.blocking_groups(budget)}",
    "{tally.fewest_to_block(budget, sites)}",
  ]
}

test "each answer is that of a tally that never had the replies which were taken back" (seed: u64) {
  var rng = random.new(seed), replies = model.Replies {}, standing = List<(Text, Reply)>()
  plain = model.random_model(edit rng)
  sites = model.random_sites(edit rng)
  var tally = Tally(plain.rule())
  for _ in 0..30 {
    at = rng.below(model.names.size)
    name = model.names[at]
    before = tally.verdict()
    if not plain.has_member(at) {
      expect tally.take_back(name) fails :unknown_member(named) and named == name
    } else if replies.without(at) == replies and rng.below(4) > 0 {
      reply = Reply.all[rng.below(2)]
      for _ in 0..=rng.below(2) { tally.record(name, reply) }
      standing.push((name, reply))
      if reply == :yes { replies.yes |= 1 << at } else { replies.no |= 1 << at }
    } else if before != :open and plain.verdict(replies.without(at)) == :open {
      expect tally.take_back(name) fails :verdict_needs_reply(named) and named == name
    } else {
      tally.take_back(name)
      standing.retain(((whose, _)) => whose != name)
      replies = replies.without(at)
    }

    expect tally.verdict() == plain.verdict(replies)
    expect before == :open or tally.verdict() == before

    var fresh = Tally(plain.rule())
    for (whose, reply) in standing { fresh.record(whose, reply) }
    budget = [0, rng.below(100), rng.below(1_000), quorum.default_budget][rng.below(4)]
    expect answers(tally, budget, sites) == answers(fresh, budget, sites)
  }
}
