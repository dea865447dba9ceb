// Tests `record`, `reply_of` and `verdict`.
import quorum { Reply, Tally, all_of, majority, members }
import random
import ./helpers/model
import ./helpers/samples { majority_of }

test "a vote is decided as soon as the rest can't change it" {
  reply = each(Reply.all)
  var tally = Tally(majority_of("abc"))
  expect tally.verdict() == :open
  tally.record("a", reply)
  expect tally.verdict() == :open
  tally.record("c", reply)
  expect tally.verdict() == if reply == :yes { :passed } else { :failed }
}

test "a tie fails" {
  var tally = Tally(majority(members(["a", "b", "c", "d"])))
  tally.record("a", :no)
  tally.record("b", :no)
  expect tally.verdict() == :failed
}

test "a repeated reply counts once" {
  reply = each(Reply.all)
  var tally = Tally(majority_of("abc"))
  for _ in 0..3 { tally.record("a", reply) }
  expect tally.verdict() == :open and tally.reply_of("a") == reply
}

test "a changed reply is refused, and the verdict stands" {
  var tally = Tally(majority_of("abc"))
  tally.record("a", :yes)
  tally.record("b", :yes)
  expect tally.record("a", :no) fails :changed_reply("a")
  tally.record("c", :no)
  expect tally.record("c", :yes) fails :changed_reply("c")
  expect tally.verdict() == :passed and tally.reply_of("a") == :yes and tally.reply_of("c") == :no
}

test "a stranger's reply is refused" {
  var tally = Tally(majority_of("abc"))
  expect tally.record("z", each(Reply.all)) fails :unknown_member("z")
  expect tally.reply_of("z") is none
}

test "one reply counts in each of its member's places" {
  joint = all_of([majority(members(["a", "b", "c"])), majority(members(["b", "c", "d"]))])
  var tally = Tally(joint)
  tally.record("b", :yes)
  tally.record("c", :yes)
  expect tally.verdict() == :passed
}

test "the verdict follows the model through repeated, changed and stray replies" (seed: u64) {
  var rng = random.new(seed), replies = model.Replies {}
  plain = model.random_model(edit rng)
  var tally = Tally(plain.rule())
  for _ in 0..20 {
    at = rng.below(model.names.size)
    name = model.names[at]
    reply = Reply.all[rng.below(2)]
    opposite = if reply == :yes { replies.no } else { replies.yes }
    before = tally.verdict()
    if not plain.has_member(at) {
      expect tally.record(name, reply) fails :unknown_member(_)
    } else if opposite & (1 << at) != 0 {
      expect tally.record(name, reply) fails :changed_reply(_)
    } else {
      tally.record(name, reply)
      if reply == :yes { replies.yes |= 1 << at } else { replies.no |= 1 << at }
    }

    expect tally.verdict() == plain.verdict(replies)
    expect before == :open or tally.verdict() == before
  }
}

test "a refused reply's message names the member" {
  expect "{quorum.ReplyError.unknown_member("z")}" == "z isn't a member of the rule"
  expect "{quorum.ReplyError.changed_reply("a")}"
    == "a has already given the opposite reply, which stands"
}

test "a member who weighs nothing may reply, and is never waited for" {
  parts = [quorum.member("voter").weighing(1), quorum.member("observer").weighing(0)]
  var tally = Tally(quorum.weighted_majority(parts))
  expect tally.who_matters(budget: 0) == :exactly(Set.of(["voter"]))
  reply = each(Reply.all)
  tally.record("observer", reply)
  expect tally.reply_of("observer") == reply and tally.verdict() == :open
}

test "any text is a name, and names that only look alike are different members" {
  names = ["", " ", "\u{e9}", "e\u{301}", "\u{c9}"]
  var tally = Tally(all_of(names.map(name => quorum.member(name))))
  for name in names {
    expect tally.verdict() == :open
    tally.record(name, :yes)
  }

  expect tally.verdict() == :passed
}
