// Tests the calls that build a rule, along with `is_satisfied_by` and `members`.
import quorum { Rule, all_of, any_of, at_least, majority, member, members, weighted }
import random
import ./helpers/model
import ./helpers/samples { wrapped }

fn accepts(rule: Rule, names: [Text]) -> Bool { rule.is_satisfied_by(Set.of(names)) }

test "a tie isn't a majority" {
  four = majority(members(["a", "b", "c", "d"]))
  expect accepts(four, ["a", "b", "d"]) and not accepts(four, ["a", "b"])

  uneven = quorum.weighted_majority([
    member("a").weighing(3),
    member("b").weighing(2),
    member("c").weighing(1),
  ])

  expect accepts(uneven, ["a", "c"])
  expect not accepts(uneven, ["a"]) and not accepts(uneven, ["b", "c"])
}

test "a member counts in every place where it appears" {
  joint = all_of([majority(members(["a", "b", "c"])), majority(members(["b", "c", "d"]))])
  expect accepts(joint, ["b", "c"]) and not accepts(joint, ["a", "b"])
  expect joint.members().keys() == ["a", "b", "c", "d"]
  expect accepts(majority(members(["a", "a", "b"])), ["a"])
}

test "names are compared exactly, and strangers add nothing" {
  rule = any_of(members(["a", "b"]))
  expect accepts(rule, ["b", "z"]) and not accepts(rule, ["A", "a ", ""])
}

test "a rule that would always pass, or never could, is refused" {
  expect all_of([]) fails :needs_nobody(0)
  expect at_least(-1, members(["a"])) fails :needs_nobody(-1)
  expect any_of([]) fails :out_of_reach(quorum.Shortfall { need: 1, total: 0 })
  expect majority([]) fails :out_of_reach(_)
  expect at_least(3, members(["a", "b"])) fails :out_of_reach(quorum.Shortfall {
    need: 3,
    total: 2,
  })

  expect quorum.weighted_majority([member("a").weighing(0)]) fails :out_of_reach(_)
}

test "weights run from 0 to a total of the largest Int" {
  most = Int.max_value()
  rule = weighted(most, [
    member("a").weighing(most - 1),
    member("b").weighing(1),
    member("c").weighing(0),
  ])
  expect accepts(rule, ["a", "b"]) and not accepts(rule, ["a", "c"])
  expect weighted(1, [
    member("a").weighing(most),
    member("b").weighing(1),
  ]) fails :total_weight_overflows
  expect weighted(1, [member("a").weighing(2), member("b").weighing(-1)]) fails :negative_weight(-1)
}

test "thresholds nest up to the limit, and no further" {
  rule = wrapped(member("a"), quorum.max_nesting)
  expect accepts(rule, ["a"])
  expect any_of([member("b"), rule]) fails :too_deep
}

test "a rule accepts the same groups as the model" (seed: u64) {
  var rng = random.new(seed)
  plain = model.random_model(edit rng)
  rule = plain.rule()
  for group in 0..=model.everyone {
    expect rule.is_satisfied_by(model.names_in(group)) == plain.accepts(group)
  }
}

test "members are listed in the order that they first appear" (seed: u64) {
  var rng = random.new(seed)
  plain = model.random_model(edit rng)
  expect plain.is_in_order(plain.rule().members())
}

test "a refusal says what's wrong with the rule" {
  cases: List<(quorum.RuleError, Text)> = [
    (:negative_weight(-2), "a weight can't be negative, but one is -2"),
    (:total_weight_overflows, "a threshold's weights add up to more than an Int holds"),
    (:needs_nobody(0), "a threshold of 0 would pass with nobody's agreement"),
    (
      :out_of_reach(quorum.Shortfall { need: 3, total: 2 }),
      "a threshold of 3 can't be reached with a total of 2",
    ),
    (:too_deep, "thresholds are nested more than 1000 deep"),
  ]

  for (error, message) in cases { expect "{error}" == message }
}
