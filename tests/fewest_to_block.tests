import quorum {
  Blockers, FewestToBlock, Rule, Steps, Tally, all_of, any_of, at_least, majority, member, members,
  weighted,
}
import random
import ./model
import ./samples { falling_stakes, federation, named, numbered, stake, random_rule, uneven_regions }

// An exact answer is a range of one number.
data Range { floor: Int, number: Int, example: Blockers }

// Asks, and checks that the example blocks with as many as it says.
fn ask(tally: Tally, budget: Steps = quorum.default_budget) -> Range? {
  range = match tally.fewest_to_block(budget) {
    :exactly(number, example) => Range { floor: number, number, example }
    :between(floor, number, example) => {
      expect 0 <= floor < number
      Range { floor, number, example }
    }
    :unblockable => return none
  }

  names = range.example.members
  expect names.size == range.number and names.all(name => tally.reply_of(name) is none)
  expect names.keys() == tally.rule.members().intersection(names).keys()
  var after = copy tally
  for name in names { after.record(name, :no) }
  expect after.verdict() == :failed
  range
}

fn exact_example(rule: Rule, number: Int) -> Blockers {
  range = ask(Tally(rule)) else panic("a rule can always be blocked")
  expect range.floor == number and range.number == number
  range.example
}

fn count_from(prefix: Str, names: Set<Text>) -> Int {
  names.count(name => name.starts_with(prefix))
}

test "five can block two of three regions, through the two small ones" {
  names = exact_example(uneven_regions(), 5).members
  expect count_from("w", names) == 3 and count_from("n", names) == 2
  expect uneven_regions().fewest_to_block() == Tally(uneven_regions()).fewest_to_block()
}

test "fourteen can block 14 of 20 organizations" {
  _ = exact_example(federation(14, 20), 14)
  expect ask(Tally(federation(14, 20)), each(0, 100, 10_000)) is some(range)
    and range.floor <= 14 <= range.number
}

test "twelve can block two thirds of a stake" { _ = exact_example(stake(), 12) }

test "a member in two regions is counted once" {
  rule = at_least(2, [
    majority(named("e", 100) + [member("x")]),
    majority(named("w", 100) + [member("x")]),
    majority(named("n", 101)),
  ])

  names = exact_example(rule, 101).members
  expect names.has("x") and count_from("e", names) == 50 and count_from("w", names) == 50
}

test "a joint rule is blocked through its weaker half" {
  _ = exact_example(all_of([stake(), falling_stakes(2_095_356, 4)]), 9)
}

test "half of 100,000 can block their majority" {
  _ = exact_example(majority(numbered(100_000)), 50_000)
}

test "two auditors are fewer than a majority of 21" {
  rule = all_of([majority(numbered(21)), any_of(members(["auditor", "deputy"]))])
  expect exact_example(rule, 2).members == Set.of(["auditor", "deputy"])
}

test "a tally counts only those who haven't replied" {
  var tally = Tally(majority(members(["a", "b", "c", "d", "e"])))
  expect ask(tally) is some(Range { floor: 3, number: 3, .. })
  tally.record("a", :yes)
  expect ask(tally) is some(Range { floor: 3, number: 3, .. })
  tally.record("d", :no)
  expect ask(tally) is some(Range { floor: 2, number: 2, .. })

  reply = each(quorum.Reply.all)
  tally.record("b", reply)
  tally.record("c", reply)
  expected: FewestToBlock = if reply == :yes {
    :unblockable
  } else {
    :exactly(0, Blockers { members: Set() })
  }

  expect tally.fewest_to_block(each(0, quorum.default_budget)) == expected
}

test "the model's answer is in any range, and a veto or the default budget makes it exact" (
  seed: u64,
) {
  vote = model.random_vote(seed)
  fewest = vote.model.fewest_to_block(vote.replies)
  for budget in [0, 10, 100, 300, 1_000, quorum.default_budget] {
    range = ask(vote.tally, budget)
    expect (range is none) == (fewest is none)
    if range is some(Range { floor, number, .. }) and fewest is some(least) {
      expect floor <= least <= number
      if least <= 1 or budget == quorum.default_budget { expect floor == number }
    }
  }
}

test "the default budget is exact at size 1,000, for one or several rules with three repeats" (
  seed: u64,
) {
  var rng = random.new(seed)
  count = [1, 1, 2, 9][rng.below(4)]
  halves = List.filled_by(count, _ => {
    repeated = List.filled_by(3, _ => rng.below(20))
    var next = 20
    random_rule(edit rng, 999 / count, () => {
      next += 1
      if next % 20 == 0 { repeated[next % 3] } else { next }
    })
  })

  expect ask(Tally(all_of(halves))) is some(range) and range.floor == range.number
}
