import quorum {
  Blockers, FewestToBlock, Rule, Sites, Steps, Tally, all_of, any_of, at_least, majority, member,
  members, weighted,
}
import random
import ./helpers/model
import ./helpers/samples {
  falling_stake, federation, nodes, random_rule, sites_by, sites_by_letter, sites_of_letters,
  uneven_regions,
}

// An exact answer is a range of one number.
data Range { floor: Int, number: Int, example: Blockers }

// Asks, and checks that the example blocks with as many as it says, listed in order.
fn ask(tally: Tally, budget: Steps = quorum.default_budget, sites: Sites? = none) -> Range? {
  range = match tally.fewest_to_block(budget, sites) {
    :exactly(number, example) => Range { floor: number, number, example }
    :between(floor, number, example) => {
      expect 0 <= floor < number
      Range { floor, number, example }
    }
    :unblockable => return none
  }

  names = range.example.members
  waiting = tally.rule.members().filter(name => tally.reply_of(name) is none)
  if sites is some(given) {
    lost = range.example.sites
    expect lost.size == range.number and lost == Set.of(names.map(name => given[name]))
    expect names == waiting.filter(name => lost.has(given[name]))
    expect lost.keys()
      == Set.of(tally.rule.members().map(name => given[name])).intersection(lost).keys()
  } else {
    expect names.size == range.number and range.example.sites.is_empty()
  }

  expect names.keys() == waiting.intersection(names).keys()
  var after = copy tally
  for name in names { after.record(name, :no) }
  expect after.verdict() == :failed
  range
}

fn exact_example(rule: Rule, number: Int, sites: Sites? = none) -> Blockers {
  range = ask(Tally(rule), sites: sites) else panic("a rule can always be blocked")
  expect range.floor == number and range.number == number
  range.example
}

fn blockers(names: [Text], sites: [Text]) -> Blockers {
  Blockers { members: Set.of(names), sites: Set.of(sites) }
}

fn count_from(prefix: Str, names: Set<Text>) -> Int {
  names.count(name => name.starts_with(prefix))
}

test "five can block two of three regions, through the two small ones" {
  names = exact_example(uneven_regions(), 5).members
  expect count_from("w", names) == 3 and count_from("n", names) == 2
  expect uneven_regions().fewest_to_block() == Tally(uneven_regions()).fewest_to_block()
}

test "fourteen can block 14 of 20 organizations" {
  _ = exact_example(federation(14, 20), 14)
  expect ask(Tally(federation(14, 20)), each(0, 100, 10_000)) is some(range)
    and range.floor <= 14 <= range.number
}

test "twelve can block two thirds of a stake" { _ = exact_example(falling_stake(), 12) }

test "a member in two regions is counted once" {
  rule = at_least(2, [
    majority(nodes(0, 100, "e") + [member("x")]),
    majority(nodes(0, 100, "w") + [member("x")]),
    majority(nodes(0, 101, "n")),
  ])

  names = exact_example(rule, 101).members
  expect names.has("x") and count_from("e", names) == 50 and count_from("w", names) == 50
}

test "a joint rule is blocked through its weaker half" {
  _ = exact_example(all_of([falling_stake(), falling_stake(offset: 5)]), 9)
}

test "half of 100,000 can block their majority" {
  _ = exact_example(majority(nodes(0, 100_000)), 50_000)
}

test "two auditors are fewer than a majority of 21" {
  rule = all_of([majority(nodes(0, 21)), any_of(members(["auditor", "deputy"]))])
  expect exact_example(rule, 2).members == Set.of(["auditor", "deputy"])
}

test "a tally counts only those who haven't replied" {
  var tally = Tally(majority(members(["a", "b", "c", "d", "e"])))
  expect ask(tally) is some(Range { floor: 3, number: 3, .. })
  tally.record("a", :yes)
  expect ask(tally) is some(Range { floor: 3, number: 3, .. })
  tally.record("d", :no)
  expect ask(tally) is some(Range { floor: 2, number: 2, .. })

  reply = each(quorum.Reply.all)
  tally.record("b", reply)
  tally.record("c", reply)
  expected: FewestToBlock = if reply == :yes {
    :unblockable
  } else {
    :exactly(0, Blockers { members: Set(), sites: Set() })
  }

  expect tally.fewest_to_block(each(0, quorum.default_budget)) == expected
}

test "the model's answer is in any range, and a veto or the default budget makes it exact" (
  seed: u64,
) {
  vote = model.random_vote(seed)
  var rng = random.new(~seed)
  sites = model.random_sites(edit rng)
  fewest = vote.model.fewest_to_block(vote.replies, sites)
  for budget in [0, 10, 100, 300, 1_000, quorum.default_budget] {
    range = ask(vote.tally, budget, sites)
    expect (range is none) == (fewest is none)
    if range is some(Range { floor, number, .. }) and fewest is some(least) {
      expect floor <= least <= number
      if least <= 1 or budget == quorum.default_budget { expect floor == number }
    }
  }
}

test "the default budget is exact at size 1,000, for one or several rules with three repeats" (
  seed: u64,
) {
  var rng = random.new(seed)
  count = [1, 1, 2, 9][rng.below(4)]
  halves = List.filled_by(count, _ => {
    repeated = List.filled_by(3, _ => rng.below(20))
    var next = 20
    random_rule(edit rng, 999 / count, () => {
      next += 1
      if next % 20 == 0 { repeated[next % 3] } else { next }
    })
  })

  expect ask(Tally(all_of(halves))) is some(range) and range.floor == range.number
}

test "with sites, the number counts those" {
  _ = exact_example(uneven_regions(), 2, sites_by_letter(uneven_regions()))
  organizations = federation(14, 20)
  _ = exact_example(organizations, 7, sites_by(organizations, at => at / 3))
  _ = exact_example(organizations, 2, sites_by(organizations, at => at % 3))
  _ = exact_example(falling_stake(), 3, sites_by(falling_stake(), at => (at + 1) % 10))
}

test "half of 1,000 sites can block a majority of 100,000" {
  rule = majority(nodes(0, 100_000))
  _ = exact_example(
    rule,
    500,
    each(sites_by(rule, at => at / 100), sites_by(rule, at => at % 1_000)),
  )
}

test "replies that were recorded at a site stand" {
  sites = sites_of_letters([("north", "abc"), ("south", "de")])
  var tally = Tally(majority(members(["a", "b", "c", "d", "e"])))
  expect tally.fewest_to_block(sites: sites) == :exactly(1, blockers(["a", "b", "c"], ["north"]))
  tally.record("a", :yes)
  expect tally.fewest_to_block(sites: sites)
    == :exactly(2, blockers(["b", "c", "d", "e"], ["north", "south"]))
  tally.record("d", :no)
  expect tally.fewest_to_block(sites: sites) == :exactly(1, blockers(["b", "c"], ["north"]))

  reply = each(quorum.Reply.all)
  tally.record("b", reply)
  tally.record("c", reply)
  expected: FewestToBlock = if reply == :yes { :unblockable } else { :exactly(0, blockers([], [])) }
  expect tally.fewest_to_block(each(0, quorum.default_budget), sites) == expected
}

test "a member without a site is refused, at any budget and even after a verdict" {
  budget = each(0, quorum.default_budget)
  var tally = Tally(majority(members(["a", "b", "c"])))
  sites = sites_of_letters([("north", "a")])
  expect tally.rule.fewest_to_block(budget, sites) fails :no_site("b")
  expect tally.rule.fewest_to_block(budget, Sites()) fails :no_site("a")

  reply = each(quorum.Reply.all)
  tally.record("a", reply)
  tally.record("b", reply)
  expect tally.fewest_to_block(budget, sites) fails :no_site("b")
  expect "{quorum.SiteError.no_site("b")}" == "b is a member, but has no site"
}

test "a member who weighs nothing still needs a site" {
  rule = weighted(1, [member("a").weighing(1), member("b").weighing(0)])
  expect rule.fewest_to_block(sites: sites_of_letters([("north", "a")])) fails :no_site("b")
}

test "a stranger's site is ignored" {
  sites = sites_of_letters([("west", "z"), ("north", "ab"), ("south", "c")])
  expect majority(members(["a", "b", "c"])).fewest_to_block(sites: sites)
    == :exactly(1, blockers(["a", "b"], ["north"]))
}

test "the default budget is exact at size 1,000 with ten sites" (seed: u64) {
  var rng = random.new(seed), draws = random.new(~seed)
  rule = random_rule(edit rng, 1_000, () => draws.below(500))
  sites = sites_by(rule, _ => rng.below(10))
  expect ask(Tally(rule), sites: sites) is some(range) and range.floor == range.number
}
