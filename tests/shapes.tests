// Large rules of very different shapes over the same members, for test/work.sh.
import quorum {
  Rule, RuleError, Sites, Tally, all_of, any_of, check_overlap, fewest_to_split, majority, member,
  overlap_by_search, reaches_search, weighted,
}
import ./helpers/samples { any_whole, columns, federation, node, nodes, sites_by, staked }

pub type Shape = wide | wrapped | chain | ladder | pairs | overruled | stakes | federated | grid

pub fn Shape.rule(self) -> Rule fails RuleError {
  match self {
    :wide => all_of(nodes(0, 2_000))
    :wrapped => all_of([majority(nodes(10_000, 20_000))])
    :chain => nest(_ => [])
    :ladder => nest(level => [member("node{level}")])
    :pairs => {
      everyone = majority(nodes(0, 20_000))
      any_of([everyone] + nodes(0, 10_000).map(lead => all_of([lead, member("auditor")])))
    }
    :overruled => {
      // Only the owner matters. Either reply from one of the board makes the staff irrelevant.
      board = nodes(10_000, 10_500)
      backed = all_of([member("owner"), any_of([majority(nodes(0, 10_000))] + board)] + board)
      any_of([member("owner"), backed])
    }
    :stakes => staked(1, 0, 1_000)
    :federated => federation(500, 1_000)
    :grid => any_whole(columns(50))
  }
}

// The deepest nesting, where the levels take turns to need one of their parts and all of them.
fn nest(others_at: fn(Int) -> List<Rule>) -> Rule fails RuleError {
  var rule = member("last")
  for level in 0..quorum.max_nesting {
    parts = [rule.weighing(1)] + others_at(level).map(other => other.weighing(1))
    rule = weighted(if level % 2 == 0 { 1 } else { parts.size }, parts)
  }

  rule
}

// A shortcut settles about half of the pairs of shapes, so `search` gives each to the search as
// well.
pub type Job = overlap(Shape) | search(Shape) | who_matters | blocking_groups | vote(quorum.Reply)

pub fn jobs() -> List<Job> {
  Shape.all.map(other => Job.overlap(other))
    + Shape.all.map(other => Job.search(other))
    + [:who_matters, :blocking_groups, :vote(:yes), :vote(:no)]
}

pub fn run(job: Job, shape: Shape, budget: quorum.Steps) {
  rule = shape.rule()
  match job {
    :overlap(other) => _ = check_overlap(rule, other.rule(), budget)
    :search(other) => _ = overlap_by_search(rule, other.rule(), budget)
    :who_matters => _ = Tally(rule).who_matters(budget)
    :blocking_groups => _ = rule.blocking_groups(budget)
    :vote(reply) => {
      var tally = Tally(rule), verdicts = List<quorum.Verdict>()
      for name in rule.members() {
        tally.record(name, reply)
        verdicts.push(tally.verdict())
      }

      if verdicts.last() == :open { panic("everyone has replied") }
    }
  }
}

// Everyone replies, and then tries to take that back. Those whom the verdict needs are refused.
pub fn take_all_back(shape: Shape, reply: quorum.Reply) {
  var tally = Tally(shape.rule())
  names = tally.rule.members()
  for name in names { tally.record(name, reply) }
  for name in names {
    tally.take_back(name) catch :verdict_needs_reply(_) {}
    if tally.verdict() == :open { panic("a verdict is final") }
  }
}

// A site for each member of two rules. Neighbors are at different ones, so each has many places.
fn scattered(first: Rule, second: Rule) -> Sites {
  var sites = sites_by(first, at => at % 37)
  for name, site in sites_by(second, at => at % 37) { sites[name] = site }
  sites
}

pub fn ask_fewest_to_block(shape: Shape, has_sites: Bool, budget: quorum.Steps) {
  rule = shape.rule()
  _ = rule.fewest_to_block(budget, if has_sites { scattered(rule, rule) } else { none })
}

pub fn ask_fewest_to_split(shape: Shape, other: Shape, has_sites: Bool, budget: quorum.Steps) {
  first = shape.rule()
  second = other.rule()
  _ = fewest_to_split(
    first,
    second,
    budget,
    if has_sites { scattered(first, second) } else { none },
  )
}

// Nests a rule as deep as it can go, under levels that each need it and a chair.
fn buried(take rule: Rule, chairs: Str = "chair") -> Rule fails RuleError {
  for level in 2..quorum.max_nesting {
    rule = weighted(2, [rule.weighing(1), node(level, chairs).weighing(1)])
  }

  rule
}

// Finding a veto mustn't take work at each level above it, even if it's only one by being repeated.
pub fn list_buried_vetoes(is_repeated: Bool, budget: quorum.Steps) {
  everyone = all_of(nodes(0, 10_000))
  rule = buried(any_of(if is_repeated { [everyone, everyone] } else { [everyone] }))
  :complete(groups) = rule.blocking_groups(budget) else panic("everyone has a veto")
  if groups.size != rule.members().size { panic("everyone has a veto") }
}

// Nor may finding a shared part, which also mustn't try each required part against each other one.
pub fn compare_buried_parts(is_shared: Bool, budget: quorum.Steps) {
  from = if is_shared { 3 * 4_999 } else { 3 * 5_000 }
  others = List.filled_by(5_000, at => majority(nodes(from + 3 * at, from + 3 * at + 3)))

  // If the rules had a chair in common, that would settle it whatever else they shared.
  first = buried(federation(5_000, 5_000))
  second = buried(all_of(others), chairs: "president")
  overlap = check_overlap(first, second, budget)
  if not is_shared and not reaches_search(first, second) { panic("this is meant for the search") }
  if is_shared and overlap is not :always { panic("both require the last organization") }
}

// Nor may an example be copied, or its terms sorted again, at each level above it.
pub fn ask_fewest_when_buried(is_split: Bool, budget: quorum.Steps) {
  var rule = weighted(1, nodes(0, 10_000).map(node => node.weighing(1)))
  for level in 1..quorum.max_nesting {
    rule = weighted(2, [
      rule.weighing(2),
      member("chair{level}").weighing(1),
      member("clerk{level}").weighing(1),
    ])
  }

  if is_split { _ = fewest_to_split(rule, rule, budget) } else { _ = rule.fewest_to_block(budget) }
}

// Each group of the first list has to be tried against all of the second.
pub fn compare_long_lists(budget: quorum.Steps) {
  pairs = any_of(List.filled_by(10_000, at => all_of([member("node{at}"), member("twin{at}")])))
  halves =
    any_of([all_of(nodes(0, 10_000)), all_of(List.filled_by(10_000, at => member("twin{at}")))])
  if check_overlap(pairs, halves, budget) is :disjoint(_, _) {
    panic("each pair is in both halves")
  }
}
