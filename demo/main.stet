// Runs a vote among three regions, and then checks a proposed change to its rule.
import quorum { Rule, Tally, majority, member, members }

fn listing(names: Set<Text>) -> Text { names.keys().join(", ") }

fn regions() -> List<Rule> {
  // The auditor sits in two regions, and its one reply counts in both.
  east = quorum.weighted_majority([
    member("boston").weighing(2),
    member("newark").weighing(1),
    member("miami").weighing(1),
    member("auditor").weighing(1),
  ])

  west = majority(members(["seattle", "reno", "auditor"]))
  north = majority(members(["oslo", "turku", "umea"]))
  [east, west, north]
}

fn run_vote(rule: Rule) {
  var tally = Tally(rule)
  replies: List<(Text, quorum.Reply)> = [
    ("oslo", :no),
    ("oslo", :no),
    ("turku", :no),
    ("boston", :yes),
    ("auditor", :yes),
    ("reno", :yes),
  ]

  for (name, reply) in replies {
    tally.record(name, reply)
    Console.print("{name} says {reply.name}: {tally.verdict().name}")
    if tally.verdict() != :open { break }
    Console.print("  waiting for {listing(tally.who_matters().members())}")
  }
}

fn show_blockers(rule: Rule) {
  match rule.blocking_groups() {
    :complete(groups) => {
      Console.print(
        "{groups.size} minimal groups can block it, the smallest being {listing(groups[0])}"
      )
    }
    :unfinished(groups) => Console.print("At least {groups.size} minimal groups can block it")
  }
}

fn show_overlap(title: Str, first: Rule, second: Rule) {
  match quorum.check_overlap(first, second) {
    :always => Console.print("{title}: safe")
    :disjoint(one, other) =>
      Console.print("{title}: {listing(one)} could split from {listing(other)}")
    :unfinished => Console.print("{title}: not known, since the budget ran out")
  }
}

fn main() {
  rule = quorum.at_least(2, regions())
  run_vote(rule)
  show_blockers(rule)
  show_overlap("Two regions against two", rule, rule)
  show_overlap("Two regions against one", rule, quorum.any_of(regions()))
}
