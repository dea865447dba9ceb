# quorum

A Stet package for nested, weighted quorum rules, such as "two of three regions, each by a weighted
majority". It says whether a vote has passed, has failed or is still open, and whose reply can still
matter. It also lists the groups that can block a rule, and checks whether two separate groups could
each satisfy one, as in a split brain. And it says how many failures a rule survives: how few members
or sites can block it, or split it by voting both ways. It uses no ports.

Add it to your program with `stet add PATH/TO/THIS/FOLDER acme/quorum`, under any scope you like.

```stet
import acme/quorum { Tally, majority, member, members }

fn main() {
  east = quorum.weighted_majority([
    member("ann").weighing(3),
    member("bo").weighing(1),
    member("cy").weighing(2),
  ])

  west = majority(members(["cy", "di", "ed"]))  // cy is in two regions.
  rule = quorum.at_least(2, [east, west, member("flo")])

  var tally = Tally(rule)
  tally.record("ann", :yes)
  tally.record("cy", :yes)
  Console.print(tally.verdict().name)  // open
  Console.print(tally.who_matters().members().keys().join(" "))  // di ed flo

  // di doesn't answer in time, so it's counted as a no.
  tally.record("di", :no)
  Console.print(tally.who_matters().members().keys().join(" "))  // ed flo

  // But it was only slow. Take the no back, and record its yes.
  {
    tally.take_back("di")
    tally.record("di", :yes)
  } catch quorum.TakeBackError.verdict_needs_reply(name) {
    Console.print("{name} is too late: the vote has failed by its no")
  }

  Console.print(tally.verdict().name)  // passed

  match quorum.check_overlap(rule, rule) {
    :always => Console.print("no split is possible")
    :disjoint(one, other) => Console.print("{one.keys()} can split from {other.keys()}")
    :unfinished => Console.print("not known, so try a larger budget")
  }

  // How few data centres can block the rule? Leave out `sites` to count members.
  sites: quorum.Sites = Map.of_pairs([
    ("ann", "oslo"), ("bo", "oslo"), ("ed", "lima"),
    ("cy", "reno"), ("di", "reno"), ("flo", "reno"),
  ])

  match rule.fewest_to_block(sites: sites) {
    :exactly(count, example) => Console.print("{count} to block: {example.sites.keys().join(" ")}")
    :between(floor, count, _) => Console.print("from {floor} to {count} to block")
    :unblockable => Console.print("only a vote that has passed gives this")
  }

  // How few members could cause a split by voting both ways?
  match quorum.fewest_to_split(rule, rule) {
    :exactly(count, example) => Console.print("{count} to split: {example.shared.keys().join(" ")}")
    :between(floor, count, _) => Console.print("from {floor} to {count} to split")
  }
}
```

demo/main.stet is a longer example.

## Calls
| Call | What it gives |
|-|-|
| `member(name)`, `members(names)` | The rule for one member, or a list of those. A name may appear in several places. |
| `majority(rules)`, `at_least(count, rules)`, `all_of(rules)`, `any_of(rules)` | A rule over other rules. A tie isn't a majority. |
| `weighted(need, parts)`, `weighted_majority(parts)` | The same with weights. A part is `rule.weighing(weight)`. |
| `rule.is_satisfied_by(group)`, `rule.members()` | Whether a Set of names is enough, and everyone in the rule. |
| `Tally(rule)`, `tally.record(name, reply)`, `tally.reply_of(name)` | A vote, whose replies are `:yes` or `:no`. |
| `tally.take_back(name)` | Takes a member's reply back, as if it had never been recorded, so the member may reply again either way. It does nothing if there's no reply, and takes about as long as `record`. |
| `tally.verdict()` | `:passed`, `:failed` or `:open`. It's kept up to date by `record` and `take_back`, so ask as often as you like. |
| `tally.who_matters(budget)` | The members whose reply could still decide the vote: `:exactly(names)`, or `:at_most(names)` if the budget ran out. `.members()` gives the names of either. |
| `rule.blocking_groups(budget)`, `tally.blocking_groups(budget)` | The minimal groups that can make the vote fail. `:complete(groups)` has them all, smallest first. `:unfinished(groups)` has those that were found, and may lack the smallest of two or more (see Budgets). Members who can block alone come first, in the order that they first appear in the rule. |
| `check_overlap(first, second, budget)` | `:always` if groups that satisfy the two rules must share a member, `:disjoint(one, other)` with two that don't, or `:unfinished`. |
| `rule.fewest_to_block(budget, sites)`, `tally.fewest_to_block(budget, sites)` | How few members can make the vote fail: `:exactly(number, example)`, or `:between(floor, number, example)` if the budget ran out. The example has `members` and `sites`. A tally counts only those who haven't replied, so at any budget a failed vote gives exactly 0, and a passed one `:unblockable`. |
| `fewest_to_split(first, second, budget, sites)` | How few members two groups can share, if each satisfies its rule: `:exactly` or `:between`, as above. It's 0 if they can be disjoint. The example has the groups `first` and `second`, their `shared` members, and `sites`. |

Building a rule fails with a `RuleError` if a threshold is below 1 or above its total weight, if a
weight is negative or the total overflows an Int, or if thresholds nest more than 1,000 deep.
`record` fails with a `ReplyError` for a stranger or a changed reply, and then changes nothing.

`take_back` fails with a `TakeBackError`, and then changes nothing too. That's `:unknown_member(name)`
for a stranger, and `:verdict_needs_reply(name)` if a vote that has passed or failed would be open
again, since **a verdict is final**. So if the no that you record for a slow member fails the vote, its
late yes needs a new tally. Any other reply can be taken back, even after a verdict.

In a `:between`, **rely on the floor**: nothing smaller can block or split. The larger number is only
the best example that was found.

`sites` is optional, and maps each member's name to its site, such as a rack, a region or an operator.
The numbers then count sites, which the example also names. To block, everyone at those sites says no,
but replies that are already recorded stand. To split, the sites are those of the shared members. If a
member has no site, the call fails with `:no_site(name)` for the first such member, taking the first
rule first. Entries for strangers are ignored.

## Budgets
The last five questions can take exponential time, so each has a budget. It counts visits to a
threshold or a member, so an answer doesn't depend on the machine. Leave it out for the default of
10 million steps. Using all of those took up to half a second and 400 MB in our trials, or a second
and 650 MB with nesting near the limit. Both grow with the budget, and 200 million steps took 5 GB.
The default is enough for each of these, **in whichever order you list the members, the parts or the
two rules**:

- to settle two rules that are each one threshold over up to 10,000 distinct members of equal weight,
  as either `:always` or `:disjoint`
- to settle two lists of groups of size up to 2,000 each, such as any row of a 30 by 30 grid against
  any column
- to show that two rules of size up to 2,000 each overlap, if both have a list of groups as a required
  part, and every group of the one list shares a member with every group of the other. That covers a
  quorum of both a row and a column.
- to show that two rules of up to 10,000 places that nest up to five deep overlap, if some member can
  block each of them alone
- to show that two rules of 10,000 places overlap, if both require the same majority (see below), as
  do a joint rule of two majorities of 100 and one of those
- to show that a majority or two thirds of a stake overlaps with itself, among 100,000 members
- to list everyone who can block alone, in a rule with 100,000 places for members that nests five deep
- to list about 1,800 blocking groups of a majority of 101.

A rule's *size* counts its thresholds and places. A *list of groups* is any one of several groups,
each of which needs all of its members. Trying a list's groups gets the whole budget, and so does the
search that follows if they don't settle it.

A part is *required* if its threshold can't be met without it, and that threshold is the whole rule
or is itself required. A whole rule counts too. If both rules require the same weighted threshold
over members, each listed once, and it needs more than half of its weight, the answer is `:always`,
in either order. That covers a joint rule against one of its halves, and two that share a half. It
takes a budget of one step for each threshold and place in the two rules.

**Other rules may be left unfinished,** and for those the order can make the difference. With large,
uneven weights, that can happen to rules of different shapes from about 25 members. That includes a
joint rule whose halves have thresholds inside them. Check such a half against itself instead: if
that's `:always`, the joint rule overlaps it too.

Members who can block alone come before all other work. A budget of one step for each threshold and
place in the rule lists them all, and a smaller one may list no group at all.

Beyond a few passes over the rule, members who have replied cost the search for blocking groups
nothing, and nor do the others in a threshold that's already decided. So a majority of 100,000 with
ten members left gets the same list as a rule of just those ten.

**An unfinished list of blocking groups may lack the smallest ones of two or more.** It's sorted by
size, but the search doesn't find groups in that order. For a rule that needs both a majority of 21
and then either of two auditors, the default budget lists 25,520 groups of 11, and not the two
auditors, who can block together. It may even be empty. So to learn how few members can block, ask
`fewest_to_block`. To ask whether one group blocks a rule, which needs no budget, use
`not rule.is_satisfied_by(rule.members().difference(group))`.

**The fewest to block or split** is exact with the default budget in these cases, also in any order:

- to block, without sites, at size up to 1,000 and any weights, if at most three members have several
  places, or if the rule is all of several such rules, as a joint rule is
- to block, at size up to 1,000, with up to ten sites
- to block one threshold over 100,000 distinct members, with or without sites
- to split a rule against itself, without sites, at size up to 1,000, if each member has one place and
  each threshold's parts weigh the same.

Elsewhere you may get a range. It can be wide if many members or sites have several places, or if two
rules have different shapes: a joint rule of two stakes of 100 against one of its halves gave 1 to 11.
Even a budget of 0 gives a range or an exact answer, from a few passes over the rules. The first
estimate and the search each get the whole budget, as does the overlap check that `fewest_to_split`
starts with. For a majority of a million, the fewest to block took 1.3 s, and the fewest to split 5 s.

## What's proved
These hold for every rule, set of replies and budget, whenever the call returns.

- Each way of building a rule gives one that means what the table says, has just the members that it
  was given, and fails in just the cases that are listed below the table.
- No vote is decided before anyone has replied.
- The verdict is passed just when the vote passes however the remaining members reply, and failed just
  when it fails however they reply. No later reply changes either.
- A repeated reply changes nothing. A reply is refused just when it's a stranger's or a changed one.
- Taking a reply back leaves that member with none, and never changes the verdict or anyone else's
  reply. It does nothing for a member who has no reply.
- Taking one back is refused just for a stranger, or if the vote is decided and could go the other way
  without that reply. A refusal leaves the rule, the verdict and every reply as they were.
- `who_matters` never leaves out a member whose reply could decide the vote, even if the budget ran
  out. For each member in an `:exactly`, the others can reply so that its reply does decide it.
- `who_matters` never lists a stranger or a member who has replied. It lists someone while the vote
  is open. After a verdict, its answer is exact and empty.
- Every blocking group that's listed, for a rule or a tally, does block, and needs each of its
  members. No group is listed twice, or after a larger one. A `:complete` list has every such group.
- If a blocking group of two or more is listed, so is every member who can block alone.
- If `check_overlap` says `:always`, no two disjoint groups satisfy the rules. The two groups of a
  `:disjoint` share no member and satisfy their rules.
- The fewest to block or split is never overstated: no fewer members or sites than an exact number, or
  a range's floor, can do it. In a range, the floor is below the other number.
- The example of the fewest to block does block, and has only members who haven't replied. The groups
  of the fewest to split satisfy their rules, and `shared` is just what they have in common.
- An example's number, which is the larger one in a range, is the count of its blocking or shared
  members. If sites were given, it's the count of those members' sites, and it names just those.
- The fewest to block is `:unblockable` just when the vote has passed. It's exactly 0 if the vote has
  failed, and exactly 1 if anyone can block alone.
- The fewest to split is exactly 0 if `check_overlap` finds a split with the same budget, and it or
  its floor is at least 1 if that says `:always`.
- `fewest_to_block` and `fewest_to_split` are refused just when sites are given and a member has none.

It's also proved that every search ends, that no sum of weights overflows, and that no index is out
of range. The package never calls `panic`.

**Where the proofs stop.** They say that an answer is right, and not that you'll get one: a search
that always said that its budget had run out, or gave a wide range, would meet them. Nor do they
limit time, memory or the stack, or rule out a panic inside the standard library, such as for a Set
that's full.

**Checked at run time.** `stet add` reports 38 guards that could panic, and proves the others. That
can take a minute, as can your program's first `stet prove`.

- 34 are recursive calls, which panic if the stack runs out. 30 of those follow a rule's nesting,
  which is at most 1,000 deep. The other four are the searches, which go one level deeper for each
  member or site that they decide. That's under 4,500 levels with the default budget, and a native
  program has run 20,000. **A small stack can run out.** With 1 MiB, a search went 2,500 levels deep,
  and panicked at 3,000. A browser's is smaller still, and hasn't been tried. A smaller budget helps,
  since n levels cost at least n * n / 2 steps.
- 4 count the places in a rule, one by one, and would only overflow after 2^63 of them.

**Only tested:**

- that the searches finish on ordinary rules, and stop at their budget on others. That the cases under
  Budgets are settled, and in any order, is tested on samples and on rules that are drawn at random.
- that members who have replied cost the search for blocking groups nothing
- that everyone who can block alone is listed, if the budget has a step for each threshold and place
- that the fewest to block or split is exact in the cases under Budgets, and on small rules
- that an example of the sites that can block has everyone there who hasn't replied
- that two rules which require the same majority get `:always`, and not `:unfinished`
- that a search's work is in proportion to its budget and the size of the rules
- that a large vote stays quick when you ask for the verdict after every reply, or after each one
  that's taken back
- that after a reply is taken back, each answer is the very one that a tally which never had it would
  give at that budget, with the same order and examples
- that the deepest nesting, and a search that's 3,500 levels deep, fit on the stack
- that a counterexample has no spare members, if the budget lasts
- the order in which members and sites are listed, including those who can block alone
- which error a refusal gives, and its message.

The tests also compare each answer with a model that tries every group of seven members, as a check
that the claims say what they should.

After changing a proof, run slow/importer.sh, which proves and runs the example above in a program
that has added the package. The other checks don't cover that.
