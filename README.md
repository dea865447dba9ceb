# quorum

This is a Stet package for quorum rules, such as "two of three regions, each by a weighted
majority". You build a rule and record the members' replies, and it tells you whether the vote has
passed, has failed or is still open. It can also check a rule before you rely on it: who could block
it, and whether two separate groups could each satisfy it, which is called a *split*, as in a split
brain.

Add it to your program with `stet add PATH/TO/THIS/FOLDER acme/quorum`, under any scope you like. It
uses no ports. Adding it can take a minute, as can your program's first `stet prove`.

## A first example
This builds a rule, counts a vote, and checks whether growing the cluster could split it.

```stet
import acme/quorum { Tally, check_overlap, majority, members }

fn main() {
  rule = majority(members(["ann", "bo", "cy"]))

  var tally = Tally(rule)
  tally.record("ann", :yes)
  Console.print(tally.verdict().name)
  tally.record("cy", :yes)
  Console.print(tally.verdict().name)

  grown = majority(members(["ann", "bo", "cy", "di", "ed"]))
  match check_overlap(rule, grown) {
    :always => Console.print("no split is possible")
    :disjoint(one, other) =>
      Console.print("{one.keys().join(" ")} can split from {other.keys().join(" ")}")
    :unfinished => Console.print("not known, so try a larger budget")
  }
}
```

It prints:

```text
open
passed
ann bo can split from cy di ed
```

demo/main.stet is a longer example.

## Building a rule
A rule is either one *member*, who is known by name, or a *threshold* over other rules, which are
its *parts*. Each part has a weight, and the threshold is met when the parts that are satisfied
weigh enough. This page uses four more words for rules.

- A *place* is one mention of a member in a rule. A member who sits in two regions has two places,
  and its one reply counts in both.
- A rule's *size* is the number of its thresholds and places, so a majority of three has size 4.
- A *stake* is a set of members with uneven weights, such as their shares in a company.
- A *joint rule* needs both of two rules, which are its *halves*. A cluster uses one while it moves
  from its old members to its new ones.

| Call | What it gives |
|-|-|
| `member(name)`, `members(names)` | The rule for one member, or a list of those. |
| `majority(rules)`, `at_least(count, rules)`, `all_of(rules)`, `any_of(rules)` | A threshold over parts that weigh the same. A tie isn't a majority. |
| `weighted(need, parts)`, `weighted_majority(parts)` | A threshold over parts that you weigh with `rule.weighing(weight)`. |
| `rule.is_satisfied_by(group)` | Whether a Set of names is enough. |
| `rule.members()` | Everyone in the rule. |

Building a rule fails with a `RuleError` if a threshold is below 1 or above its total weight, if a
weight is negative or the total overflows an Int, or if thresholds nest more than 1,000 deep.

## Counting a vote
`Tally(rule)` starts a vote. A reply is `:yes` or `:no`, and there's no abstaining, so if you give
up on a member, record a no. You can take that back if the member was only slow.

```stet
import acme/quorum { Tally, at_least, majority, member, members, weighted_majority }

fn main() {
  east = weighted_majority([
    member("ann").weighing(3),
    member("bo").weighing(1),
    member("cy").weighing(2),
  ])

  west = majority(members(["cy", "di", "ed"]))
  var tally = Tally(at_least(2, [east, west, member("flo")]))
  tally.record("ann", :yes)
  tally.record("cy", :yes)
  Console.print("waiting for {tally.who_matters().members().keys().join(" ")}")

  // di doesn't answer in time.
  tally.record("di", :no)
  Console.print("waiting for {tally.who_matters().members().keys().join(" ")}")

  // Then its yes arrives after all.
  {
    tally.take_back("di")
    tally.record("di", :yes)
  } catch quorum.TakeBackError.verdict_needs_reply(name) {
    Console.print("{name} is too late: the vote has failed by its no")
  }

  Console.print(tally.verdict().name)
}
```

It prints:

```text
waiting for di ed flo
waiting for ed flo
passed
```

| Call | What it does |
|-|-|
| `tally.record(name, reply)` | Records a reply. Repeating one changes nothing. |
| `tally.reply_of(name)` | Gives a member's reply, if there is one. |
| `tally.verdict()` | Gives `:passed`, `:failed` or `:open`. It's kept up to date, so ask as often as you like. |
| `tally.who_matters()` | Gives the members whose reply could still decide the vote, as `:exactly(names)`. If its [budget](#budgets) ran out, it gives `:at_most(names)`. `.members()` gives the names of either. |
| `tally.take_back(name)` | Takes a reply back as if it had never been recorded, so the member may reply again either way. It does nothing if there's no reply, and takes about as long as `record`. |

`record` fails with a `ReplyError` for a stranger or a changed reply, and then changes nothing.

`take_back` fails with a `TakeBackError`, and then changes nothing either. The error is
`:unknown_member(name)` for a stranger. It's `:verdict_needs_reply(name)` if a vote that has passed
or failed would be open again, since **a verdict is final**. So if the no that you record for a slow
member fails the vote, its late yes needs a new tally. Any other reply can be taken back, even after
a verdict.

## Checking a rule
A group *blocks* a vote if the vote fails when they all say no. Members can cause a split by voting
both ways. This asks how few it takes to do each, and then how few data centres could block the
rule.

```stet
import acme/quorum { at_least, fewest_to_split, members }

fn main() {
  rule = at_least(4, members(["ann", "bo", "cy", "di", "ed"]))
  if rule.blocking_groups() is :complete(groups) { Console.print("{groups.size} groups can block") }

  match fewest_to_split(rule, rule) {
    :exactly(count, example) => Console.print("{count} to split: {example.shared.keys().join(" ")}")
    :between(floor, count, _) => Console.print("from {floor} to {count} to split")
  }

  sites: quorum.Sites = Map.of_pairs([
    ("ann", "oslo"), ("bo", "lima"), ("cy", "reno"), ("di", "reno"), ("ed", "kobe"),
  ])

  match rule.fewest_to_block(sites: sites) {
    :exactly(count, example) => Console.print("{count} to block: {example.sites.keys().join(" ")}")
    :between(floor, count, _) => Console.print("from {floor} to {count} to block")
    :unblockable => Console.print("only a vote that has passed gives this")
  }
}
```

It prints:

```text
10 groups can block
3 to split: ann bo cy
1 to block: reno
```

**`check_overlap(first, second)`** looks for a split between two rules. To check one rule, pass it
twice. It gives `:always` if any two groups that satisfy the rules must share a member, and
`:disjoint(one, other)` with two that don't. If its [budget](#budgets) ran out, it gives
`:unfinished`.

**`rule.blocking_groups()`** lists the groups that can block, and need all of their members to do
so. It gives `:complete(groups)` with all of them, smallest first, or `:unfinished(groups)` with
those that it found. Members who can block alone come first, in the order that they first appear in
the rule. A tally has this call too, and its groups have only members who haven't replied.

**`rule.fewest_to_block()`** says how few members can block. It gives `:exactly(number, example)`,
or `:between(floor, number, example)` if the budget ran out. The example has `members` and `sites`.
A tally has this call too, and counts only those who haven't replied. So at any budget, a vote that
has failed gives exactly 0, and one that has passed gives `:unblockable`.

**`fewest_to_split(first, second)`** says how few members two groups can share, if each satisfies
its rule. It gives `:exactly` or `:between` in the same way, and the number is 0 if they needn't
share any. The example has the groups `first` and `second`, their `shared` members, and `sites`.

In a `:between`, **rely on the floor**, since nothing smaller can block or split. The larger number
is only the best example that was found.

To count sites in place of members, give either of the last two calls `sites`, which maps each
member's name to its rack, region or operator. The example then names the sites too. To block,
everyone at those sites says no, whether they're needed or not, but replies that are already
recorded stand. To split, the sites are those of the shared members. If a member has no site, the
call fails with `:no_site(name)` for the first such member, taking the first rule first. Entries for
strangers are ignored.

## Budgets
The five questions below can take exponential time, so each call takes a `budget`, as in
`check_overlap(first, second, budget: 50_000_000)`. It counts *steps*, which are visits to a
threshold or a member, so an answer doesn't depend on the machine. It limits the search, and not the
few passes over the rules that come before and after.

The default is 10 million steps. Using all of those took up to half a second and 400 MB in our
trials, or a second and 650 MB with nesting near the limit. Both grow with the budget, and 200
million steps took 5 GB.

Whatever this section says the default settles, it settles **in whichever order you list the
members, the parts or the two rules**.

### Who still matters?
`who_matters` may be inexact even on a plain rule, such as a majority of 301 members of weight 2
with a tie-breaker of weight 1.

**If you get `:at_most`,** it's still safe to wait for just those members, though some of them may
not matter. A larger budget may rule those out.

### Can two rules split?
A *list of groups* is a rule that needs any one of several groups, each of which needs all of its
members. A part is *required* if its threshold can't be met without it, and that threshold is the
whole rule or is itself required. A whole rule counts as required too.

With the default budget, `check_overlap` settles these as either `:always` or `:disjoint`:

- two rules that are each one threshold over up to 10,000 distinct members of equal weight
- two lists of groups of size up to 2,000 each, such as any row of a 30 by 30 grid against any
  column.

It gives `:always` for these:

- a majority or two thirds of a stake against itself, among 100,000 members
- two rules of up to 10,000 places that nest up to five deep, if some member can block each alone
- two rules of size up to 2,000 each, if both require a list of groups, and every group of the one
  list shares a member with every group of the other. That covers a quorum of both a row and a
  column.
- two rules of 10,000 places, if both require the same majority. That means a threshold over the
  same members and weights, each listed once and in any order, which needs more than half of its
  weight. It covers a joint rule against one of its halves, such as two majorities of 100 against
  one of them, and two joint rules that share a half.

A budget of the two rules' sizes added together is enough to settle equal weights, or to find a
shared majority or a member who can block each rule. If the budget is too small for that one pass,
the answer is `:unfinished`. Trying a list's groups gets the whole budget, and so does the search
that follows if they don't settle it. The groups of a split are trimmed with what the search leaves,
so they may have spare members if that runs out.

**If you get `:unfinished`,** the rules may or may not overlap. Try a larger budget, or another
order, which can make the difference for rules that aren't listed above. With large, uneven weights,
rules of different shapes can be left unfinished from about 25 members. That includes a joint rule
whose halves have thresholds inside them. Check such a half against itself instead: if that's
`:always`, the joint rule overlaps it too.

### Which groups can block?
With the default budget, `blocking_groups` lists:

- everyone who can block alone, in a rule of 100,000 places that nests five deep
- about 1,800 of the groups that can block a majority of 101.

Members who can block alone come before all other work. A budget of the rule's size lists them all,
and a smaller one may list no group at all.

Beyond a few passes over the rule, members who have replied cost the search nothing, and nor do the
others in a threshold that's already decided. So a majority of 100,000 with ten members left gets
the same list as a rule of just those ten.

**If you get `:unfinished`, the list may lack the smallest groups of two or more,** and may even be
empty. It's sorted by size, but the search doesn't find groups in that order. For a rule that needs
both a majority of 21 and then either of two auditors, the default budget lists 25,520 groups of 11,
and not the two auditors, who can block together. So to learn how few members can block, ask
`fewest_to_block`. To ask whether one group blocks a rule, which needs no budget, use
`not rule.is_satisfied_by(rule.members().difference(group))`.

### How few can block?
With the default budget, `fewest_to_block` is exact:

- without sites, at size up to 1,000 and any weights, if at most three members have several places,
  or if the rule is all of several such rules, as a joint rule is
- at size up to 1,000, with up to ten sites
- for one threshold over 100,000 distinct members, with or without sites.

It makes a first estimate and then searches, and each of those gets the whole budget. Even a budget
of 0 gives a range or an exact answer, from a few passes over the rule. A majority of a million took
1.3 s.

**If you get `:between`,** rely on its floor, or try a larger budget. The range can be wide if many
members or sites have several places.

### How few can split?
With the default budget, `fewest_to_split` is exact for a rule against itself, without sites, at
size up to 1,000, if each member has one place and each threshold's parts weigh the same.

It starts with the overlap check, which gets the whole budget, as do its first estimate and its
search. Here too, a budget of 0 gives a range or an exact answer. A majority of a million took 5 s.

**If you get `:between`,** rely on its floor, or try a larger budget. The range can be wide if many
members or sites have several places, or if the two rules have different shapes. A joint rule of two
stakes of 100 against one of its halves gave 1 to 11.

## What's proved
These hold for every rule, set of replies and budget, whenever the call returns.

- Each way of building a rule gives one that means what "Building a rule" says, has just the members
  that it was given, and fails in just the cases that are listed there.
- No vote is decided before anyone has replied.
- The verdict is passed just when the vote passes however the remaining members reply, and failed
  just when it fails however they reply. No later reply changes either.
- A repeated reply changes nothing. A reply is refused just when it's a stranger's or a changed one.
- Taking a reply back leaves that member with none, and never changes the verdict or anyone else's
  reply. It does nothing for a member who has no reply.
- Taking one back is refused just for a stranger, or if the vote is decided and could go the other
  way without that reply. A refusal leaves the rule, the verdict and every reply as they were.
- `who_matters` never leaves out a member whose reply could decide the vote, even if the budget ran
  out. For each member in an `:exactly`, the others can reply so that its reply does decide it.
- `who_matters` never lists a stranger or a member who has replied. It lists someone while the vote
  is open. After a verdict, its answer is exact and empty.
- Every blocking group that's listed, for a rule or a tally, does block, and needs each of its
  members. No group is listed twice, or after a larger one. A `:complete` list has every such group.
- If a blocking group of two or more is listed, so is every member who can block alone.
- If `check_overlap` says `:always`, no two disjoint groups satisfy the rules. The two groups of a
  `:disjoint` share no member and satisfy their rules.
- The fewest to block or split is never overstated: no fewer members or sites than an exact number,
  or a range's floor, can do it. In a range, the floor is below the other number.
- The example of the fewest to block does block, and has only members who haven't replied. The
  groups of the fewest to split satisfy their rules, and `shared` is just what they have in common.
- An example's number, which is the larger one in a range, is the count of its blocking or shared
  members. If sites were given, it's the count of those members' sites, and it names just those.
- The fewest to block is `:unblockable` just when the vote has passed. It's exactly 0 if the vote
  has failed, and exactly 1 if anyone can block alone.
- The fewest to split is exactly 0 if `check_overlap` finds a split with the same budget, and it or
  its floor is at least 1 if that says `:always`.
- `fewest_to_block` and `fewest_to_split` are refused just when sites are given and a member has
  none.

It's also proved that every search ends, that no sum of weights overflows, and that no index is out
of range. The package never calls `panic`.

**Where the proofs stop.** They say that an answer is right, and not that you'll get one: a search
that always said that its budget had run out, or gave a wide range, would meet them. Nor do they
limit time, memory or the stack, or rule out a panic inside the standard library, such as for a Set
that's full.

**Checked at run time.** `stet add` reports 37 guards that could panic, and proves the others.

- 33 are recursive calls, which panic if the stack runs out. 29 of those follow a rule's nesting,
  which is at most 1,000 deep. The other four are the searches, which go one level deeper for each
  member or site that they decide. That's under 4,500 levels with the default budget, and a native
  program has run 20,000. **A small stack can run out.** With 1 MiB, a search went 2,500 levels
  deep, and panicked at 3,000. A browser's is smaller still, and hasn't been tried. A smaller budget
  helps, since n levels cost at least n * n / 2 steps.
- 4 count the places in a rule, one by one, and would only overflow after 2^63 of them.

## What's only tested
These have tests, and no proof.

- The searches finish on ordinary rules, and stop at their budget on others. Their work is in
  proportion to the budget and the size of the rules.
- The default budget settles the cases under Budgets, in any order, and the fewest to block or split
  is exact there and on small rules. That's tested on samples, and on rules that are drawn at
  random.
- Two rules that require the same majority get `:always`, and not `:unfinished`.
- Everyone who can block alone is listed, if the budget is at least the rule's size.
- Members who have replied cost the search for blocking groups nothing.
- The groups of a split have no spare members, if the budget lasts.
- An example of the sites that can block has everyone there who hasn't replied.
- A large vote stays quick when you ask for the verdict after every reply, or after each one that's
  taken back.
- After a reply is taken back, each answer is the very one that a tally which never had it would
  give at that budget, with the same order and examples.
- The deepest nesting fits on the stack, and so does a search that's 3,500 levels deep.
- Members and sites are listed in the right order, including those who can block alone.
- A refusal gives the right error and message.

The tests also compare each answer with a model that tries every group of seven members, as a check
that the claims say what they should.

## Changing the package
The public calls are in the files at the top, and their lemmas are in proofs/. They turn a rule into
a formula over numbered members, which the searches in engine/ work on. Each call's tests are in
tests/, in the files whose names start with its own. Those for building a rule are in rules.tests,
and those for recording replies are in tally.tests.

After changing a proof or an example on this page, run slow/importer.sh. It proves and runs each
example in a program that has added the package, and compares what it prints. The other checks don't
cover that.
