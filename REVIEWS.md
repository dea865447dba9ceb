# Reviews

## 2027-01-09, at b04a803

I found no wrong verdict, false example, panic or slow call. I found two bugs, both minor: with the
default budget, `check_overlap` gives up on rules that README.md says it settles. It does say that
it's unfinished, so neither is unsafe.

### Bugs
Here `nodes(from, to)` is the members "n{from}" to "n{to - 1}", in order.

**1. The rows of a 10 by 10 grid against its columns can be left unfinished.** It depends on the order
in which a row lists its members. Here every other row is listed backwards:

```stet
var rows = List<Rule>(), columns = List<Rule>()
for line in 0..10 {
  row = nodes(10 * line, 10 * line + 10)
  rows.push(all_of(if line % 2 == 0 { row } else { row.reversed() }))
  columns.push(all_of(List.filled_by(10, at => member("n{10 * at + line}"))))
}

check_overlap(any_of(rows), any_of(columns))
```

- Right answer: `:always`. Every row crosses every column, and README.md says that the default budget
  is enough to check "the rows of a 10 by 10 grid against its columns".
- It gave `:unfinished`, and `fewest_to_split` gave 0 to 1, so neither says that the grid is safe. It
  gives `:always` with the two rules swapped, or with 20 million steps. With the members of each row
  and column shuffled, it was unfinished in both orders, in three tries out of three.

**2. A split between two majorities of 3,000 is missed when the last few members are replaced.**

```stet
check_overlap(majority(nodes(0, 3_000)), majority(nodes(0, 2_998) + nodes(3_000, 3_002)))
```

- Right answer: `:disjoint`. n0 to n1498 with n2998 and n2999 satisfy the first, and n1499 to n2997
  with n3000 and n3001 satisfy the second. README.md says that the default budget is enough to "find a
  split between two majorities of 3,000".
- It gave `:unfinished`, in either order, as it did with the last 3, 10, 100 or 300 replaced. It finds
  the split with 11 million steps, or among 2,900 or 3,001 members. `fewest_to_split` gives exactly 0.

### For the owner to decide
README.md or NOTES.md allows each of these, but they could hurt a user.

- **A reply that decided the vote can't be taken back** (the open question in NOTES.md). Under all of a
  and b, a slow a's no fails the vote, and `take_back("a")` is refused. So the ticket's slow member
  can never be put right under a rule that needs everyone. Nor can a yes under the wrong name, if it
  passed the vote: in a majority of a, b and c, it's refused for b after a and b say yes. The caller
  still needs a new tally then.
- **An unfinished list of blocking groups can make a rule look stronger than it is.** For all of a
  majority of 21 and either of two auditors, it has 25,520 groups of 11, and not the two auditors.
  `fewest_to_block` does give exactly 2.
- **A large vote that's nearly over still gets an unfinished list.** In a majority of 100,000, after
  49,995 say yes and 49,995 say no, it lists 40 of the 252 groups among the last ten members. The same
  position as a rule of its own, six of ten, gets all 252.
- **`who_matters` can say to wait for someone who can't matter.** For a majority of 301 members of
  weight 2 and one of weight 1, it gives `:at_most` all 302. `.members()` hides that it's inexact.
- **A range can be wide on a plain rule.** The joint rule of two majorities of 50,000 that share half of
  their members, against itself, takes 2 to 25,000 to split.

### What I tried
All of it ran in a program that had added the package.

- README.md's example, which prints what it says.
- 10,000 random pairs of rules, with odd names (empty, blank, a NUL, a newline, two spellings of é) and
  weights from 0 to 10^18, against trying every group of their ten members. The overlap and the fewest
  to block and split, with and without sites, were all exact. Members and sites were in order, and no
  group had a spare member.
- 86,000 calls of `take_back` that succeeded and 38,000 that were refused, on those rules. After each,
  every answer matched a fresh tally's, at budgets from 0 to the default.
- 4,000 rounds of random rules up to size 1,000, in the cases where README.md promises an exact fewest
  to block or split. All were exact.
- 14 shapes of about 100,000 places (wide, 1,000 deep, chained, with many repeats), with every question,
  and `fewest_to_split` on every pair of them. No question took over 1.5 s. Taking replies back was no
  slower than recording them, and none took over 0.05 ms in 2 million turns among a million members.
- A search 3,500 levels deep inside `tasks.map` and `tasks.isolated`, which fit on the stack. I didn't
  reproduce the small stack that README.md warns of, and didn't try a browser.

## 2027-01-09, at 58c8764

This looked where the review above didn't. I found no wrong verdict, false example or panic, and no
new kind of bug. I did find another input for its bug 2. The code hasn't changed, so both of its bugs
are still open.

### Bugs
**Bug 2 above also happens when two members leave a majority of about 3,000.**

```stet
check_overlap(majority(nodes(0, 3_001)), majority(nodes(0, 2_999)))
```

- Right answer: `:disjoint`. n0 to n1499 satisfy the second, and n1500 to n3000 satisfy the first.
  README.md says that the default budget is enough to "find a split between two majorities of 3,000".
- It gave `:unfinished`, and finds the split with the two rules swapped. The same goes for 2,999
  against 2,997, and for 3,003 against 3,001, which is test/default_budget.stet's own sample, swapped.

### For the owner to decide
README.md or NOTES.md allows each of these, and each answer says that it's inexact.

- **A rule that needs an auditor isn't seen to overlap that auditor.** Take a weighted majority of n0
  to n23, where ni weighs 1,000,000 + (i × i × i × 7,919 mod 1,000,003). `check_overlap` of all of that
  and an auditor, against `member("auditor")`, is `:unfinished`, and the fewest to split is 0 to 1.
  With the auditor listed first, it's `:always`.
- **The usual grid quorum isn't shown to be safe from 7 by 7.** For all of any whole row and any whole
  column, against itself, the overlap is `:unfinished` and the fewest to split is 0 to 2. The right
  answers are `:always` and 2. README.md's 10 by 10 grid could lead a user to expect more.
- **Asking who matters after every reply, as the demo does, is slow on a large joint rule.** For all of
  `majority(nodes(0, 2_000))` and `majority(nodes(1, 2_001))`, a vote with 1,001 such calls took
  26 s, and 269 of the answers were `:at_most`. With a budget of 0 it took 0.2 s.
- **A rule with just one blocking group may list none.** `any_of(nodes(0, 2_000))` gives
  `:unfinished([])`. With 1,500 members, the list is complete.
- **A larger budget can give a worse fewest to split.** Six small random pairs in 6,000 went from
  an exact answer to a range, between budgets of up to 3,000. On large rules, about 2% got a larger
  example, such as 116 to 237 at a budget of 0, and 116 to 243 at the default. Every range held.

### What I tried
All of it ran in a program that had added the package.

- 6,000 random tallies in mid-vote, of up to 13 members, against trying every ending: who matters,
  the blocking groups, and the fewest to block, with their order. The sites were named like members,
  and a copy of each tally was changed first. At nine budgets from 0 to the largest Int, none was
  wrong, and from the default up, all were exact.
- 150 of those, with the overlap and the fewest to split, built as JavaScript and as Wasm. The answers
  matched the native ones. Both builds also ran 1,000 levels of nesting and searches among 3,000
  members, as did a native one built with `--stack 1048576`. I didn't try a browser either.
- Over 1,000 random pairs of layered rules, of up to 30,000 places, with repeated members, sites, and
  weights that are multiples of 2^40. No call took over 1.6 s, and no run over 500 MB. The fewest to
  split never contradicted itself across four budgets.
- Small rules with one map of sites for 100,000 hosts. That's quick in a plain build. Under `stet run`,
  each call takes 3 ms to copy the map, unless it's already a `Sites?`, and the compiler warns of that.
- 10,000 tasks that each record, take back and record again in one shared tally. It added up.
- slow/importer.sh, which passes, and the demo, whose answers are right.
