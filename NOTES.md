# Notes

## Open questions about the spec
None.

## Rules that must always hold
1. A vote has passed just when the members who said yes satisfy the rule, and has failed just when no
   replies from the others could make it pass.
2. Once I'm told passed or failed, no later reply changes that, and nor does taking one back.
3. A member who replies again is still counted once.
4. I'm never told to stop waiting for a member whose reply could change the outcome. Nor am I
   told to wait for one who has replied, or for anyone after a verdict. If the answer is exact, each
   member in it could change the outcome.
5. Two groups that I'm shown as a counterexample share no member, and each satisfies its rule.
6. A group that I'm shown as blocking does block, and needs every one of its members to do so.
7. A check that didn't finish says so. I'm never told that two rules always overlap, or that a list
   of blocking groups is complete, when it isn't so.
8. No weights that a rule accepts make a sum overflow.
9. I can ask for the verdict after every reply, however many members there are.
10. A search's work is in proportion to its budget and the size of its rules, whatever their shapes.
11. If I'm shown a blocking group of two or more, I'm also shown everyone who can block alone.
12. I'm never told that a rule survives more than it does: nothing smaller than an exact number or a
    floor can block or split it.
13. An example of the fewest to block or split really does so, with just as many members or sites as
    its number says.
14. With the same budget, and with or without sites, the fewest to block is exactly 1 if the blocking
    groups show a lone veto. The fewest to split is exactly 0 if the overlap check shows a split, and
    it or its floor is at least 1 if that says "always".
15. When a reply has been taken back, each question gets the answer that it would have had if that
    reply had never been recorded, at the same budget and in the same order.
16. Taking a reply back never touches anyone else's, and a refusal changes nothing.
17. Whatever README.md says the default budget settles, it settles in whichever order I list the
    members, the parts or the two rules.

## Other rules
- A changed reply is refused, and the first one stands, unless that has been taken back.
- Taking a reply back is refused for a stranger, and if the vote is decided and wouldn't be without
  that reply. The error names the member and says which. Any other reply can be taken back, even
  after a verdict. It makes no difference which came first, or whether I've asked for the verdict.
- A reply is taken back from all of its member's places at once, however often it was repeated, in
  about the time that it took to record. The member may then reply either way.
- Taking back the reply of a member who has none does nothing, even after a verdict.
- `who_matters` takes a budget, and may give the safe, inexact answer, as it does for a majority of
  301 members of weight 2 with a tie-breaker of weight 1.
- A small stack, such as a browser's, needn't be supported. README.md gives that limit.
- A member who's listed twice in one threshold counts twice there, as in any other two places.
- Names are compared byte for byte, and any text is a name.
- A weight may be 0. Such a member may reply, and never matters through that place.
- There's no abstaining. A caller that gives up on a member records a no.
- Replies that arrive after the verdict are still recorded.
- A tally's blocking groups have only members who haven't replied. So a vote that has passed has no
  groups, and one that has failed has just the empty group.
- Members who can block alone are found before any other work, and listed in the order that they
  first appear in the rule. Beyond those, an unfinished list may lack the smallest groups.
- Two rules that both require the same majority of members are found to overlap before any search,
  in either order. README.md defines a required part. It's the same majority if it lists the same
  members and weights in another order.
- A counterexample's groups are trimmed with what's left of the budget, so they may have spare members
  if it runs out then.
- Members are listed in the order that they first appear in the rule. In a counterexample, that's the
  group's own rule.
- The budget covers the search, and not the few passes over the rule that come before and after it.
  The passes for lone vetoes, shared majorities and thresholds of equal weights are among those, but
  they're skipped, and the answer is unfinished, if the budget is too small for one.
- Which split I'm shown, if there are several, may depend on the order of the members, the parts and
  the two rules.
- The fewest to block or split is only a range if the budget ran out. The first estimate takes a few
  passes at any budget, so even a budget of 0 may give an exact answer.
- Those two questions have a few stages, each of which may use the whole budget.
- An example of the sites that can block has everyone there who hasn't replied, needed or not.
- Sites are listed in the order that they first appear among all of the rules' members, taking the
  first rule first, and not in the order that they were given. Shared members are in the first
  rule's order.
- An empty map of sites is refused, like any other that lacks a member. A member who weighs nothing,
  or who has replied, still needs a site.
