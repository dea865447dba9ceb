# Notes

## Rules that must always hold
1. A vote has passed just when the members who said yes satisfy the rule, and has failed just when no
   replies from the others could make it pass.
2. Once I'm told passed or failed, no later reply changes that, and nor does taking one back.
3. A member who replies again is still counted once.
4. When a reply has been taken back, each question gets the answer that it would have had if that
   reply had never been recorded, at the same budget and in the same order. Nobody else's reply is
   touched, and a refusal changes nothing.
5. I'm never told to stop waiting for a member whose reply could change the outcome. Nor am I told to
   wait for one who has replied, or for anyone after a verdict. If the answer is exact, each member in
   it could change the outcome.
6. Every example that I'm shown is real. The two groups of a split each satisfy their rule, and share
   no member if they're called disjoint. A blocking group does block, and in a list of them, each
   needs all of its members. An example of the fewest has just as many members or sites as its number.
7. I'm never told more than is so, and a check that didn't finish says so. That covers two rules that
   always overlap, a complete list of blocking groups, and an exact number or a floor, below which
   nothing can block or split.
8. A veto or a split that's been found is never hidden. If I'm shown a blocking group of two or more,
   I'm also shown everyone who can block alone. With the same budget, and with or without sites, the
   fewest to block is exactly 1 if the blocking groups show such a member. The fewest to split is
   exactly 0 if the overlap check shows a split, and it or its floor is at least 1 if that says
   "always".
9. No weights that a rule accepts make a sum overflow.
10. I can ask for the verdict after every reply, however many members there are.
11. A search's work is in proportion to its budget and the size of its rules, whatever their shapes.
12. Whatever README.md says the default budget settles, it settles in whichever order I list the
    members, the parts or the two rules.

## Other rules
- Names are compared byte for byte, and any text is a name.
- A member who's listed twice in one threshold counts twice there, as in any other two places.
- A weight may be 0. Such a member may reply, and never matters through that place.
- Replies that arrive after the verdict are still recorded.
- Whether a reply can be taken back doesn't depend on the order that the replies came in, or on
  whether I've asked for the verdict.
- A vote that has passed has no blocking groups, and one that has failed has just the empty group.
- Members are listed in the order that they first appear in the rule. In a split, that's the group's
  own rule, and the shared members are in the first rule's order.
- Sites are listed in the order that they first appear among all of the rules' members, taking the
  first rule first, and not in the order that they were given.
- Which split I'm shown, if there are several, may depend on the order of the members, the parts and
  the two rules.
- An empty map of sites is refused, like any other that lacks a member. A member who weighs nothing,
  or who has replied, still needs a site.
