#!/bin/sh
# Checks that the budget limits the work of every search, on every pair of shapes in
# tests/shapes.tests, and that a whole vote with a verdict after each reply takes no more, even if
# the replies are then taken back. Wasted work changes no answer, so the tests can't see it. This
# uses stet's count of the work, which is the same on any machine.
set -eu

budget=500000

# A step takes up to about 200 units. The rest is for building the rules, and the passes over them.
limit=$((200 * budget + 100000000))

# It prints the costliest cases.
check() {
  report=$(stet eval tests/shapes.tests --for 5m --cost "$1")
  echo "$report"
  echo "$report" | grep -q '=> ok'
  most=$(echo "$report" | sed -n 's/.*: \([0-9]*\) units of work.*/\1/p' | sort -n | tail -1)
  if [ "$most" -le "$limit" ]; then return; fi
  echo "with a budget of $budget steps, a job took $most units of work, and the limit is $limit"
  exit 1
}

check "run(each(jobs()), each(Shape.all), $budget)"
check "take_all_back(each(Shape.all), each(quorum.Reply.all))"
check "list_buried_vetoes(each(false, true), $budget)"
check "compare_buried_parts(each(false, true), $budget)"
check "ask_fewest_to_block(each(Shape.all), each(false, true), $budget)"
check "ask_fewest_to_split(each(Shape.all), each(Shape.all), each(false, true), $budget)"
check "ask_fewest_when_buried(each(false, true), $budget)"
check "compare_long_lists($budget)"
