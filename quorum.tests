// Tests of what's private to the package, and helpers that need to see it. Each public call's tests
// are in tests/, in the files whose names start with its own.
import random
import ./engine/implication { compare_by_search, compare_by_shortcut }

test "what's left of a vote is encoded for each side" {
  var tally = Tally(at_least(3, members(["a", "b", "c", "d", "e"])))
  tally.record("b", :yes)
  waiting = [0, 2, 3, 4].map(number => Term { weight: 1, formula: :member(number) })
  expect tally.formula_for(:yes, tally.members) == gate(2, waiting)
  expect tally.formula_for(:no, tally.members) == gate(3, waiting)
}

test "the order that parts are listed in doesn't change the formula" {
  forward = Tally(majority(members(["a", "b", "c"])))
  backward = Tally(majority(members(["c", "b", "a"])))
  expect forward.formula_for(:yes, forward.members) == backward.formula_for(:yes, forward.members)
}

fn Count.totals(self) -> List<(Int, Int)> {
  var totals: List<(Int, Int)> = [(@won, @possible)]
  for part in @parts { totals.append(part.totals()) }
  totals
}

test "counting no reply in a member's places puts the totals back" {
  tally = Tally(all_of([majority(members(["a", "b", "x"])), member("x")]))
  var count = copy tally.count
  count.record_all(tally.places["x"], "x", each(Reply.all))
  expect count.totals() != tally.count.totals()
  count.record_all(tally.places["x"], "x", none)
  expect count.totals() == tally.count.totals()
}

// The order that a test lists rules in, which is as written for a seed of 0, and shuffled for any
// other. It's here for the files in tests/, which can't see inside a rule.
pub type Order { is_shuffled: Bool, rng: random.Rng }

pub fn Order.new(seed: u64) -> Order { Order { is_shuffled: seed != 0, rng: random.new(seed) } }

// The same rule, with the parts of each threshold in this order. Each call shuffles them afresh.
pub fn Order.of(edit self, rule: Rule) -> Rule fails RuleError {
  if not @is_shuffled { return rule }
  :threshold(need, parts) = rule.shape else return rule
  var mixed = parts.map(part => @of(part.rule).weighing(part.weight))
  @rng.shuffle(edit mixed)
  weighted(need, mixed)
}

// The two formulas that `check_overlap` compares, and the members that they number.
fn overlap_formulas(first: Rule, second: Rule) -> (Formula, Formula, Set<Text>) {
  numbered = first.members().union(second.members())
  (Tally(first).formula_for(:yes, numbered), Tally(second).formula_for(:no, numbered), numbered)
}

// Whether `check_overlap` gets past its shortcuts. A test that's meant for the search expects this,
// so that it fails when a new shortcut takes its rules over.
pub fn reaches_search(first: Rule, second: Rule) -> Bool {
  (passes, blocks, numbered) = overlap_formulas(first, second)
  compare_by_shortcut(passes, blocks, proof_only(numbered.size), Budget(default_budget)) is none
}

// What the search alone makes of two rules, even if a shortcut would settle them. The groups aren't
// trimmed.
pub fn overlap_by_search(first: Rule, second: Rule, budget: Steps = default_budget) -> Overlap {
  (passes, blocks, numbered) = overlap_formulas(first, second)
  var work = Budget(budget)
  finding = compare_by_search(passes, blocks, edit work) catch _ { return :unfinished }
  :refuted(voters) = finding else return :always
  one = names_of(voters, numbered)
  :disjoint(one, second.members().difference(one))
}
