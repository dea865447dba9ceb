// A slow, plain model of the spec, which tries every group. It has its own kind of rule, and only
// calls the package to build the real rule to compare with.
import quorum
import random

// Few enough that every group can be tried, and that random rules often repeat a member.
pub const names: List<Text> = ["a", "b", "c", "d", "e", "f", "g"]

// A group has one bit for each of the names.
pub const everyone = 127

pub type Model = one(Int) | some_of(Int, List<(Int, Model)>)

pub fn Model.accepts(self, group: Int) -> Bool {
  match self {
    :one(at) => group & (1 << at) != 0
    :some_of(need, parts) => {
      var weight_won = 0
      for (weight, inner) in parts {
        if inner.accepts(group) { weight_won += weight }
      }

      weight_won >= need
    }
  }
}

pub fn Model.rule(self) -> quorum.Rule fails quorum.RuleError {
  match self {
    :one(at) => quorum.member(names[at])
    :some_of(need, parts) => {
      quorum.weighted(need, parts.map(((weight, inner)) => inner.rule().weighing(weight)))
    }
  }
}

// Half of the thresholds are near a majority, where overlaps are closest to call.
pub fn random_model(edit rng: random.Rng, levels: Int = 3) -> Model {
  if levels == 0 { return :one(rng.below(names.size)) }
  heaviest = [1, 3, 20][rng.below(3)]
  var parts = List<(Int, Model)>(), total = 0
  for at in 0..1 + rng.below(5) {
    weight = if at > 0 and rng.below(10) == 0 { 0 } else { 1 + rng.below(heaviest) }
    inner_levels = rng.below(levels)
    parts.push((weight, random_model(edit rng, inner_levels)))
    total += weight
  }

  need = if rng.below(2) == 0 { total / 2 + rng.below(2) } else { 1 + rng.below(total) }
  :some_of(max(need, 1), parts)
}

pub fn names_in(group: Int) -> Set<Text> {
  var found = Set<Text>()
  for at, name in names {
    if group & (1 << at) != 0 { found.add(name) }
  }

  found
}

// The replies so far, as two groups.
pub data Replies { yes: Int = 0, no: Int = 0 }

// The replies as they'd be if this member's had never been recorded.
pub fn Replies.without(self, at: Int) -> Replies {
  Replies { yes: @yes & ~(1 << at), no: @no & ~(1 << at) }
}

// Every group that could end up being the one that said yes.
pub fn Replies.endings(self) -> List<Int> {
  var found = List<Int>()
  for group in 0..=everyone {
    if group & @yes == @yes and group & @no == 0 { found.push(group) }
  }

  found
}

pub fn Model.verdict(self, replies: Replies) -> quorum.Verdict {
  endings = replies.endings()
  passes = endings.count(group => @accepts(group))
  if passes == endings.size { :passed } else if passes == 0 { :failed } else { :open }
}

pub fn Model.has_member(self, at: Int) -> Bool {
  match self {
    :one(other) => other == at
    :some_of(_, parts) => parts.any(((_, inner)) => inner.has_member(at))
  }
}

// The member in each place, from left to right.
fn Model.places(self) -> List<Text> {
  match self {
    :one(at) => [names[at]]
    :some_of(_, parts) => parts.flat_map(((_, inner)) => inner.places())
  }
}

// Whether a group lists its members in the order that they first appear. Sets are equal in any
// order, so `==` can't tell.
pub fn Model.is_in_order(self, group: Set<Text>) -> Bool {
  places = @places()
  group.keys().map(name => places.find(name) else panic("a stranger")).is_sorted()
}

pub fn group_of(members: Set<Text>) -> Int {
  var group = 0
  for name in members { group |= 1 << (names.find(name) else panic("a stranger")) }
  group
}

// Whether the group passes a test that it would fail without any one of its members.
pub fn is_minimal(group: Int, passes: fn(Int) -> Bool) -> Bool {
  for at in 0..names.size {
    if group & (1 << at) != 0 and passes(group ^ (1 << at)) { return false }
  }

  passes(group)
}

pub fn can_split(first: Model, second: Model) -> Bool {
  for one in 0..=everyone {
    if not first.accepts(one) { continue }
    for other in 0..=everyone {
      if one & other == 0 and second.accepts(other) { return true }
    }
  }

  false
}

// The same shape with slightly different numbers, as after a reconfiguration.
pub fn Model.nudged(self, edit rng: random.Rng) -> Model {
  :some_of(need, parts) = self else {
    return if rng.below(10) == 0 { :one(rng.below(names.size)) } else { self }
  }

  var changed = List<(Int, Model)>(), total = 0
  for (weight, inner) in parts {
    extra = if rng.below(5) == 0 { 1 } else { 0 }
    changed.push((weight + extra, inner.nudged(edit rng)))
    total += weight + extra
  }

  :some_of((need + rng.below(3) - 1).clamp(1, total), changed)
}

// Two rules that are the same, nearly the same or unrelated.
pub fn random_pair(edit rng: random.Rng) -> (Model, Model) {
  first = random_model(edit rng)
  second = match rng.below(3) {
    0 => first
    1 => first.nudged(edit rng)
    else => random_model(edit rng)
  }

  (first, second)
}

// The members whose reply decides some ending.
pub fn Model.who_matters(self, replies: Replies) -> Int {
  var found = 0
  for group in replies.endings() {
    for at in 0..names.size {
      is_waiting = (replies.yes | replies.no) & (1 << at) == 0
      if is_waiting and @accepts(group) != @accepts(group ^ (1 << at)) { found |= 1 << at }
    }
  }

  found
}

pub data Vote { model: Model, replies: Replies, tally: quorum.Tally }

// A random rule, with replies from up to three of its members.
pub fn random_vote(seed: u64) -> Vote {
  var rng = random.new(seed), replies = Replies {}
  model = random_model(edit rng)
  var tally = quorum.Tally(model.rule())
  for _ in 0..rng.below(4) {
    at = rng.below(names.size)
    if not model.has_member(at) or (replies.yes | replies.no) & (1 << at) != 0 { continue }
    reply = quorum.Reply.all[rng.below(2)]
    tally.record(names[at], reply)
    if reply == :yes { replies.yes |= 1 << at } else { replies.no |= 1 << at }
  }

  Vote { model, replies, tally }
}

pub fn Model.blocking_groups(self, replies: Replies) -> Set<Int> {
  passing = replies.endings().filter(group => @accepts(group))
  var found = Set<Int>()
  for group in 0..=everyone {
    if group & (replies.yes | replies.no) != 0 { continue }
    if is_minimal(group, against => passing.all(ending => ending & against != 0)) {
      found.add(group)
    }
  }

  found
}

// Puts the members at up to five sites, listed in any order, or half of the time gives no sites.
pub fn random_sites(edit rng: random.Rng) -> quorum.Sites? {
  if rng.below(2) == 0 { return none }
  var shuffled = copy names
  rng.shuffle(edit shuffled)
  count = 1 + rng.below(5)
  Map.of(shuffled, name => (name, "site{rng.below(count)}"))
}

// How many sites a group's members are at, or without sites, how many members it has.
pub fn count_of(group: Int, sites: quorum.Sites?) -> Int {
  given = sites else return names_in(group).size
  Set.of(names_in(group).map(name => given[name])).size
}

// The fewest who make the vote fail by saying no, or none if it has passed.
pub fn Model.fewest_to_block(self, replies: Replies, sites: quorum.Sites?) -> Int? {
  var counts = List<Int>()
  for against in 0..=everyone {
    if not @accepts((everyone & ~against & ~replies.no) | replies.yes) {
      counts.push(count_of(against, sites))
    }
  }

  counts.min()
}

// The fewest that two groups can share.
pub fn fewest_to_split(first: Model, second: Model, sites: quorum.Sites?) -> Int {
  counts = List.filled_by(everyone + 1, group => count_of(group, sites))
  passes_second = List.filled_by(everyone + 1, group => second.accepts(group))
  var fewest = counts[everyone]
  for one in 0..=everyone {
    if not first.accepts(one) { continue }
    for other in 0..=everyone {
      if passes_second[other] { fewest = min(fewest, counts[one & other]) }
    }
  }

  fewest
}
