// Counts the replies to one vote.

part of quorum

pub type Reply = yes | no
pub type Verdict = passed | failed | open
pub type ReplyError = unknown_member(Text) | changed_reply(Text)

ReplyError is Shown {
  fn text(self) -> Text {
    match self {
      :unknown_member(name) => "{name} isn't a member of the rule"
      :changed_reply(name) => "{name} has already given the opposite reply, which stands"
    }
  }
}

pub type TakeBackError = unknown_member(Text) | verdict_needs_reply(Text)

TakeBackError is Shown {
  fn text(self) -> Text {
    match self {
      :unknown_member(name) => "{name} isn't a member of the rule"
      :verdict_needs_reply(name) => "{name}'s reply stands, since the verdict needs it and is final"
    }
  }
}

// The members in favor are the worst that the vote can end with, and those not against are the
// best.
pub type Tally {
  pub readonly rule: Rule,
  members: Set<Text>,
  in_favor: Set<Text>,
  not_against: Set<Text>,
  count: Count,
  places: Places,
}
  claim every name: Text { @members.has(name) == appears_in(name, @rule) }
  claim every name in @in_favor { @not_against.has(name) }
  claim every name in @not_against { @members.has(name) }

  // The running totals are never stale.
  claim (@count.verdict() == :passed) == satisfies(as_group(@in_favor), @rule)
  claim (@count.verdict() != :failed) == satisfies(as_group(@not_against), @rule)
  claim identical(@count.rule, @rule)
  claim shows_replies(@count, as_group(@in_favor), as_group(@not_against))
  claim every place: Int, name: Text {
    places_of(name, @places).has(place) == @count.has_place(place, name)
  }
  claim every name: Text { @places.has(name) == @members.has(name) }

// Whether the vote could end with a yes from this group, and a no from all the other members.
pub spec fn Tally.could_end_with(self, group: Group) -> Bool {
  every name: Text {
    if @reply_of(name) is some(reply) { group.has(name) == (reply == :yes) }
  }
}

pub fn Tally.new(take rule: Rule) -> Tally {
  claim result.rule == old rule
  claim every name: Text { result.reply_of(name) is none }

  // No vote is decided before anyone has replied.
  claim result.verdict() == :open

  names = rule.members()
  var places = Places()
  count = Count(rule, 1, 0, edit places)
  proof totals_are_right(count, SpecSet<Text>(), as_group(names))
  Tally { rule, members: names, in_favor: Set(), not_against: names, count, places }
}

// Records a member's reply. Repeating it does nothing, and changing it is refused, since that could
// undo a verdict. A reply is still recorded after the vote has been decided.
pub fn Tally.record(edit self, name: Str, reply: Reply) fails ReplyError {
  spec earlier = (old self).reply_of(name)

  claim fails == (not appears_in(name, @rule) or (earlier is some(first) and first != reply))
  claim if succeeds { @reply_of(name) == reply }
  claim every other: Text {
    other == name or @reply_of(other) == (old self).reply_of(other)
  }

  claim @rule == old @rule

  // Nobody is counted twice, and a verdict is final.
  claim if fails or earlier is not none { identical(self, old self) }
  claim if (old self).verdict() != :open { @verdict() == (old self).verdict() }

  if not @members.has(name) { fail :unknown_member(name) }
  if @reply_of(name) is some(first) {
    if first != reply { fail :changed_reply(name) }
    return
  }

  match reply {
    :yes => @in_favor.add(name)
    :no => @not_against.swap_remove(name)
  }

  places = @places.get(name) else never
  @count.record_all(places, name, reply)

  proof totals_are_right(@count, as_group(@in_favor), as_group(@not_against))
  proof larger_group_satisfies(@rule, as_group(old @in_favor), as_group(@in_favor))
  proof larger_group_satisfies(@rule, as_group(@not_against), as_group(old @not_against))
  proof larger_group_satisfies(@rule, as_group(@in_favor), as_group(@not_against))
}

// Whether the vote could end with a yes from just this group, if one member hadn't replied.
pub spec fn Tally.could_end_without(self, name: Str, group: Group) -> Bool {
  every other: Text {
    if other != name and @reply_of(other) is some(reply) { group.has(other) == (reply == :yes) }
  }
}

// Whether the vote is decided, and could still go the other way if this member hadn't replied.
pub spec fn Tally.verdict_needs(self, name: Str) -> Bool {
  @verdict() != :open and any group: Group {
    @could_end_without(name, group) and satisfies(group, @rule) != (@verdict() == :passed)
  }
}

// Takes a member's reply back, as if it had never been recorded, and does nothing if there's none.
// A verdict is final, so this is refused if a vote that has passed or failed would be open again.
pub fn Tally.take_back(edit self, name: Str) fails TakeBackError {
  claim fails == (not appears_in(name, @rule) or (old self).verdict_needs(name))
  claim if succeeds {
    @reply_of(name) is none
  } else {
    @reply_of(name) == (old self).reply_of(name)
  }

  claim every other: Text {
    other == name or @reply_of(other) == (old self).reply_of(other)
  }

  claim @rule == old @rule

  // A retry is safe, and no vote is decided, reopened or turned around.
  claim if (old self).reply_of(name) is none { identical(self, old self) }
  claim @verdict() == (old self).verdict()

  places = @places.get(name) else fail :unknown_member(name)
  reply = @reply_of(name) else return

  // The worst and the best that the vote could end with, without this reply.
  spec worst = as_group(@in_favor).filter(other => other != name)
  spec best = as_group(@not_against).with_key(name)
  proof verdict_without(self, name, worst, best)

  // A member's places may only matter together, so they're all cleared before the verdict is read.
  before = @count.verdict()
  @count.record_all(places, name, none)
  proof totals_are_right(@count, worst, best)
  if @count.verdict() != before {
    @count.record_all(places, name, reply)
    proof totals_are_right(@count, as_group(@in_favor), as_group(@not_against))
    fail :verdict_needs_reply(name)
  }

  match reply {
    :yes => @in_favor.swap_remove(name)
    :no => @not_against.add(name)
  }

  proof totals_are_right(@count, as_group(@in_favor), as_group(@not_against))
}

// Returns none for a member who hasn't replied, and for a stranger.
pub fn Tally.reply_of(self, name: Str) -> Reply? {
  if @in_favor.has(name) { return :yes }
  if @members.has(name) and not @not_against.has(name) { return :no }
  none
}

// Decides as early as the replies allow. It takes the same time for a rule of any size.
pub fn Tally.verdict(self) -> Verdict {
  claim (result == :passed) == every group: Group {
    if @could_end_with(group) { satisfies(group, @rule) }
  }

  claim (result == :failed) == every group: Group {
    if @could_end_with(group) { not satisfies(group, @rule) }
  }

  prove @could_end_with(as_group(@in_favor)) and @could_end_with(as_group(@not_against))

  // Every ending lies between the worst and the best.
  prove every group: Group {
    if @could_end_with(group) {
      (if satisfies(as_group(@in_favor), @rule) { satisfies(group, @rule) })
        and (if satisfies(group, @rule) { satisfies(as_group(@not_against), @rule) })
    }
  } by {
    // One step for each of the two bounds.
    larger_group_satisfies(@rule, as_group(@in_favor), group)
    larger_group_satisfies(@rule, group, as_group(@not_against))
  }

  @count.verdict()
}
