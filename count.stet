// Keeps the running totals of a vote, so that a reply only visits the thresholds above its member.

part of quorum

// The totals of one threshold, or of one place where a member is listed. A place counts as a
// threshold of 1, which its member's reply wins or loses.
type Count {
  rule: ProofOnly<Rule>,
  // What it adds to the threshold above.
  weight: Int,
  need: Int,
  // The weight of the parts that have passed, and of those that haven't failed.
  won: Int,
  possible: Int,
  // The rule's places are numbered from left to right, and these are in start..end.
  start: Int,
  end: Int,
  parts: List<Count>,
}
  claim @weight >= 0 and @start < @end
  claim match @rule.shape {
    :member(_) => @need == 1 and @parts.is_empty()
    :threshold(need, parts) => {
      @need == need
        and are_counts_of(@parts, parts)
        and @won == @parts.sum(part => part.weight_won())
        and @possible == @parts.sum(part => part.weight_possible())
    }
  }
  claim @parts.sum(part => part.weight) <= Int.max_value()
  claim are_in_order(@parts, @start, @end)

// The numbers of each member's places.
type Places = Map<Text, List<Int>>

spec fn are_counts_of(counts: [Count], parts: [Part]) -> Bool {
  counts.size == parts.size and every at, count in counts {
    count.weight == parts[at].weight and identical(count.rule, parts[at].rule)
  }
}

spec fn are_in_order(counts: [Count], start: Int, end: Int) -> Bool {
  (every count in counts { start <= count.start < count.end <= end })
    and every i in 0..counts.size, j in 0..i { counts[j].end <= counts[i].start }
}

spec fn places_of(name: Str, places: Places) -> [Int] { places.get(name) else [] }

spec fn Count.has_place(self, place: Int, name: Str) -> Bool {
  claim if result { @start <= place < @end and appears_in(name, @rule) }

  match @rule.shape {
    :member(other) => place == @start and other == name
    :threshold(_, _) => any part in @parts { part.has_place(place, name) }
  }
}

// Whether one of this member's places has been counted as this reply, or as none.
spec fn Count.shows(self, place: Int, name: Str, reply: Reply?) -> Bool {
  claim if result { @has_place(place, name) }

  match @rule.shape {
    :member(other) => place == @start and other == name and reply == @as_reply()
    :threshold(_, _) => any part in @parts { part.shows(place, name, reply) }
  }
}

spec fn shows_replies(count: Count, in_favor: Group, not_against: Group) -> Bool {
  every place: Int, name: Text, reply: Reply? {
    if count.shows(place, name, reply) {
      in_favor.has(name) == (reply == :yes) and not_against.has(name) == (reply != :no)
    }
  }
}

spec fn Count.as_reply(self) -> Reply? {
  match @verdict() {
    :passed => :yes
    :failed => :no
    :open => none
  }
}

// The totals before anyone has replied. It numbers the places from `start`, and lists them.
fn Count.new(rule: Rule, weight: Int, start: Int, edit places: Places) -> Count {
  proved require weight >= 0
  claim identical(result.rule, rule) and result.weight == weight and result.start == start
  claim result.verdict() == :open
  claim every place: Int, name: Text, reply: Reply? {
    if result.shows(place, name, reply) { reply is none }
  }

  claim every place: Int, name: Text {
    places_of(name, places).has(place)
      == (places_of(name, old places).has(place) or result.has_place(place, name))
  }

  claim every name: Text {
    places.has(name) == ((old places).has(name) or appears_in(name, rule))
  }

  var counts = List<Count>(), end = start, need = 1, possible = 0
  match rule.shape {
    :member(name) => {
      places.get_or_insert(name, []).push(start)
      end += 1
      possible = 1
    }
    :threshold(threshold, parts) => {
      need = threshold
      counts.reserve(parts.size)
      for at, part in parts {
        invariant are_counts_of(counts, parts[..at]) and are_in_order(counts, start, end)
        invariant end >= start + at
        invariant possible == parts[..at].sum(done => done.weight)
        invariant possible == counts.sum(done => done.weight)
        invariant every done in counts { done.verdict() == :open }
        invariant every place: Int, name: Text {
          places_of(name, places).has(place)
            == (places_of(name, old places).has(place)
              or any done in counts { done.has_place(place, name) })
        }

        invariant every name: Text {
          places.has(name)
            == ((old places).has(name) or any done in parts[..at] { appears_in(name, done.rule) })
        }

        count = Count(part.rule, part.weight, end, edit places)
        end = count.end
        possible += part.weight
        counts.push(count)
      }
    }
  }

  Count { rule: proof_only(rule), weight, need, won: 0, possible, start, end, parts: counts }
}

fn Count.verdict(self) -> Verdict {
  if @won >= @need { :passed } else if @possible >= @need { :open } else { :failed }
}

fn Count.weight_won(self) -> Int {
  if @verdict() == :passed { @weight } else { 0 }
}

fn Count.weight_possible(self) -> Int {
  if @verdict() == :failed { 0 } else { @weight }
}

// Counts a reply, or the lack of one, in all of its member's places.
fn Count.record_all(edit self, places: [Int], name: Str, reply: Reply?) {
  proved require every place: Int { places.has(place) == @has_place(place, name) }
  claim identical(@rule, old @rule)
  claim every place: Int, whose: Text {
    @has_place(place, whose) == (old self).has_place(place, whose)
  }

  claim every place: Int, whose: Text, shown: Reply? {
    if @shows(place, whose, shown) {
      if whose == name { shown == reply } else { (old self).shows(place, whose, shown) }
    }
  }

  for at, place in places {
    invariant every other: Int, whose: Text, shown: Reply? {
      if @shows(other, whose, shown) {
        if whose == name {
          shown == reply or places[at..].has(other)
        } else {
          (old self).shows(other, whose, shown)
        }
      }
    }

    @record(place, proof_only(name), reply)
  }
}

// The same in one place, whatever it showed before.
fn Count.record(edit self, place: Int, name: ProofOnly<Text>, reply: Reply?) {
  proved require @has_place(place, name)
  claim identical(@rule, old @rule) and @weight == old @weight
  claim @start == old @start and @end == old @end
  claim every other: Int, whose: Text {
    @has_place(other, whose) == (old self).has_place(other, whose)
  }

  claim every other: Int, whose: Text, shown: Reply? {
    if @shows(other, whose, shown) {
      if other == place {
        whose == name and shown == reply
      } else {
        (old self).shows(other, whose, shown)
      }
    }
  }

  if @parts.is_empty() {
    @won = Int(reply == :yes)
    @possible = Int(reply != :no)
    return
  }

  at = @parts.partition_point(part => part.end <= place)
  @won -= @parts[at].weight_won()
  @possible -= @parts[at].weight_possible()
  @parts[at].record(place, name, reply)
  @won += @parts[at].weight_won()
  @possible += @parts[at].weight_possible()
}

// If each place shows its member's reply, the totals give the verdict of the rule.
proof fn totals_are_right(count: Count, in_favor: Group, not_against: Group) {
  require shows_replies(count, in_favor, not_against)
  claim (count.verdict() == :passed) == satisfies(in_favor, count.rule)
  claim (count.verdict() != :failed) == satisfies(not_against, count.rule)

  match count.rule.shape {
    :member(name) => prove count.shows(count.start, name, count.as_reply())
    :threshold(_, parts) => {
      prove every part in count.parts {
        (part.verdict() == :passed) == satisfies(in_favor, part.rule)
          and (part.verdict() != :failed) == satisfies(not_against, part.rule)
      } by {
        totals_are_right(part, in_favor, not_against)
      }

      prove count.parts.map(part => part.weight_won())
        == parts.map(part => if satisfies(in_favor, part.rule) { part.weight } else { 0 })
      prove count.parts.map(part => part.weight_possible())
        == parts.map(part => if satisfies(not_against, part.rule) { part.weight } else { 0 })
    }
  }
}
