// Says how few members or sites can make a vote fail.

part of quorum

// The numbers count sites if those were given, and otherwise members.
pub type FewestToBlock =
  // This many can block, as the example does, and no fewer can.
  | exactly(Int, Blockers)
  // The budget ran out. No fewer than the first number can block, and the example does so with the
  // second.
  | between(Int, Int, Blockers)
  // The vote has passed.
  | unblockable

// If sites were given, the members are everyone at these sites who hasn't replied. If not, there
// are no sites.
pub data Blockers { members: Set<Text>, sites: Set<Text> }

// Whether the vote can still pass after losing any fewer than this many members or sites.
pub spec fn Tally.survives_below(self, floor: Int, sites: Sites?) -> Bool {
  every group: Group, lost: Group {
    if lost.size() < floor
        and are_within(group, lost, sites)
        and every name in group.keys() { @reply_of(name) is none } {
      not @is_blocked_by(group, none)
    }
  }
}

pub spec fn Tally.is_blocked_as(self, number: Int, example: Blockers, sites: Sites?) -> Bool {
  @is_blocked_by(as_group(example.members), none)
    and is_counted(number, example.members, example.sites, sites)
    and every name in example.members { appears_in(name, @rule) and @reply_of(name) is none }
}

// Only members who haven't replied can say no, so a vote that has failed takes none.
pub fn Tally.fewest_to_block(
  self,
  budget: Steps = default_budget,
  sites: Sites? = none,
) -> FewestToBlock fails SiteError {
  claim succeeds == has_sites(@rule, sites)
  claim if succeeds {
    match result {
      :exactly(number, example) =>
        @survives_below(number, sites) and @is_blocked_as(number, example, sites)
      :between(floor, number, example) =>
        floor < number and @survives_below(floor, sites) and @is_blocked_as(number, example, sites)
      :unblockable => @verdict() == :passed
    }
  }

  // These hold at any budget.
  claim if succeeds and @verdict() == :passed { result is :unblockable }
  claim if succeeds and @verdict() == :failed { result is :exactly(0, _) }
  claim if succeeds and any name: Text { @is_minimal_blocker(alone(name)) } {
    result is :exactly(1, _)
  }

  claim terminates

  numbering = number_sites(@members, sites)
  blocks = @formula_for(:no, @members)
  proof settled_by_verdict(self, :no, blocks)
  if blocks is :settled(false) { return :unblockable }

  var work = Budget(budget)
  sites_block = by_site(blocks, numbering.numbers)
  found = find_fewest(sites_block, proof_only(numbering.names.size), edit work)
  lost = names_of(found.example, numbering.names)
  proof sites_are_waited_at(self, blocks, sites_block, numbering, sites, found.example, lost)
  example = @blockers_at(lost, sites)
  proof floor_survives(self, blocks, sites_block, numbering, sites, found.floor)
  proof example_blocks(
    self, blocks, sites_block, numbering, sites, found.example, lost, example.members,
  )
  prove every name: Text {
    if @is_minimal_blocker(alone(name)) { found.floor == 1 and found.example.size == 1 }
  } by {
    veto_is_lone(self, blocks, sites_block, numbering, sites, name)
  }

  prove lost.size <= found.example.size
  prove if found.floor == 1 { lost.size >= 1 }

  if lost.size <= found.floor {
    :exactly(lost.size, example)
  } else {
    :between(found.floor, lost.size, example)
  }
}

spec fn Tally.waits_at(self, site: Text, sites: Sites?) -> Bool {
  any name in @members { @reply_of(name) is none and site_of(name, sites) == site }
}

fn Tally.blockers_at(self, lost: Set<Text>, sites: Sites?) -> Blockers {
  proved require has_sites(@rule, sites)
  proved require every site in lost { @waits_at(site, sites) }
  claim is_counted(lost.size, result.members, result.sites, sites)
  claim every name: Text {
    result.members.has(name)
      == (@members.has(name) and @reply_of(name) is none and lost.has(site_of(name, sites)))
  }

  given = sites else return Blockers { members: lost, sites: Set() }
  names = @members.filter(
    name => @reply_of(name) is none and given.get(name) is some(site) and lost.has(site)
  )
  prove every name in names { lost.has(site_of(name, sites)) }
  prove are_within(as_group(names), as_group(lost), sites)
  Blockers { members: names, sites: lost }
}

pub spec fn Rule.survives_below(self, floor: Int, sites: Sites?) -> Bool {
  every group: Group, lost: Group {
    if lost.size() < floor and are_within(group, lost, sites) { not @is_blocked_by(group, none) }
  }
}

pub spec fn Rule.is_blocked_as(self, number: Int, example: Blockers, sites: Sites?) -> Bool {
  @is_blocked_by(as_group(example.members), none)
    and is_counted(number, example.members, example.sites, sites)
    and every name in example.members { appears_in(name, self) }
}

// The fewest to block before anyone has replied, which is never `:unblockable`.
pub fn Rule.fewest_to_block(
  self,
  budget: Steps = default_budget,
  sites: Sites? = none,
) -> FewestToBlock fails SiteError {
  claim succeeds == has_sites(self, sites)
  claim if succeeds {
    match result {
      :exactly(number, example) =>
        @survives_below(number, sites) and @is_blocked_as(number, example, sites)
      :between(floor, number, example) =>
        floor < number and @survives_below(floor, sites) and @is_blocked_as(number, example, sites)
      :unblockable => false
    }
  }

  claim if succeeds and any name: Text { @is_minimal_blocker(alone(name)) } {
    result is :exactly(1, _)
  }

  claim terminates

  Tally(self).fewest_to_block(budget, sites)
}
