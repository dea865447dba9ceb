// Shows that the fewest sites that make a formula hold are the fewest that block the vote.

part of quorum

proof fn turnout_is_in_group(group: Group, numbered: Set<Text>) {
  claim turnout(votes_of(group, numbered)) <= group.size()

  pigeonhole(numbered.keys().filter(name => group.has(name)), name => name, group.keys())
}

proof fn floor_survives(
  tally: Tally,
  blocks: Formula,
  sites_block: Formula,
  numbering: SiteNumbers,
  sites: Sites?,
  floor: Int,
) {
  require says_who_wins(blocks, :no, tally, tally.members)
    and numbering.are_of(tally.members, sites)
  require is_by_site(sites_block, blocks, numbering.numbers) and is_floor(floor, sites_block)
  claim tally.survives_below(floor, sites)

  prove every group: Group, lost: Group {
    if tally.is_blocked_by(group, none)
        and are_within(group, lost, sites)
        and every name in group.keys() { tally.reply_of(name) is none } {
      lost.size() >= floor
    }
  } by {
    spec votes = votes_of(group, tally.members)
    spec site_votes = votes_of(lost, numbering.names)
    blocks_either_way(tally, blocks, tally.members, group, none, votes)
    more_votes_hold(blocks, votes, spread(site_votes, numbering.numbers))
    turnout_is_in_group(lost, numbering.names)
  }
}

proof fn sites_are_waited_at(
  tally: Tally,
  blocks: Formula,
  sites_block: Formula,
  numbering: SiteNumbers,
  sites: Sites?,
  found: [Int],
  lost: Set<Text>,
) {
  require says_who_wins(blocks, :no, tally, tally.members)
    and numbering.are_of(tally.members, sites)
  require is_by_site(sites_block, blocks, numbering.numbers) and are_enough(found, sites_block)
  require are_names_of(lost, found, numbering.names)
  claim every site in lost { tally.waits_at(site, sites) }

  prove every site in lost { tally.waits_at(site, sites) } by {
    if numbering.names.position(site) is some(number) {
      prove mentions_site(blocks, number, numbering.numbers)
    }
  }
}

proof fn example_blocks(
  tally: Tally,
  blocks: Formula,
  sites_block: Formula,
  numbering: SiteNumbers,
  sites: Sites?,
  found: [Int],
  lost: Set<Text>,
  names: Set<Text>,
) {
  require says_who_wins(blocks, :no, tally, tally.members)
    and numbering.are_of(tally.members, sites)
  require is_by_site(sites_block, blocks, numbering.numbers) and are_enough(found, sites_block)
  require are_names_of(lost, found, numbering.names)
  require every name: Text {
    names.has(name)
      == (tally.members.has(name)
        and tally.reply_of(name) is none
        and lost.has(site_of(name, sites)))
  }

  claim tally.is_blocked_by(as_group(names), none)

  spec votes = votes_of(as_group(names), tally.members)
  spec site_votes = votes_of(as_group(lost), numbering.names)
  prove have_voted(found, site_votes)
  more_votes_hold(blocks, spread(site_votes, numbering.numbers), votes)
  blocks_either_way(tally, blocks, tally.members, as_group(names), none, votes)
}

proof fn veto_is_lone(
  tally: Tally,
  blocks: Formula,
  sites_block: Formula,
  numbering: SiteNumbers,
  sites: Sites?,
  name: Text,
) {
  require says_who_wins(blocks, :no, tally, tally.members)
    and numbering.are_of(tally.members, sites)
  require is_by_site(sites_block, blocks, numbering.numbers)
    and tally.is_minimal_blocker(alone(name))
  claim any site in 0..numbering.names.size { is_lone(sites_block, site, numbering.names.size) }

  if tally.members.position(name) is some(member) {
    spec votes = only(member, tally.members.size)
    spec site = numbering.numbers[member]
    minimal_either_way(tally, blocks, tally.members, alone(name), votes)
    more_votes_hold(blocks, votes, spread(only(site, numbering.names.size), numbering.numbers))
    prove is_lone(sites_block, site, numbering.names.size)
  }
}
