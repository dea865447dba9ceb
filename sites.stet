// Groups the members that fail together, such as those in one rack.

part of quorum

// Each member's site, by the member's name. Entries for strangers are ignored.
pub type Sites = Map<Text, Text>

pub type SiteError = no_site(Text)

SiteError is Shown {
  fn text(self) -> Text {
    match self {
      :no_site(name) => "{name} is a member, but has no site"
    }
  }
}

// If no sites are given, each member counts as a site of its own.
pub spec fn site_of(name: Text, sites: Sites?) -> Text { sites?.get(name) else name }

pub spec fn has_site(name: Text, sites: Sites?) -> Bool {
  sites is none or sites?.get(name) is not none
}

pub spec fn has_sites(rule: Rule, sites: Sites?) -> Bool {
  every name: Text {
    if appears_in(name, rule) { has_site(name, sites) }
  }
}

pub spec fn are_within(group: Group, lost: Group, sites: Sites?) -> Bool {
  every name: Text {
    if group.has(name) { lost.has(site_of(name, sites)) }
  }
}

// Whether an example with these members names just their sites, and is as large as its number says.
pub spec fn is_counted(number: Int, names: Set<Text>, named: Set<Text>, sites: Sites?) -> Bool {
  if sites is none { return number == names.size and named.is_empty() }
  number == named.size
    and are_within(as_group(names), as_group(named), sites)
    and every site in named {
      any name in names { site_of(name, sites) == site }
    }
}

// A site's number is its position in `names`, and `numbers` has one for each member.
data SiteNumbers { names: Set<Text>, numbers: List<Int> }

spec fn SiteNumbers.are_of(self, numbered: Set<Text>, sites: Sites?) -> Bool {
  @names.size <= @numbers.size
    and @numbers.size == numbered.size
    and every member, number in @numbers {
      0 <= number < @names.size and @names.key_at(number) == site_of(numbered.key_at(member), sites)
    }
}

// Numbers the sites in the order that they first appear among these members.
fn number_sites(numbered: Set<Text>, sites: Sites?) -> SiteNumbers fails SiteError {
  claim succeeds == every name in numbered { has_site(name, sites) }
  claim if succeeds { result.are_of(numbered, sites) }

  given = sites else return SiteNumbers {
    names: numbered,
    numbers: List.filled_by(numbered.size, member => member),
  }

  var names = Set<Text>(), numbers = List<Int>()
  for member in 0..numbered.size {
    invariant numbers.size == member and names.size <= member

    name = numbered.key_at(member)
    site = given.get(name) else fail :no_site(name)
    names.add(site)
    numbers.push(names.position(site) else never)
  }

  SiteNumbers { names, numbers }
}

// The sites that these members are at, in the order of their numbers.
fn SiteNumbers.sites_of(
  self,
  names: Set<Text>,
  numbered: Set<Text>,
  sites: ProofOnly<Sites?>,
) -> Set<Text> {
  proved require @are_of(numbered, sites) and numbered.has_all(names)
  claim every name in names { result.has(site_of(name, sites)) }
  claim every site in result {
    any name in names { site_of(name, sites) == site }
  }

  claim if sites is none { result.size == names.size }

  numbers = names.keys().map(name => @numbers[numbered.position(name) else never])

  found = names_of(numbers, @names)
  prove if sites is none { names.size <= found.size }

  found
}
