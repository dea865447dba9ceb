// Turns the searches' numbers back into names. The number of a member or a site is its position in
// a Set of their names.

part of quorum

spec fn are_names_of(names: Set<Text>, numbers: [Int], numbered: Set<Text>) -> Bool {
  every name: Text {
    names.has(name) == (numbered.position(name) is some(number) and numbers.has(number))
  }
}

spec fn is_same_group(group: Group, votes: [Bool], numbered: Set<Text>) -> Bool {
  votes.size == numbered.size and every name: Text {
    group.has(name) == (numbered.position(name) is some(number) and votes[number])
  }
}

// The names that have these numbers, in the order of their numbers.
fn names_of(numbers: [Int], numbered: Set<Text>) -> Set<Text> {
  proved require every number in numbers { 0 <= number < numbered.size }
  claim are_names_of(result, numbers, numbered) and result.size <= numbers.size

  var names = Set<Text>()
  for number in numbers.sorted() { names.add(numbered.key_at(number)) }
  names
}

// The same for a group that's given as a vote for each number, which needs no sort.
fn names_of_votes(votes: [Bool], numbered: Set<Text>) -> Set<Text> {
  proved require votes.size == numbered.size
  claim is_same_group(as_group(result), votes, numbered)

  var names = Set<Text>()
  for number, has_voted in votes {
    if has_voted { names.add(numbered.key_at(number)) }
  }

  names
}

spec fn are_same_groups(groups: [Set<Text>], votes: [[Bool]], numbered: Set<Text>) -> Bool {
  groups.size == votes.size
    and every at, group in groups { is_same_group(as_group(group), votes[at], numbered) }
}

fn names_of_groups(found: MinimalGroups, numbered: Set<Text>) -> List<Set<Text>> {
  proved require every number in found.lone { 0 <= number < numbered.size }
  proved require every votes in found.others { votes.size == numbered.size }
  claim are_same_groups(result, found.as_votes(numbered.size), numbered)

  found.lone.map(number => names_of([number], numbered))
    + found.others.map(votes => names_of_votes(votes, numbered))
}

// Puts some of a rule's members in the order that they first appear in it.
fn Rule.in_order(self, names: Set<Text>) -> Set<Text> {
  claim names.has_all(result)
  claim if satisfies(as_group(names), self) { satisfies(as_group(result), self) }

  ordered = @members().intersection(names)
  proof larger_group_satisfies(self, as_group(names), as_group(ordered))
  ordered
}
