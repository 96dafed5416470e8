// Finds a group's suspects, which are the measurements in its remedies. A remedy is a smallest set
// of them whose withdrawal would leave no loop that disagrees.
//
// A remedy has to break every such loop. So the search takes one, tries withdrawing each of its
// measurements, and goes on with a loop that's still unbroken. Looking for a loop is the slow part,
// so it keeps those that it has found, and only looks for another once they're all broken.
import ./links { Link }
import ./loops

const max_size = 3

// A measurement that's in some remedy. It's `certain` if it's in every one.
pub data Suspect { measurement: Text, certain: Bool }

// `fewest` is the size of a remedy. If that's over `max_size`, it's none and there are no suspects.
pub data Diagnosis { fewest: Int?, suspects: List<Suspect> }

// The suspects are sorted by id, which is the order in which they were recorded.
pub fn diagnose(group: [Link]) -> Diagnosis {
  // These say 3, as README.md does, and not `max_size`, so that a slip in that fails their proof.
  claim match result.fewest {
    some(size) => size <= 3 and any ids: List<Text> { is_remedy(ids, group) and ids.size == size }
    none => result.suspects.size == 0 and every ids: List<Text> {
      if clears(ids, group) { ids.size > 3 }
    }
  }

  claim every suspect in result.suspects {
    any ids: List<Text> { is_remedy(ids, group) and ids.has(suspect.measurement) }
      and suspect.certain == every ids: List<Text> {
        if is_remedy(ids, group) { ids.has(suspect.measurement) }
      }
  }

  claim every ids: List<Text> {
    if is_remedy(ids, group) and ids.size <= 3 {
      every id in ids {
        any suspect in result.suspects { suspect.measurement == id }
      }
    }
  }

  claim every j in 0..result.suspects.size {
    every i in 0..j {
      result.suspects[i].measurement < result.suspects[j].measurement
    }
  }

  found = every_remedy(group)
  named = Set.of(found.flat_map(remedy => remedy))
  prove every id: Text {
    named.has(id) == any remedy in found { remedy.has(id) }
  }

  in_order = named.keys().sorted()
  prove every id: Text { in_order.has(id) == named.has(id) }
  suspects = in_order.map(id => {
    Suspect { measurement: id, certain: found.all(remedy => remedy.has(id)) }
  })

  Diagnosis { fewest: found.first()?.size, suspects }
}

// Measurement ids.
type Remedy = List<Text>

// It's empty if they're too large. The same one may be listed in several orders.
fn every_remedy(group: [Link]) -> List<Remedy> {
  claim every ids in result { is_remedy(ids, group) and ids.size <= max_size }
  claim every ids: List<Text> {
    if clears(ids, group) and ids.size <= max_size { result.size > 0 }
  }

  claim every ids: List<Text> {
    if is_remedy(ids, group) and ids.size <= max_size {
      any listed in result { is_within(listed, ids) and is_within(ids, listed) }
    }
  }

  var search = Search {}
  for size in 0..max_size + 1 {
    invariant every ids: List<Text> {
      if clears(ids, group) { ids.size >= size }
    }

    found = search.complete(group, [], size)
    prove every ids: List<Text> {
      if clears(ids, group) and ids.size <= size { has_part_of(found, ids) }
    } by {
      prove can_reach(ids, group, [], size)
    }

    prove every ids: List<Text> {
      every listed in found {
        if is_remedy(ids, group) and is_within(listed, ids) { is_within(ids, listed) }
      }
    } by {
      remedy_has_none_to_spare(ids, listed, group)
    }

    if not found.is_empty() { return found }
  }

  []
}

// The measurements of each disagreeing loop that has been found.
type Search { bad_loops: List<Set<Text>> = [] }

// The ways to clear the group by withdrawing these, and up to `more` others.
fn Search.complete(edit self, group: [Link], withdrawn: [Text], more: Int) -> List<Remedy> {
  proved require @is_for(group), more >= 0
  claim @is_for(group)
  claim every ids in result { clears(ids, group) and ids.size <= withdrawn.size + more }
  claim every goal: List<Text> {
    if can_reach(goal, group, withdrawn, more) { has_part_of(result, goal) }
  }

  at = @unbroken_loop(group, withdrawn) else return [copy withdrawn]
  var found = List<Remedy>()
  if more == 0 { return found }

  choices = @bad_loops[at].keys()
  for tried, id in choices {
    invariant @is_for(group)
    invariant every ids in found { clears(ids, group) and ids.size <= withdrawn.size + more }
    invariant every goal: List<Text> {
      if can_reach(goal, group, withdrawn, more)
          and any choice in choices[..tried] { goal.has(choice) } {
        has_part_of(found, goal)
      }
    }

    next = withdrawn + [id]
    prove every goal: List<Text> {
      if can_reach(goal, group, withdrawn, more) and goal.has(id) {
        can_reach(goal, group, next, more - 1)
      }
    } by {
      one_fewer_is_missing(goal, withdrawn, id)
    }

    // allow(may-not-terminate): `more` counts down from `max_size`.
    found.append(@complete(group, next, more - 1))
  }

  found
}

// Returns its place in `bad_loops`.
fn Search.unbroken_loop(edit self, group: [Link], withdrawn: [Text]) -> Size? {
  proved require @is_for(group)
  claim @is_for(group)
  claim match result {
    some(at) => at < @bad_loops.size and every id in withdrawn { not @bad_loops[at].has(id) }
    none => clears(withdrawn, group)
  }

  known = @bad_loops.find_where(ids => not withdrawn.any(id => ids.has(id)))
  if known is not none { return known }

  found = try loops.find_contradiction(group.filter(link => not withdrawn.has(link.measurement)))
  @bad_loops.push(Set.of(found.links.map(link => link.measurement)))
  @bad_loops.size - 1
}

// Whether anything that clears the group has to break each loop that has been found.
spec fn Search.is_for(self, group: [Link]) -> Bool {
  every bad_loop in @bad_loops {
    every ids: List<Text> {
      if clears(ids, group) {
        any id in ids { bad_loop.has(id) }
      }
    }
  }
}

// Whether withdrawing these would leave no loop that disagrees.
spec fn clears(ids: [Text], group: [Link]) -> Bool {
  every path: List<Link> {
    if loops.is_loop_of(path, group) and not loops.agrees(path) {
      any link in path { ids.has(link.measurement) }
    }
  }
}

spec fn is_remedy(ids: [Text], group: [Link]) -> Bool {
  clears(ids, group) and every other: List<Text> {
    if clears(other, group) { ids.size <= other.size }
  }
}

spec fn is_within(ids: [Text], others: [Text]) -> Bool {
  every id in ids { others.has(id) }
}

// Whether `goal` clears the group, and is `withdrawn` with up to `more` others.
spec fn can_reach(goal: [Text], group: [Link], withdrawn: [Text], more: Int) -> Bool {
  clears(goal, group) and is_within(withdrawn, goal) and missing(goal, withdrawn) <= more
}

spec fn missing(goal: [Text], withdrawn: [Text]) -> Int { goal.count(id => not withdrawn.has(id)) }

spec fn has_part_of(found: [Remedy], goal: [Text]) -> Bool {
  any ids in found { is_within(ids, goal) }
}

// Withdrawing a suspect is never wasted: the rest of its remedy is a remedy for what's left.
pub proof fn withdrawal_leaves_one_fewer(
  remedy: List<Text>,
  at: Size,
  group: [Link],
  left: [Link],
) {
  require is_remedy(remedy, group), at < remedy.size
  require every link: Link {
    left.has(link) == (group.has(link) and link.measurement != remedy[at])
  }

  claim is_remedy(remedy[..at] + remedy[at + 1..], left)

  (suspect, rest) = (remedy[at], remedy[..at] + remedy[at + 1..])

  prove every other: List<Text> {
    if clears(other, left) { rest.size <= other.size }
  } by {
    prove clears(other + [suspect], group)
  }
}

proof fn one_fewer_is_missing(goal: [Text], withdrawn: [Text], id: Text) {
  require not withdrawn.has(id)
  claim missing(goal, withdrawn + [id]) + (if goal.has(id) { 1 } else { 0 })
    <= missing(goal, withdrawn)

  if goal.size > 0 { one_fewer_is_missing(goal[..goal.size - 1], withdrawn, id) }
}

proof fn remedy_has_none_to_spare(remedy: List<Text>, part: [Text], group: [Link]) {
  require is_remedy(remedy, group), clears(part, group), is_within(part, remedy)
  claim is_within(remedy, part)

  if remedy.find_where(id => not part.has(id)) is some(at) {
    rest = remedy[..at] + remedy[at + 1..]
    prove is_within(part, rest)
  }
}
