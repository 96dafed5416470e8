// Finds the fewest measurements whose withdrawal would leave no loop that disagrees.
//
// A remedy has to break every such loop. So the search takes one, tries withdrawing each of its
// measurements, and goes on with a loop that's still unbroken. Looking for a loop is the slow part,
// so it keeps those that it has found, and only looks for another once they're all broken.
import ./links { Link }
import ./loops

const max_size = 3

// A measurement that's in some remedy. It's `certain` if it's in every one.
pub data Suspect { measurement: Text, certain: Bool }

// `fewest` is the size of a remedy. If that's over `max_size`, it's none and there are no suspects.
pub data Diagnosis { fewest: Int?, suspects: List<Suspect> }

// The suspects are sorted by id, which is the order in which they were recorded.
pub fn diagnose(mesh: [Link]) -> Diagnosis {
  found = every_remedy(mesh)
  ids = Set.of(found.flat_map(remedy => remedy))
  Diagnosis {
    fewest: found.first()?.size,
    suspects: ids.keys().sorted().map(id => {
      Suspect { measurement: id, certain: found.all(remedy => remedy.has(id)) }
    }),
  }
}

// Measurement ids.
type Remedy = List<Text>

// It's empty if they're too large. The same one may be listed in several orders.
fn every_remedy(mesh: [Link]) -> List<Remedy> {
  var search = Search {}
  for size in 0..=max_size {
    found = search.complete(mesh, [], size)
    if not found.is_empty() { return found }
  }

  []
}

// The measurements of each disagreeing loop that has been found.
type Search { bad_loops: List<Set<Text>> = [] }

// The ways to clear the mesh by withdrawing these, and up to `more` others.
fn Search.complete(edit self, mesh: [Link], withdrawn: [Text], more: Int) -> List<Remedy> {
  at = @unbroken_loop(mesh, withdrawn) else return [copy withdrawn]
  var found = List<Remedy>()
  if more == 0 { return found }

  // allow(may-not-terminate): `more` counts down from `max_size`.
  for id in @bad_loops[at].keys() { found.append(@complete(mesh, withdrawn + [id], more - 1)) }
  found
}

// Returns its place in `bad_loops`.
fn Search.unbroken_loop(edit self, mesh: [Link], withdrawn: [Text]) -> Size? {
  known = @bad_loops.find_where(ids => not withdrawn.any(id => ids.has(id)))
  if known is not none { return known }

  found = try loops.find_contradiction(mesh.filter(link => not withdrawn.has(link.measurement)))
  @bad_loops.push(Set.of(found.links.map(link => link.measurement)))
  @bad_loops.size - 1
}
