// Which links an approval relies on: those of every chain from the laboratory to its probe.
//
// They're found by way of groups, which aren't proved. But a link that's left out has to hang off
// the others at a single point, or not meet them at all. That's quick to check, and a chain or a
// loop that strayed onto such a link could only come back by passing that point twice.
import graph
import ./links { Link, Numbering, laboratory }
import ./loops
import ./groups

// Whether this is a loop that shares a link with any chain from the laboratory to the probe.
pub spec fn is_relied_loop(path: [Link], evidence: [Link], probe: Str) -> Bool {
  loops.is_loop_of(path, evidence)
    and every j in 0..path.size {
      every i in 0..j { path[i].from != path[j].from }
    }
    and any link in path { is_on_a_chain(link, evidence, probe) }
}

pub spec fn is_on_a_chain(link: Link, evidence: [Link], probe: Str) -> Bool {
  any chain: List<Link> {
    is_simple_path(chain, laboratory, probe)
      and links.is_drawn_from(chain, evidence)
      and (chain.has(link) or chain.has(link.reversed()))
  }
}

// Whether the links lead from `start` to `end`, and pass no point twice.
pub spec fn is_simple_path(path: [Link], start: Str, end: Str) -> Bool {
  path.size > 0
    and path[0].from == start
    and path[path.size - 1].to == end
    and every i in 1..path.size { path[i - 1].to == path[i].from }
    and every j in 0..path.size {
      every i in 0..=j { path[i].from != path[j].to }
    }
}

// `chain` is any one chain to the probe.
pub fn relied_on(evidence: [Link], probe: Str, chain: [Link]) -> List<Link> {
  claim every link in result { evidence.has(link) }
  claim every path: List<Link> {
    if is_relied_loop(path, evidence, probe) { loops.is_loop_of(path, result) }
  }

  anchors = find_anchors(evidence, chain)
  if not anchors.account_for(evidence, probe) { panic("a link that was left out is on a chain") }
  prove every path: List<Link> {
    if is_relied_loop(path, evidence, probe) {
      every link in path { anchors.keep(link) }
    }
  } by {
    relied_loop_is_kept(anchors, evidence, probe, path)
  }

  evidence.filter(link => anchors.keep(link))
}

// A point that's on a chain is its own anchor. Any other's is the point that it hangs off, if any.
data Anchors { by_point: Map<Text, Text> }

fn Anchors.is_anchor(self, point: Str) -> Bool { @by_point.get(point) == point }

fn Anchors.keep(self, link: Link) -> Bool { @is_anchor(link.from) and @is_anchor(link.to) }

fn Anchors.account_for(self, evidence: [Link], probe: Str) -> Bool {
  @is_anchor(laboratory)
    and @is_anchor(probe)
    and evidence.all(link => @keep(link) or @by_point.get(link.from) == @by_point.get(link.to))
}

fn find_anchors(evidence: [Link], chain: [Link]) -> Anchors {
  Numbering { points, ends } = Numbering.of(evidence)
  in_chain = Set.of(chain.map(link => link.measurement))
  var on_chains = List.filled(points.size, false)
  for group in groups.split(evidence) {
    if not group.any(link => in_chain.has(link.measurement)) { continue }
    for link in group {
      on_chains[points[link.from]] = true
      on_chains[points[link.to]] = true
    }
  }

  network = graph.Network.undirected(points.size, ends) else panic("every end has a number")
  starts = List.filled_by(points.size, point => point).filter(point => on_chains[point])
  nearest = network.shortest_paths(starts, List.filled(ends.size, u32(1))).starts()
  names = points.keys()
  var by_point = Map<Text, Text>()
  for point, start in nearest {
    if start is some(anchor) { by_point[names[point]] = names[anchor] }
  }

  Anchors { by_point }
}

pub proof fn more_evidence_hides_no_loop(fewer: [Link], more: [Link], probe: Str) {
  require every link in fewer { more.has(link) }
  claim every path: List<Link> {
    if is_relied_loop(path, fewer, probe) { is_relied_loop(path, more, probe) }
  }

  prove every path: List<Link> {
    if links.is_drawn_from(path, fewer) { links.is_drawn_from(path, more) }
  }
}

proof fn relied_loop_is_kept(anchors: Anchors, evidence: [Link], probe: Str, path: [Link]) {
  require anchors.account_for(evidence, probe), is_relied_loop(path, evidence, probe)
  claim every link in path { anchors.keep(link) }

  prove every chain: List<Link> {
    if is_simple_path(chain, laboratory, probe) and links.is_drawn_from(chain, evidence) {
      every link in chain { anchors.keep(link) }
    }
  } by {
    path_is_kept(anchors, evidence, chain, laboratory, probe)
  }

  // The rest of the loop is a path between the two ends of the link that it shares with a chain.
  if path.size > 1 and path.find_where(link => anchors.keep(link)) is some(at) {
    rest = path[at + 1..] + path[..at]
    path_is_kept(anchors, evidence, rest, path[at].to, path[at].from)
    prove every i in 0..at { path[i] == rest[path.size - at - 1 + i] }
    prove every i in at + 1..path.size { path[i] == rest[i - at - 1] }
  }
}

proof fn path_is_kept(anchors: Anchors, evidence: [Link], path: [Link], start: Str, end: Str) {
  require every link in evidence {
    anchors.keep(link) or anchors.by_point.get(link.from) == anchors.by_point.get(link.to)
  }

  require is_simple_path(path, start, end), links.is_drawn_from(path, evidence)
  require anchors.is_anchor(start), anchors.is_anchor(end)
  claim every link in path { anchors.keep(link) }

  // Had its first link been left out, it would hang off `start` all the way to its end.
  if not anchors.keep(path[0]) {
    prove every i in 0..path.size { anchors.by_point.get(path[i].to) == start }
  }

  if path.size > 1 { path_is_kept(anchors, evidence, path[1..], path[0].to, end) }
}
