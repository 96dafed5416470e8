// Splits the evidence into groups, which graph theory calls biconnected components. Two links are
// in the same group if some loop passes through both.
//
// So every loop lies within one group. And every chain to a probe passes through the same groups,
// each of whose links is on one of those chains.
import graph
import ./links { Link, Numbering }

pub fn split(evidence: [Link]) -> List<List<Link>> {
  Numbering { points, ends } = Numbering.of(evidence)
  network = graph.Network.undirected(points.size, ends) else panic("every end has a number")
  islands = network.graph.connected_components()
  roots = List.filled_by(points.size, point => Int(islands.root_of(point)))
  forest = network.shortest_paths(roots, List.filled(ends.size, u32(1)))

  // A link that's outside the forest closes a loop with it, which is found by climbing from both
  // of its ends until they meet. The groups on the way then merge. Each is crossed in one jump, to
  // its point that's nearest the root, so that a long loop isn't climbed again for every link.
  var joined = graph.UnionFind.new(), tops = Map<Size, Int>()
  for edge, (from, to) in ends {
    var lower = from, upper = to, crossed = List<Size>()
    while lower != upper {
      if depth(forest, lower) < depth(forest, upper) { swap(edit lower, edit upper) }
      (parent, branch) = forest.last_step(lower) else panic("the ends meet at or below their root")
      group = joined.find(branch)
      crossed.push(group)
      lower = tops.get(group) else parent
    }

    for group in crossed { _ = joined.union(edge, group) }
    tops[joined.find(edge)] = lower
  }

  var by_label = Map<Size, List<Link>>()
  for edge, link in evidence { by_label.get_or_insert(joined.find(edge), []).push(link) }
  by_label.values()
}

fn depth(forest: graph.ShortestPaths, point: Size) -> Int {
  forest.cost(point) else panic("every island has a root")
}
