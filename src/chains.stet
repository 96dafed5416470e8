// Traces a probe back to the laboratory.
import graph
import json { Json }
import ./links { Link, Numbering, laboratory, laboratory_number }
import ./measures { Percent, Span }

// The true moisture is the probe's reading plus `offset`, give or take `uncertainty`.
pub data Proposal { offset: Percent, uncertainty: Percent, chain: List<Link> }
pub Proposal is Json

pub fn Proposal.is_traced(self, probe: Str, span: Span) -> Bool {
  links.leads(@chain, laboratory, probe)
    and @chain.all(link => link.can_support(span))
    and @offset == links.total_difference(@chain)
    and @uncertainty == links.total_uncertainty(@chain)
}

// Follows the chain with the least uncertainty, if there's any chain.
pub fn propose(evidence: [Link], probe: Str, span: Span) -> Proposal? {
  claim if result is some(found) { found.is_traced(probe, span) }

  chain = try least_uncertain_chain(evidence.filter(link => link.can_support(span)), probe)
  proposal = Proposal {
    offset: links.total_difference(chain),
    uncertainty: links.total_uncertainty(chain),
    chain,
  }

  if not proposal.is_traced(probe, span) { panic("the search found a broken chain") }
  proposal
}

fn least_uncertain_chain(usable: [Link], probe: Str) -> List<Link>? {
  Numbering { points, ends } = Numbering.of(usable)
  network = graph.Network.undirected(points.size, ends) else panic("every end has a number")
  costs = usable.map(link => u32(link.uncertainty.units))
  path = try network.shortest_path(laboratory_number, try points.get(probe), costs)

  List.filled_by(path.edges.size, step => {
    edge = path.edges[step]
    if ends[edge].0 == path.nodes[step] { usable[edge] } else { usable[edge].reversed() }
  })
}
