// Traces a probe back to the laboratory.
import graph
import json { Json }
import time { Date }
import ./links { Link, Numbering, laboratory, laboratory_number }
import ./measures { Percent, Span }

// The true moisture is the probe's reading plus `offset`, give or take `uncertainty`.
pub data Proposal { offset: Percent, uncertainty: Percent, chain: List<Link> }
pub Proposal is Json

pub fn Proposal.is_traced(self, probe: Str, span: Span) -> Bool {
  links.leads(@chain, laboratory, probe)
    and @chain.all(link => link.can_support(span))
    and @offset == links.total_difference(@chain)
    and @uncertainty == links.total_uncertainty(@chain)
}

// Follows the chain with the least uncertainty, if there's any chain.
pub fn propose(evidence: [Link], probe: Str, span: Span) -> Proposal? {
  claim if result is some(found) {
    found.is_traced(probe, span) and links.is_drawn_from(found.chain, evidence)
  }

  chain = try least_uncertain_chain(evidence.filter(link => link.can_support(span)), probe)
  proposal = Proposal {
    offset: links.total_difference(chain),
    uncertainty: links.total_uncertainty(chain),
    chain,
  }

  if not proposal.is_traced(probe, span) { panic("the search found a broken chain") }
  proposal
}

fn least_uncertain_chain(usable: [Link], probe: Str) -> List<Link>? {
  claim if result is some(chain) { links.is_drawn_from(chain, usable) }

  Numbering { points, ends } = Numbering.of(usable)
  network = graph.Network.undirected(points.size, ends) else panic("every end has a number")
  costs = usable.map(link => u32(link.uncertainty.units))
  path = try network.shortest_path(laboratory_number, try points.get(probe), costs)

  List.filled_by(path.edges.size, step => {
    edge = path.edges[step]
    if ends[edge].0 == path.nodes[step] { usable[edge] } else { usable[edge].reversed() }
  })
}

// `propose` and `is_traced` add up with the same helpers, so this says what those have to give.
pub proof fn totals_are_plain_sums(proposal: Proposal, probe: Str, span: Span) {
  require proposal.is_traced(probe, span)
  claim proposal.offset.units == proposal.chain.sum(link => link.difference.units)
  claim proposal.uncertainty.units == proposal.chain.sum(link => link.uncertainty.units)
}

// If every measurement in a chain is as good as it says, the probe's true offset is within the
// proposal's uncertainty.
pub proof fn uncertainty_is_never_understated(
  proposal: Proposal,
  probe: Str,
  span: Span,
  truth: Map<Text, Percent>,
) {
  require proposal.is_traced(probe, span), truth.get(laboratory) == 0
  require every link in proposal.chain { link.fits(truth) }
  claim truth.get(probe) is some(actual)
    and proposal.offset - proposal.uncertainty <= actual <= proposal.offset + proposal.uncertainty

  links.errors_add_up(proposal.chain, truth)
}

// No day that's corrected, and no comparison in the chain, comes before its reference's certificate
// began or after it ran out.
pub proof fn reference_was_in_calibration(proposal: Proposal, probe: Str, span: Span) {
  require proposal.is_traced(probe, span)
  claim proposal.chain[0].from == laboratory
  claim every date: Date {
    if span.has(date) { proposal.chain[0].dates.has(date) }
  }

  claim every link in proposal.chain {
    if link.from != laboratory and link.to != laboratory {
      proposal.chain[0].dates.from <= link.dates.from <= proposal.chain[0].dates.through
    }
  }
}
