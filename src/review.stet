// Decides whether the evidence supports an offset for a probe. Throughout, each probe is taken to
// have one offset for the whole span.
import json { Json }
import ./chains { Proposal }
import ./links { Link }
import ./loops { Contradiction }
import ./measures { Span }
import ./meshes

pub type Review = supported(Proposal) | contradicted(Blocked) | no_chain
pub Review is Json { tag = :member("verdict") }

pub data Blocked { proposal: Proposal, contradiction: Contradiction }

// `evidence` is every standing measurement whose dates overlap the span.
pub fn assess(evidence: [Link], probe: Str, span: Span) -> Review {
  claim if result is :supported(supported) {
    supported.is_traced(probe, span) and links.is_drawn_from(supported.chain, evidence)
  }

  proposal = chains.propose(evidence, probe, span) else return :no_chain
  match loops.find_contradiction(relied_on(evidence, proposal.chain)) {
    some(contradiction) => :contradicted(Blocked { proposal, contradiction })
    none => :supported(proposal)
  }
}

// The links of this chain, and of every other way from the laboratory to the same probe.
fn relied_on(evidence: [Link], chain: [Link]) -> List<Link> {
  in_chain = Set.of(chain.map(link => link.measurement))
  meshes.split(evidence).filter(mesh => mesh.any(link => in_chain.has(link.measurement))).join([])
}

// One loop from each mesh that has a contradiction. Once that's resolved, the next one shows.
pub fn contradictions(evidence: [Link]) -> List<Contradiction> {
  meshes.split(evidence).filter_map(mesh => loops.find_contradiction(mesh))
}
