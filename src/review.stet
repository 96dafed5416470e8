// Decides whether the evidence supports an offset for a probe. Throughout, each probe is taken to
// have one offset for the whole span.
import json { Json }
import ./chains { Proposal }
import ./links { Link }
import ./loops { Contradiction }
import ./measures { Span }
import ./groups
import ./reliance

pub type Review = supported(Proposal) | contradicted(Blocked) | no_chain
pub Review is Json { tag = :member("verdict") }

pub data Blocked { proposal: Proposal, contradiction: Contradiction }

// `evidence` is every standing measurement whose dates overlap the span.
pub fn assess(evidence: [Link], probe: Str, span: Span) -> Review {
  claim if result is :supported(supported) {
    supported.is_traced(probe, span) and links.is_drawn_from(supported.chain, evidence)
  }

  claim if result is :supported(_) {
    every path: List<Link> {
      if reliance.is_relied_loop(path, evidence, probe) { loops.agrees(path) }
    }
  }

  // Nobody is sent to look for a mistake that isn't there.
  claim if result is :contradicted(Blocked { contradiction, .. }) {
    loops.is_loop_of(contradiction.links, evidence) and not loops.agrees(contradiction.links)
  }

  proposal = chains.propose(evidence, probe, span) else return :no_chain
  match loops.find_contradiction(reliance.relied_on(evidence, probe, proposal.chain)) {
    some(contradiction) => :contradicted(Blocked { proposal, contradiction })
    none => :supported(proposal)
  }
}

// One loop from each group that has a contradiction. Once that's resolved, the next one shows.
pub fn contradictions(evidence: [Link]) -> List<Contradiction> {
  groups.split(evidence).filter_map(group => loops.find_contradiction(group))
}
