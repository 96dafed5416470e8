// Finds a loop of measurements that disagrees by more than its uncertainty.
//
// There can be exponentially many loops, and trying only a spanning tree's would miss some. But
// each link bounds the difference of two offsets, and such bounds can all be met unless they have
// a negative cycle. So Bellman-Ford gives either offsets that fit every link, or a loop to show.
import graph
import json { Json }
import ./links { Link, Numbering }
import ./measures { Percent }

// Going round `links` should add up to 0, and is out by `disagreement`.
pub data Contradiction { disagreement: Percent, uncertainty: Percent, links: List<Link> }
pub Contradiction is Json

pub fn find_contradiction(evidence: [Link]) -> Contradiction? {
  claim if result is none {
    every path: List<Link> {
      if is_loop_of(path, evidence) { agrees(path) }
    }
  }

  claim if result is some(found) {
    is_loop_of(found.links, evidence) and not agrees(found.links)
  }

  match reconcile(evidence) {
    :offsets(offsets) => {
      if not evidence.all(link => link.fits(offsets)) { panic("the offsets don't fit a link") }
      prove every path: List<Link> {
        if is_loop_of(path, evidence) { agrees(path) }
      } by {
        fitting_loops_agree(path, evidence, offsets)
      }

      none
    }
    :cycle(path) => {
      disagreement = links.total_difference(path).abs()
      uncertainty = links.total_uncertainty(path)
      if not is_loop(path) or disagreement <= uncertainty {
        panic("the cycle isn't a contradiction")
      }

      Contradiction { disagreement, uncertainty, links: path }
    }
  }
}

fn is_loop(path: [Link]) -> Bool {
  path.size > 0 and links.leads(path, path[0].from, path[0].from)
}

type Reconciled = offsets(Map<Text, Percent>) | cycle(List<Link>)

fn reconcile(evidence: [Link]) -> Reconciled {
  claim if result is :cycle(path) { links.is_drawn_from(path, evidence) }

  both_ways = evidence + evidence.map(link => link.reversed())
  Numbering { points, ends } = Numbering.of(both_ways)
  network = graph.Network.from_edges(points.size, ends) else panic("every end has a number")
  bounds = both_ways.map(link => i32((link.difference + link.uncertainty).units))

  paths = network.bellman_ford(List.filled_by(points.size, point => point), bounds) catch cycle {
    return :cycle(cycle.edges.map(edge => both_ways[edge]))
  }

  var offsets = Map<Text, Percent>()
  for name, point in points {
    offsets[name] = Percent.units(paths.cost(point) else panic("every point is a start"))
  }

  :offsets(offsets)
}

pub spec fn is_loop_of(path: [Link], evidence: [Link]) -> Bool {
  path.size > 0
    and path[path.size - 1].to == path[0].from
    and every i in 1..path.size { path[i - 1].to == path[i].from }
    and links.is_drawn_from(path, evidence)
}

pub spec fn agrees(path: [Link]) -> Bool {
  path.sum(link => link.difference.units).abs() <= path.sum(link => link.uncertainty.units)
}

// This also means that measurements which are as good as they say never contradict each other.
pub proof fn fitting_loops_agree(path: [Link], evidence: [Link], offsets: Map<Text, Percent>) {
  require every link in evidence { link.fits(offsets) }
  claim if is_loop_of(path, evidence) { agrees(path) }

  if is_loop_of(path, evidence) { links.errors_add_up(path, offsets) }
}
