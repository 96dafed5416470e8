import ./samples { Sketches, drawn, every_loop }

fn has_both(links: [Link], first: Link, second: Link) -> Bool {
  links.any(link => link.measurement == first.measurement)
    and links.any(link => link.measurement == second.measurement)
}

test "two links share a group just when they share a loop" (sketches: Sketches) {
  evidence = drawn(sketches)
  (found, all_loops) = (split(evidence), every_loop(evidence))
  expect found.sum(group => group.size) == evidence.size

  for at, first in evidence {
    for second in evidence[..at] {
      expect found.any(group => has_both(group, first, second))
        == all_loops.any(path => has_both(path, first, second))
    }
  }
}
