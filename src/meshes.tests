import ./samples { Sketches, drawn, every_loop }

fn has_both(group: [Link], first: Link, second: Link) -> Bool {
  group.any(link => link.measurement == first.measurement)
    and group.any(link => link.measurement == second.measurement)
}

test "two links share a mesh just when they share a loop" (sketches: Sketches) {
  evidence = drawn(sketches)
  (found, all_loops) = (split(evidence), every_loop(evidence))
  expect found.sum(mesh => mesh.size) == evidence.size

  for at, first in evidence {
    for second in evidence[..at] {
      expect found.any(mesh => has_both(mesh, first, second))
        == all_loops.any(path => has_both(path, first, second))
    }
  }
}
