import ./links { laboratory }
import ./samples {
  Sketches, days, drawn, every_contradiction, every_loop, every_path, measured, point_names, span,
}

test "a loop blocks the probes on it and beyond it, but not those before it or beside it" {
  evidence = [
    measured(laboratory, "ref", 0, 0.2),
    measured("ref", "beside", 1, 0.5),
    measured("ref", "a", 1, 0.5),
    measured("a", "b", 1, 0.5),
    measured("b", "ref", 1, 0.5),
    measured("b", "beyond", 1, 0.5),
  ]

  for probe in ["a", "b", "beyond"] { expect assess(evidence, probe, span) is :contradicted(_) }
  for probe in ["ref", "beside"] { expect assess(evidence, probe, span) is :supported(_) }
}

test "stretching a span past a reference's expiry doesn't hide its disagreement" {
  evidence = [
    measured(laboratory, "ref", 0, 0.2),
    Link { ..measured(laboratory, "expiring", 0, 0.2), dates: days(1, 19) },
    measured("ref", "a", 1, 0.5),
    measured("expiring", "a", 5, 0.5),
  ]

  expect assess(evidence, "a", days(10, 20)) is :contradicted(_)
}

test "the verdict is the one from trying every chain and every loop" (sketches: Sketches) {
  evidence = drawn(sketches)
  bad_loops = every_contradiction(evidence)
  expect contradictions(evidence).is_empty() == bad_loops.is_empty()

  for probe in point_names[1..] {
    used =
      every_path(evidence, laboratory, probe).flat_map(chain => chain.map(it => it.measurement))
    blocking = bad_loops.filter(path => path.any(link => used.has(link.measurement)))
    match assess(evidence, probe, span) {
      :no_chain => expect used.is_empty()
      :contradicted(blocked) => expect blocking.has(blocked.contradiction.links)
      :supported(_) => expect not used.is_empty() and blocking.is_empty()
    }
  }
}

fn shares_a_link(path: [Link], other: [Link]) -> Bool {
  path.any(link => other.any(it => it.measurement == link.measurement))
}

test "each group of interlocking loops that disagrees is listed once" (sketches: Sketches) {
  evidence = drawn(sketches)
  (listed, all_loops) = (contradictions(evidence), every_loop(evidence))
  bad_loops = every_contradiction(evidence)
  for link in evidence {
    if not bad_loops.any(path => shares_a_link(path, [link])) { continue }
    group = all_loops.filter(path => shares_a_link(path, [link]))
    expect listed.count(found => group.any(path => shares_a_link(path, found.links))) == 1
  }
}
