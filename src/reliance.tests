import ./samples { Sketches, drawn, every_path, measured, point_names }

test "the links relied on are those of every chain, whichever one was chosen" (sketches: Sketches) {
  evidence = drawn(sketches)
  for probe in point_names[1..] {
    all_chains = every_path(evidence, laboratory, probe)
    used = all_chains.flat_map(chain => chain.map(link => link.measurement))
    expected = evidence.filter(link => used.has(link.measurement))
    for chain in all_chains { expect relied_on(evidence, probe, chain) == expected }
  }
}

test "the check refuses anchors that leave out a second way to the probe" {
  evidence = [
    measured(laboratory, "a", 0, 1),
    measured(laboratory, "b", 0, 1),
    measured("b", "a", 0, 1),
    measured("a", "beyond", 0, 1),
    measured("far", "away", 0, 1),
  ]

  var anchors = find_anchors(evidence, evidence[..1])
  expect anchors.account_for(evidence, "a")
  expect not anchors.account_for(evidence, "beyond") and not anchors.account_for(evidence, "far")

  anchors.by_point["b"] = each(laboratory, "a")
  expect not anchors.account_for(evidence, "a")
}
