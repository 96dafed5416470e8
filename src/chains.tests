import ./samples { Sketches, days, drawn, every_path, measured, point_names, span }

test "differences and uncertainties add up, whichever way round a comparison was recorded" {
  evidence = [
    measured("b", "a", 2, 0.5),
    measured(laboratory, "ref", -0.3, 0.2),
    measured("ref", "a", 1, 0.4),
  ]
  proposal = propose(evidence, "b", span) else panic("there's a chain")
  expect proposal.offset == -1.3 and proposal.uncertainty == 1.1
  expect proposal.chain.map(link => link.to) == ["ref", "a", "b"]
}

fn is_traceable(calibrated: Span, compared_on: Int) -> Bool {
  evidence = [
    Link { ..measured(laboratory, "ref", 0, 0.2), dates: calibrated },
    Link { ..measured("ref", "a", 1, 0.5), dates: days(compared_on, compared_on) },
  ]

  propose(evidence, "a", days(10, 20)) is not none
}

test "the calibration has to last for the whole span" {
  expect is_traceable(days(10, 20), 15)
  expect not is_traceable(days(11, 20), 15) and not is_traceable(days(10, 19), 15)
}

test "a comparison has to be made within the span" {
  expect is_traceable(days(1, 31), 10) and is_traceable(days(1, 31), 20)
  expect not is_traceable(days(1, 31), 9) and not is_traceable(days(1, 31), 21)
}

test "the check refuses a gap, a wrong end, wrong dates and wrong totals" {
  (first, second) = (measured(laboratory, "ref", 1, 1), measured("ref", "a", 1, 1))
  good = Proposal { offset: 2, uncertainty: 2, chain: [first, second] }
  expect good.is_traced("a", span)
  expect not good.is_traced("b", span) and not good.is_traced("a", days(1, 2))

  for bad in [
    Proposal { ..good, chain: [first, measured("b", "a", 1, 1)] },
    Proposal { ..good, chain: [measured("b", "ref", 1, 1), second] },
    Proposal { ..good, offset: 1 },
    Proposal { ..good, uncertainty: 1.99 },
    Proposal { offset: 0, uncertainty: 0, chain: [] },
  ] {
    expect not bad.is_traced("a", span)
  }
}

test "a chain is found whenever there is one, and none is less uncertain" (sketches: Sketches) {
  evidence = drawn(sketches)
  for probe in point_names[1..] {
    candidates = every_path(evidence, laboratory, probe)
    match propose(evidence, probe, span) {
      none => expect candidates.is_empty()
      some(proposal) => {
        expect candidates.has(proposal.chain)
        expect candidates.all(chain => chain.sum(link => link.uncertainty) >= proposal.uncertainty)
      }
    }
  }
}
