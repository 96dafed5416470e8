import ./groups
import ./samples { Sketches, drawn, every_contradiction, measured }

// Tries every set of the links against every loop.
fn plain_diagnosis(evidence: [Link]) -> Diagnosis {
  var sets: List<List<Text>> = [[]]
  for link in evidence {
    sets.append(sets.filter(ids => ids.size < 3).map(ids => ids + [link.measurement]))
  }

  bad_loops = every_contradiction(evidence)
  sets.retain(ids => bad_loops.all(path => path.any(link => ids.has(link.measurement))))
  fewest: Int? = sets.map(ids => ids.size).min()
  sets.retain(ids => ids.size == fewest)

  var suspects = List<Suspect>()
  for measurement in evidence.map(link => link.measurement).sorted() {
    count = sets.count(ids => ids.has(measurement))
    if count > 0 {
      suspects.push(Suspect { measurement, certain: count == sets.size })
    }
  }

  Diagnosis { fewest, suspects }
}

test "the suspects are the ones from trying every set of measurements" (sketches: Sketches) {
  for group in groups.split(drawn(sketches)) { expect diagnose(group) == plain_diagnosis(group) }
}

test "withdrawing a suspect leaves one fewer to withdraw, and no other measurement does" (
  sketches: Sketches,
) {
  for group in groups.split(drawn(sketches)) {
    Diagnosis { fewest, suspects } = diagnose(group)
    before = fewest else continue
    for link in group {
      // What's left may be several groups.
      pieces = groups.split(group.filter(other => other != link))
      after = pieces.sum(piece => diagnose(piece).fewest else panic("it takes no more than before"))
      is_suspect = suspects.any(suspect => suspect.measurement == link.measurement)
      expect after == if is_suspect { before - 1 } else { before }
    }
  }
}

test "a measurement can be certain while the others in its remedies tie" {
  evidence = [
    measured("a", "b", 0, 0.5),
    Link { ..measured("a", "b", 0, 0.5), measurement: "again" },
    Link { ..measured("a", "b", 9, 0.5), measurement: "typo" },
    measured("b", "c", 0, 0.5),
    measured("c", "a", 4, 0.5),
  ]

  diagnosis = diagnose(evidence)
  expect diagnosis.fewest == 2
  expect diagnosis.suspects.map(suspect => "{suspect.measurement} {suspect.certain}")
    == ["b-c false", "c-a false", "typo true"]
}
