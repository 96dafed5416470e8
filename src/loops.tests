import ./links { laboratory }
import ./measures { Difference }
import ./samples { Sketches, drawn, every_contradiction, measured }

fn triangle(closing: Difference) -> List<Link> {
  [measured("a", "b", 1, 0.5), measured("b", "c", 1, 0.5), measured("a", "c", closing, 0.5)]
}

test "a loop may disagree by exactly its uncertainty, either way, but by no more" {
  expect find_contradiction(triangle(3.5)) is none and find_contradiction(triangle(0.5)) is none
  expect find_contradiction(triangle(3.51))?.disagreement == 1.51
  expect find_contradiction(triangle(0.49))?.uncertainty == 1.5
}

test "two references can contradict each other" {
  evidence = [
    measured(laboratory, "a", 0, 0.2),
    measured(laboratory, "b", 0, 0.2),
    measured("a", "b", 1, 0.5),
  ]
  expect find_contradiction(evidence)?.links.size == 3
}

test "two comparisons contradict each other though each agrees with a vaguer third" {
  evidence = [measured("a", "b", 0, 5), measured("a", "b", 1, 0.1), measured("a", "b", -1, 0.1)]
  expect find_contradiction(evidence)?.disagreement == 2
}

expect find_contradiction([]) is none

test "a contradiction is found whenever there is one" (sketches: Sketches) {
  evidence = drawn(sketches)
  match find_contradiction(evidence) {
    none => expect every_contradiction(evidence).is_empty()
    some(found) => expect every_contradiction(evidence).has(found.links)
  }
}
