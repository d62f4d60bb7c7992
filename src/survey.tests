import ./sketches { survey_of }

test "small fragments are counted as noise, and one of the smallest size is kept" {
  survey = survey_of("#..##.#_ ....#... | .......# ##..#...", smallest: 3)
  expect survey.totals()
    == Totals { kept: Count { fragments: 2, cells: 7 }, noise: Count { fragments: 1, cells: 2 } }
  expect survey.kept_fragments() == [
    Fragment {
      number: 1,
      size: 4,
      first: Cell { x: 3, y: 0, z: 0 },
      last: Cell { x: 4, y: 1, z: 1 },
    },
    Fragment {
      number: 2,
      size: 3,
      first: Cell { x: 0, y: 0, z: 0 },
      last: Cell { x: 1, y: 1, z: 1 },
    },
  ]
}

test "a block with no bone has no fragments" {
  survey = survey_of(".. ._")
  nothing = Count { fragments: 0, cells: 0 }
  expect survey.totals() == Totals { kept: nothing, noise: nothing }
  expect survey.kept_fragments().is_empty()
}
