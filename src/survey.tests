fn new_survey(offset: Reading) -> Survey {
  Survey(Header {
    name: "bar",
    date: time.Date { year: 2020, month: 5, day: 1 },
    quality: :b,
    offset,
  })
}

test "each cell keeps its shallowest sounding, at the common water level" {
  var survey = new_survey(-1.1)
  survey.add_sounding(Point { east: 0, north: 0 }, 5.3)
  survey.add_sounding(Point { east: 9.99, north: 9.99 }, 4.35)
  survey.add_sounding(Point { east: 5, north: 5 }, 4.35)
  survey.add_sounding(Point { east: 10, north: 0 }, 1)
  survey.add_sounding(Point { east: -0.01, north: -10 }, 7)

  expect survey.soundings == Map.of_pairs([
    (
      Cell { column: 0, row: 0 },
      Sounding { position: Point { east: 9.99, north: 9.99 }, depth: 3.25 },
    ),
    (Cell { column: 1, row: 0 }, Sounding { position: Point { east: 10, north: 0 }, depth: -0.1 }),
    (
      Cell { column: -1, row: -1 },
      Sounding { position: Point { east: -0.01, north: -10 }, depth: 5.9 },
    ),
  ])
}

test "coverage ends at the block's edges" {
  var survey = new_survey(0)
  block = Block.between(Point { east: -10, north: 20 }, Point { east: 10, north: 30 })
  survey.add_coverage(block else panic("those are corners of cells"))
  expect survey.coverage == Set.of([Cell { column: -1, row: 2 }, Cell { column: 0, row: 2 }])
}
