import ./samples { bay, polygon }

fn score(seen: F64, dives: Int, joules: Int) -> Score { Score { seen, dives, joules } }

test "ground counts first, then dives, then energy" {
  expect winner([score(900.0, 1, 10), score(1000.0, 3, 90)]) == 1
  expect winner([score(1000.0, 3, 50), score(996.0, 2, 90)]) == 1
  expect winner([score(1000.0, 2, 90), score(996.0, 2, 80), score(996.0, 2, 80)]) == 1
  expect winner([score(0.0, 0, 0), score(0.5, 1, 90)]) == 1
  expect winner([score(0.0, 0, 0), score(0.0, 0, 0)]) == 0
}

test "a long strip is mowed along its length, at whatever angle it lies" {
  strip = Survey {
    ..bay(),
    outline: polygon([(0.0, 0.0), (72.0, -54.0), (672.0, 746.0), (600.0, 800.0)]),
  }

  headings = worth_trying(strip)
  expect headings.size == 14 and headings.has(126.9)
  comparison = compare(strip, headings)
  expect comparison.plans[comparison.chosen].heading == 36.9
}
