import ./geometry { direction_of }
import ./samples { bay, polygon, stretch }
import ./vehicle { Vehicle }

fn score(seen: F64, dives: Int, joules: Int) -> Score { Score { seen, dives, joules } }

test "ground counts first, then dives, then energy" {
  expect winner([score(900.0, 1, 10), score(1000.0, 3, 90)]) == 1
  expect winner([score(1000.0, 3, 50), score(996.0, 2, 90)]) == 1
  expect winner([score(1000.0, 2, 90), score(996.0, 2, 80), score(996.0, 2, 80)]) == 1
  expect winner([score(0.0, 0, 0), score(0.5, 1, 90)]) == 1
  expect winner([score(0.0, 0, 0), score(0.0, 0, 0)]) == 0
}

test "a long strip is mowed along its length, at whatever angle it lies" {
  strip = Survey {
    ..bay(),
    outline: polygon([(0.0, 0.0), (72.0, -54.0), (672.0, 746.0), (600.0, 800.0)]),
  }

  headings = worth_trying(strip)
  expect headings.size == 14 and headings.has(126.9)
  comparison = compare(strip, headings)
  expect comparison.plans[comparison.chosen].heading == 36.9
}

test "the headings tried are every 15 degrees, the current's and the four longest edges'" {
  // The edges run at 95.7, 3.8, 314.1, 260.5 and 182.6 degrees, and the third is the shortest.
  outline = polygon([(0.0, 0.0), (500.0, -50.0), (520.0, 250.0), (489.0, 280.0), (9.0, 200.0)])
  still = Survey { ..bay(), outline }
  drifting = Survey {
    ..still,
    vehicle: Vehicle { ..still.vehicle, current: direction_of(217.0) * 0.5 },
  }

  steps = List.filled_by(12, step => 15.0 * F64(step))
  expect worth_trying(still) == (steps + [2.6, 3.8, 80.5, 95.7]).sorted_by(heading => heading)
  expect worth_trying(drifting) == (worth_trying(still) + [37.0]).sorted_by(heading => heading)
}

test "the longest flown stretch's heading is tried too, and the first one's if they're tied" {
  short = stretch(0.0, 0.0, 10.0, 1.0, 500.0)

  // Both of these are 50.5 m long, though as floats the second is longer.
  first = stretch(30.3, 40.4, 0.0, 0.0, 10.0)
  second = stretch(0.0, 6_712_000.1, 40.4, 6_712_030.4, 10.0)
  expect second.line.length() > first.line.length()
  (flown, added) = each(([short, first, second], 36.9), ([second, short, first], 53.1))
  expect worth_trying(Survey { ..bay(), flown })
    == (worth_trying(bay()) + [added]).sorted_by(heading => heading)
}
