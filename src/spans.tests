import ./geometry { point }
import ./samples { polygon }

type Mark = Int where 0 <= it <= 12

fn span(low: F64, high: F64) -> Span { Span { low, high } }

fn covers(spans: [Span], x: F64) -> Bool { spans.any(each => each.low < x < each.high) }

fn notched() -> Polygon {
  polygon([(0.0, 0.0), (10.0, 0.0), (10.0, 10.0), (5.0, 5.0), (0.0, 10.0)])
}

test "union and subtract agree with testing each point" (
  kept: List<(Mark, Mark)>,
  removed: List<(Mark, Mark)>,
) {
  spans = kept.map(((low, high)) => span(F64(low), F64(high)))
  holes = removed.map(((low, high)) => span(F64(low), F64(high)))
  left = subtract(union(spans), union(holes))
  for at in 1..left.size { expect left[at - 1].high < left[at].low }
  for mark in 0..12 {
    x = F64(mark) + 0.5
    expect covers(left, x) == (covers(spans, x) and not covers(holes, x))
  }
}

test "the spans near a polygon hold the points that are near it" {
  for row in -3..14 {
    y = F64(row)
    found = near(notched(), 1.51, y)
    for column in -30..130 {
      x = F64(column) / 10.0
      expect covers(found, x) == (notched().distance_to(point(x, y)) < 1.51)
    }
  }
}

test "a shadow takes in the whole band, and not just its middle" {
  expect shadow(notched(), span(7.0, 12.0)) == [span(0.0, 3.0), span(7.0, 10.0)]
  expect shadow(notched(), span(-3.0, 1.0)) == [span(0.0, 10.0)]
  expect shadow(notched(), span(-3.0, 0.0)).is_empty()
}
