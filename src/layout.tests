import ./samples { bay, block, disk, polygon }

// Describes each pass by its ends, to the nearest meter.
fn ends(survey: Survey, heading: F64) -> List<Text> {
  lay_out(survey, heading).map(pass => {
    [pass.start.at, pass.end.at].map(at => "{at.x.round() + 0.0},{at.y.round() + 0.0}").join(" ")
  })
}

test "a rectangle that's four swaths wide takes four passes" {
  expect ends(bay(), 0.0) == ["25,0 25,400", "75,0 75,400", "125,0 125,400", "175,0 175,400"]
  expect ends(bay(), 90.0).size == 8
  expect ends(Survey { ..bay(), sonar_width: 500.0 }, 0.0) == ["100,0 100,400"]
}

test "overlap adds passes, and keeps the outer ones in place" {
  passes = lay_out(Survey { ..bay(), spacing: 40.0 }, 0.0)
  expect passes.map(pass => pass.start.at.x) == [25.0, 62.5, 100.0, 137.5, 175.0]
}

test "a pass runs on until its whole swath has left the outline" {
  wedge = Survey { ..bay(), outline: polygon([(0.0, 0.0), (100.0, 0.0), (0.0, 400.0)]) }
  expect ends(wedge, 0.0) == ["25,0 25,400", "75,0 75,200"]
}

test "passes stop a turning radius short of a wall" {
  walled = ends(bay([block(-100.0, 200.0, 110.0, 220.0)]), 0.0)
  expect walled[..2] == ["25,0 25,190", "25,230 25,400"]
  expect walled[4..] == ["125,0 125,400", "175,0 175,400"]
}

test "no pass is near a zone, whatever the heading" {
  survey = bay([disk(60.0, 100.0, 30.0), block(120.0, 250.0, 300.0, 300.0)])
  for pass in lay_out(survey, F64(each(0..36)) * 5.0) {
    for step in 0..=100 {
      expect survey.chart.zone_near(pass.pose_after(pass.length * F64(step) / 100.0).at) is none
    }
  }
}

test "an outline that's all forbidden has no passes" {
  expect lay_out(bay([block(-10.0, -10.0, 210.0, 410.0)]), 0.0).is_empty()
}

test "rounding at a corner doesn't break a pass in two" {
  kite = polygon([(0.0, 0.0), (300.0, 20.0), (310.0, 400.0), (-40.0, 330.0)])
  heading = F64(each(0..360))
  passes = lay_out(Survey { ..bay(), outline: kite, sonar_width: 29.0, spacing: 29.0 }, heading)
  lines = passes.map(pass => Frame.along(heading).local(pass.start.at).y)
  for at in 1..lines.size { expect lines[at] - lines[at - 1] > 1.0 }
}
