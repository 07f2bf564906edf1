const fjord: [u8] = embed "../examples/fjord.json"

// Returns the complaint about the example after one piece of its text is replaced.
fn complaint(piece: Str, replacement: Str) -> Text {
  _ = parse(fjord.replace(piece, replacement)) catch e { return e.message }
  "accepted"
}

test "the example is read" {
  survey = parse(fjord)
  expect survey.spacing == 54.0
  expect survey.chart.zones.map(zone => zone.shape.rim()) == [0.0, 0.0, 35.0]
  expect survey.recovery_points == survey.launch_points
  expect geometry.bearing_of(survey.vehicle.current) == 80.0
  expect survey.battery.usable_joules() == 208 * 3600
}

test "a clockwise ring that repeats its corners is tidied" {
  ring = read_polygon("it", [(0.0, 0.0), (0.0, 2.0), (0.0, 2.0), (3.0, 0.0), (0.0, 0.0)])
  expect ring.corners.size == 3 and ring.signed_area() == 3.0
}

test "an outline may have many corners along one straight side" {
  in_line: List<Position> = [(-117.6, 302.4), (-100.8, 259.2), (-33.6, 86.4), (-16.8, 43.2)]
  expect read_polygon("it", in_line + [(700.0, 400.0)]).corners.size == 5
}

test "a polygon needs an area" {
  expect read_polygon("it", []) fails Invalid {
    message: "it needs at least three different corners",
  }

  expect read_polygon("it", [(5.31, 60.39), (5.32, 60.39), (5.32, 60.40)]) fails Invalid {
    message: "it has no area (positions are in meters, not degrees)",
  }
}

test complaint {
  "[700, 0], [1500, 120]", "[1500, 120], [700, 0]" => "the outline crosses or touches itself"
  "[-80, 660]", "[330, 310]"                       => `the launch point "quay" is in or too near "wreck"`
  `"boat"`, `"quay"`                               => `two launch points are named "quay"`
  `"current"`, `"recovery_points": [], "current"`  => "there has to be at least one recovery point"
  `, "radius_m": 35`, ""                           => `the area "wreck" needs either an outline, or a center and a radius_m`
  "0.3", "1.5"                                     => "the robot has to be at least 0.01 m/s faster than the current"
  "0.3", "1.49"                                    => "accepted"
  `"width_m": 60`, `"width_m": 0`                  => `"sonar.width_m": must be 0.1 to 100,000`
  `: 20}`, `: 100}`                                => `"robot.reserve_percent": must be at least 0 and under 100`
  `"boat"`, `"a\nb"`                               => `"launch_points[1].name": must be one line of text, and not blank`
}

test "a misspelled list of areas isn't taken for an empty one" {
  expect complaint(`"avoid"`, `"aviod"`).contains("aviod")
}

fn flown_complaint(stretches: Str) -> Text {
  complaint(`"current"`, "\"flown\": [{stretches}], \"current\"")
}

test flown_complaint {
  ""                                => "accepted"
  `{"from": [330, 0], "to": [330, 900], "width_m": 0.1}` => "accepted"
  `{"from": [0, 0], "to": [0, 100060], "width_m": 1e5}` => "accepted"
  `{"from": [0, 0], "to": [0, 1e-200], "width_m": 40}` => "accepted"
  `{"from": [0, 5], "to": [-0.0, 5], "width_m": 40}` => "flown stretch 1 has no length"
  `{"from": [0, 0], "to": [0, 5], "width_m": 0.09}` => `"flown[0].width_m": must be 0.1 to 100,000`
  `{"from": [0, 0], "to": [0, 5]}`  => `"flown[0].width_m": is needed`
  `{"from": [0, 0], "width_m": 40}` => `"flown[0].to": is needed`
  `{"to": [0, 5], "width_m": 40}`   => `"flown[0].from": is needed`
}

fn lead_in_complaint(value: Str) -> Text {
  complaint(`"width_m": 60`, "\"width_m\": 60, \"lead_in_m\": {value}")
}

test "a lead-in is 0, or from 1 to 1,000" {
  expect lead_in_complaint(each("0", "-0.0", "1", "25.5", "1000")) == "accepted"
  expect lead_in_complaint(each("-30", "1e-9", "0.999", "1000.01"))
    == `"sonar.lead_in_m": must be 0, or 1 to 1,000`
}

test "a lead-in that isn't a number is refused by name" {
  value = each("null", "true", `"30"`, `"NaN"`, "[30]", "1e999")
  expect lead_in_complaint(value).starts_with(`"sonar.lead_in_m": `)
}
