// These tests run the real main on a simulated machine.
import json
import server/scenarios { CommandResult, run_command }
import ./sketches { Current, Position, Robot, Sketch, Sonar, box, circle, outlined, site, stretch }

const bay: Str = embed "../examples/bay.json"
const bay_plan: Str = embed "../examples/bay.txt"

fn with_tool(scene: fn()) {
  scenarios.run(main, autostart: false, files: [("bay.json", bay)], scene)
}

fn plan(survey: Sketch, options: Str = "--heading 0") -> CommandResult {
  run_command("- {options}".trim(), input: json.encode(survey))
}

// Each survey in this folder has its whole plan beside it.
const plans = embed "../test/plans/"

fn recorded(name: Str) -> Text {
  (_, contents) = plans.first_where(file => file.0 == name) else panic("there's no such file")
  contents.utf8_lossy()
}

// ---- Whole plans ----

test "the bay's plan, from a file and from standard input" with scenarios {
  with_tool(() => {
    expect run_command("bay.json --heading 0") == CommandResult { stdout: bay_plan }
    expect run_command("- --heading 0", input: bay) == CommandResult { stdout: bay_plan }
  })
}

test "each survey in test/plans gets the plan that's beside it" with scenarios {
  (name, options) = each(
    // A dive allows for the current, and may use all of the battery but the reserve.
    ("strip_across_the_current", "--heading 0"),
    ("strip_on_the_whole_battery", "--heading 0"),

    // The robot loops onto a pass that's beside the boat, and flies one between shores in halves.
    ("loop_beside_a_shore", "--heading 90"),
    ("cut_across_a_channel", "--heading 0 --stretches"),

    // A lead-in has its own waypoint and a line in the summary, and isn't in the stretches.
    ("lead_in_on_the_way", "--heading 0"),
    ("lead_in_against_the_current", "--heading 0 --stretches"),
    ("lead_in_from_the_quay", "--heading 0"),
    ("lead_in_resumed_pieces", "--heading 0 --stretches"),
    ("lead_in_zero", "--heading 0"),

    // A resumed survey plans only what's left.
    ("resumed_part_of_a_pass", "--heading 0"),
    ("resumed_one_of_two_passes", "--heading 0 --stretches"),
    ("resumed_across_the_pass", "--heading 0 --stretches"),
    ("resumed_behind_a_pier", "--heading 0"),
    ("resumed_all_flown", ""),

    // Narrow and small shapes are on the map, even beside unseen ground.
    ("map_cable", "--heading 90"),
    ("map_pipeline", "--heading 90"),
    ("map_pipeline_resumed", "--heading 90"),
    ("map_wreck", "--heading 90"),
    ("map_round_wreck_resumed", "--heading 90"),
    ("map_barely_on_the_map", "--heading 90"),
  )

  with_tool(() => {
    expect run_command("- {options}".trim(), input: recorded("{name}.json"))
      == CommandResult { stdout: recorded("{name}.txt") }
  })
}

test "headings are compared, and one is chosen" with scenarios {
  with_tool(() => {
    rows = run_command("bay.json").stdout.split_text("\n\n").get(1) else panic("there's no table")
    expect rows.lines().size == 2 + 12 and rows.count("chosen") == 1

    // Going east takes another dive, but the mooring then falls between two passes and hides
    // nothing.
    expect run_command("bay.json --heading 0 --heading 90").stdout.starts_with("Heading  90 ")
  })
}

// ---- Refusals ----

fn refusal(message: Str) -> CommandResult {
  CommandResult { exit_code: 2, stderr: "seabed: {message}\n" }
}

test "input that can't be used is refused with exit code 2" with scenarios {
  with_tool(() => {
    expect run_command("x") == refusal(`"x": no such file or folder`)
    expect run_command("-", input: "\{}") == refusal(`"outline": is needed`)
    expect run_command("bay.json --heading 400").exit_code == 2
  })
}

test "a survey that can't be flown as it's written is refused" with scenarios {
  strip = Sketch {
    outline: box(0.0, 0.0, 40.0, 400.0),
    launch_points: [site("quay", 20.0, -80.0)],
    recovery_points: [site("boat", 20.0, 480.0)],
    sonar: Sonar { width_m: 40.0 },
  }

  (survey, message) = each(
    (
      Sketch { ..strip, outline: [(0.0, 0.0), (40.0, 400.0), (40.0, 0.0), (0.0, 300.0)] },
      "the outline crosses or touches itself",
    ),
    (
      Sketch { ..strip, avoid: [circle("buoy", 35.05, -80.0, 10.0)], clearance_m: 5.0 },
      `the launch point "quay" is in or too near "buoy"`,
    ),
    (
      Sketch { ..strip, current: Current { speed_mps: 1.995, toward_deg: 0.0 } },
      "the robot has to be at least 0.01 m/s faster than the current",
    ),
  )

  with_tool(() => { expect plan(survey, "") == refusal(message) })
}

test "a lead-in that's out of range is refused with exit code 2" with scenarios {
  survey = Sketch { sonar: Sonar { width_m: 50.0, lead_in_m: each(0.5, 1000.01) } }
  with_tool(() => {
    expect plan(survey, "") == refusal(`"sonar.lead_in_m": must be 0, or 1 to 1,000`)
  })
}

// The one pass, on a UTM grid.
const in_utm = Sketch {
  outline: box(412_000.0, 6_712_000.0, 412_050.0, 6_712_100.0),
  launch_points: [site("quay", 412_025.0, 6_711_900.0)],
}

fn too_far(owner: Str, position: Str, first_corner: Str) -> CommandResult {
  refusal(
    "{owner} has a position, {position}, "
      + "more than 100 km from the outline's first corner, {first_corner}"
  )
}

test "a position that's plainly mistyped is refused, and its owner is named" with scenarios {
  swapped = circle("wreck", 6_712_050.0, 412_025.0, 10.0)
  buoy = circle("buoy", 412_300.0, 6_712_000.0, 5.0)
  square = box(412_100.0, 6_712_000.0, 412_140.0, 6_712_040.0)
  digit_dropped = outlined("cage", square[..3] + [(41_210.0, 6_712_040.0)])
  in_degrees = site("jetty", 7.39, 60.53)
  (survey, owner, position) = each(
    (Sketch { ..in_utm, avoid: [swapped] }, `the area "wreck"`, "(6712050.00, 412025.00)"),
    (
      Sketch { ..in_utm, avoid: [buoy, digit_dropped] },
      `the area "cage"`,
      "(41210.00, 6712040.00)",
    ),
    (
      Sketch { ..in_utm, outline: in_utm.outline[..2] + [(412_025.0, 671_210.0)] },
      "the outline",
      "(412025.00, 671210.00)",
    ),
    (
      Sketch { ..in_utm, launch_points: in_utm.launch_points + [in_degrees] },
      `the launch point "jetty"`,
      "(7.39, 60.53)",
    ),
  )

  with_tool(() => {
    expect plan(survey) == too_far(owner, position, "(412000.00, 6712000.00)")
  })
}

test "a position may be exactly 100 km off, whatever its radius, and no more" with scenarios {
  reef = circle("reef", 60_000.0, -80_000.0, 500.0)
  slipway = site("slipway", -60_000.0, 80_000.01)
  with_tool(() => {
    without_reef = plan(Sketch { avoid: [] })
    expect without_reef.stdout.contains("\nDives    1, using 4.33 Wh in all\n")
    expect plan(Sketch { avoid: [reef] }) == CommandResult { stdout: without_reef.stdout }
    expect plan(Sketch { recovery_points: [site("boat", 25.0, 200.0), slipway] })
      == too_far(`the recovery point "slipway"`, "(-60000.00, 80000.01)", "(0.00, 0.00)")
  })
}

test "a flown stretch is refused if an end is too far, or if it has no length" with scenarios {
  sound = stretch((412_020.0, 6_712_000.0), (412_020.0, 6_712_030.0), 40.0)
  swapped = stretch((412_020.0, 6_712_030.0), (6_712_060.0, 412_020.0), 40.0)
  standing = stretch((20.0, 60.0), (20.0, 60.0), 40.0)
  with_tool(() => {
    expect plan(Sketch { ..in_utm, flown: [sound, swapped] })
      == too_far("flown stretch 2", "(6712060.00, 412020.00)", "(412000.00, 6712000.00)")
    expect plan(Sketch { flown: [standing] }, "") == refusal("flown stretch 1 has no length")
  })
}

// ---- Tracks and their energy ----

test "the current is printed as given, and a dive's minutes and energy allow for it"
    with scenarios {
  // Over the ground, the robot makes 3.2 m/s with the current, 1.6 across it and 0.8 against it.
  (toward, cost) = each(
    (0, "2.5 min, using 3.00 Wh and leaving 85.00%"),
    (90, "5.0 min, using 6.00 Wh and leaving 70.00%"),
    (180, "10.0 min, using 12.00 Wh and leaving 40.00%"),
  )

  // It's one pass of 480 m due north, from the launch point to the recovery point.
  survey = Sketch {
    outline: box(0.0, 0.0, 50.0, 480.0),
    launch_points: [site("south", 25.0, 0.0)],
    recovery_points: [site("north", 25.0, 480.0)],
    current: Current { speed_mps: 1.2, toward_deg: F64(toward) },
  }

  with_tool(() => {
    printed = plan(survey).stdout
    expect printed.contains("\nCurrent  1.20 m/s toward {toward}.0 degrees\n")
    expect printed.contains("\nTurns    25.60 m in radius over the ground\n")
    expect printed.contains("\nDive 1: from south to north\nPasses: 1\n480 m in {cost}\n")
  })
}

test "a turn of 2 mm isn't printed as a circle that runs through an area" with scenarios {
  // The quay is almost in line with the first pass, and the mooring is on the circle that joins it.
  survey = Sketch {
    ..Sketch.of(bay),
    launch_points: [site("quay", 25.02, -100.0)],
    avoid: [circle("mooring", 45.0, 0.0, 10.0)],
  }

  with_tool(() => {
    printed = plan(survey).stdout
    expect printed.contains(" 25.00     0.00     0.0    0.00     1.01  slight right\n")
    expect not printed.contains("turn around (35.00, 0.00)")
  })
}

fn expect_waypoints(survey: Sketch, rows: Str) {
  run = plan(survey)
  expect run.exit_code == 0 and run.stdout.contains("\n{rows}\n\nUncovered passes: none\n")
}

test "the way out goes around the second of two areas" with scenarios {
  survey = Sketch { avoid: [circle("buoy", 300.0, 0.0, 5.0), circle("mooring", 25.0, -50.0, 10.0)] }
  rows = `
     #   East    North  Course   Leg m  Used Wh  Reached by
     0  25.00  -100.00    12.8    0.00     0.00  launch
     1  35.86   -52.22    12.8   49.00     0.50  straight
     2  36.11   -50.00     0.0    2.24     0.52  left turn around (26.11, -50.00)
     3  35.85   -47.73   346.9    2.29     0.54  left turn around (26.11, -50.00)
     4  25.26    -2.27   346.9   46.68     1.01  straight
     5  25.00     0.00     0.0    2.29     1.03  right turn around (35.00, 0.00)
     6  25.00   100.00     0.0  100.00     2.03  pass 1
     7  44.98    99.41   183.4   32.01     2.35  right turn around (35.00, 100.00)
     8  36.13   -49.41   183.4  149.08     3.84  straight
     9  36.11   -50.00   180.0    0.59     3.85  left turn around (46.11, -50.00)
    10  35.86   -52.22   192.8    2.24     3.87  right turn around (26.11, -50.00)
    11  25.00  -100.00   192.8   49.00     4.36  straight
    `
  with_tool(() => expect_waypoints(survey, rows))
}

test "the way out keeps the clearance from an outlined area" with scenarios {
  survey = Sketch { avoid: [outlined("cage", box(28.0, -60.0, 48.0, -40.0))], clearance_m: 5.0 }
  rows = `
    #   East    North  Course   Leg m  Used Wh  Reached by
    0  25.00  -100.00   356.2    0.00     0.00  launch
    1  22.41   -60.66   356.2   39.43     0.40  straight
    2  22.39   -60.00     0.0    0.66     0.41  right turn around (32.39, -60.00)
    3  22.39   -40.00     0.0   20.00     0.61  straight
    4  22.41   -39.34     3.8    0.66     0.61  right turn around (32.39, -40.00)
    5  24.98    -0.66     3.8   38.76     1.00  straight
    6  25.00     0.00     0.0    0.66     1.01  left turn around (15.00, 0.00)
    7  25.00   100.00     0.0  100.00     2.01  pass 1
    8   5.05    99.00   174.3   32.42     2.33  left turn around (15.00, 100.00)
    9  25.00  -100.00   174.3  200.00     4.33  straight
    `
  with_tool(() => expect_waypoints(survey, rows))
}

// Returns the watt-hours for one pass, from (0, 180) to (500, 180), with a shore 10 km long to its
// north. The plan has to fly all of it in one dive.
fn energy_along_shore(launch: Position, recovery: Position, battery_wh: F64) -> F64 {
  survey = Sketch {
    outline: box(0.0, 160.0, 500.0, 200.0),
    avoid: [outlined("shore", box(-5000.0, 200.0, 5000.0, 700.0))],
    clearance_m: 5.0,
    launch_points: [site("boat", launch.0, launch.1)],
    recovery_points: [site("boat", recovery.0, recovery.1)],
    sonar: Sonar { width_m: 40.0 },
    robot: Robot { speed_mps: 1.5, turn_radius_m: 15.0, power_w: 120.0, battery_wh },
  }

  printed = plan(survey, "").stdout
  (_, rest) = printed.cut_text("\nPasses   1, with 0 uncovered\nDives    1, using ")
  (rest else panic("it isn't one pass in one dive")).cut(' ').0.to_float() else panic("no energy")
}

test "a pass beside the boat is flown with no detour, on either battery" with scenarios {
  boat =
    each((0.0, 160.0), (0.0, 165.0), (0.0, 150.0), (0.0, 179.99), (490.0, 170.0), (500.0, 194.8))
  battery = each(500.0, 200.0)
  with_tool(() => { expect energy_along_shore(boat, boat, battery) < 30.0 })
}

test "a boat beside the end of a pass is reached with no detour" with scenarios {
  with_tool(() => {
    expect energy_along_shore((-100.0, 180.0), (500.0, 165.0), 500.0) < 20.0
  })
}

// ---- Uncovered passes ----

fn bay_with_battery(battery_wh: F64) -> Sketch {
  Sketch { ..Sketch.of(bay), robot: Robot { battery_wh } }
}

test "a pass that's out of range is listed, with its ends" with scenarios {
  with_tool(() => {
    short = plan(bay_with_battery(11.0))
    expect short.exit_code == 0
    expect short.stdout.contains(
      "\npass 2, (25.00, 300.00) to (25.00, 400.00): out of the battery's range\n"
    )
  })
}

test "a pass under half a swath long that's only out of range stays whole" with scenarios {
  with_tool(() => {
    expect run_command("- --heading 0", input: recorded("cut_short_pass_out_of_range.json"))
      == CommandResult {
        exit_code: 1,
        stdout: recorded("cut_short_pass_out_of_range.txt"),
        stderr: "seabed: no dive is possible\n",
      }
  })
}

test "a plan with no dives is printed, with exit code 1" with scenarios {
  with_tool(() => {
    flat = plan(bay_with_battery(1.0))
    expect flat.exit_code == 1 and flat.stderr == "seabed: no dive is possible\n"
    expect flat.stdout.contains("Passes   5, with 5 uncovered")

    forbidden =
      plan(Sketch { ..Sketch.of(bay), avoid: [circle("mooring", 75.0, 200.0, 290.0)] }, "")
    expect forbidden.exit_code == 1 and forbidden.stdout.contains("Unseen   0 of 0 square meters")
  })
}

// ---- Lead-ins ----

// One pass across a channel of 90 m, with no room for its lead-in at either end.
fn channel(width_m: F64) -> Sketch {
  Sketch {
    outline: box(0.0, 0.0, 50.0, 90.0),
    avoid: [
      outlined("south", box(-500.0, -50.0, 500.0, 0.0)),
      outlined("north", box(-500.0, 90.0, 500.0, 140.0)),
    ],
    launch_points: [site("boat", -50.0, 45.0)],
    sonar: Sonar { width_m, lead_in_m: 10.0 },
    robot: Robot { speed_mps: 1.5, turn_radius_m: 5.0, power_w: 120.0, battery_wh: 500.0 },
  }
}

test "a pass across a channel is flown in halves with a wider sonar too" with scenarios {
  with_tool(() => {
    narrow = plan(channel(100.0))
    expect narrow.stdout.contains("\nPasses   2, with 0 uncovered\n")
    expect plan(channel(200.0)) == narrow
  })
}

test "ground that only lead-ins cross is unseen, whether the survey is fresh or resumed"
    with scenarios {
  // Between the piers, each end can only be flown outward, after a lead-in across the middle.
  var survey = Sketch {
    avoid: [
      outlined("south", box(-50.0, -40.0, 100.0, -20.0)),
      outlined("north", box(-50.0, 120.0, 100.0, 140.0)),
    ],
    sonar: Sonar { width_m: 50.0, lead_in_m: 70.0 },
  }

  if each(false, true) { survey.flown = [stretch((0.0, -10.0), (50.0, -10.0), 1.0)] }
  with_tool(() => {
    run = plan(survey)
    expect run.exit_code == 0 and run.stdout.count("  lead-in\n") == 2
    expect run.stdout.contains("\nUnseen   2,500 of 5,000 square meters\n")
    expect run.stdout.contains(
      "\npass 2, (25.00, 25.00) to (25.00, 75.00): no safe way out to it and home was found\n"
    )
  })
}

// ---- Stretches, and resuming ----

test "--stretches adds each dive's passes, in the order and direction flown" with scenarios {
  with_tool(() => {
    listed = run_command("bay.json --heading 0 --stretches").stdout
    expect listed.lines().filter(line => not line.starts_with("Stretches: ")) == bay_plan.lines()
    expect listed.contains(
      "\nPasses: 1, 3, 2\nStretches: "
        + `{"from": [25.00, 0.00], "to": [25.00, 400.00], "width_m": 50.00}, `
        + `{"from": [75.00, 400.00], "to": [75.00, 217.61], "width_m": 50.00}, `
        + `{"from": [75.00, 182.39], "to": [75.00, 0.00], "width_m": 50.00}`
        + "\n"
    )
    expect listed.contains("\nPasses: 4, 5\nStretches: \{\"from\": [125.00, 0.00], ")
  })
}

test "a pass on a half centimeter starts at one place in its stretch and its waypoints"
    with scenarios {
  survey = Sketch {
    outline: box(10.0, 0.0, 50.01, 100.0),
    launch_points: [site("quay", 60.0, -100.0)],
    robot: Robot { speed_mps: 1.5, power_w: 120.0, battery_wh: 500.0 },
  }

  with_tool(() => {
    printed = plan(survey, "--heading 0 --stretches").stdout
    lines = printed.lines()
    last = lines.find_where(line => line.ends_with("  pass 1")) else panic("there's no pass")
    ends = lines[last - 1..last + 1].map(line => line.words().list()[1..3].join(", "))
    expect printed.contains("\nStretches: \{\"from\": [{ends[0]}], \"to\": [{ends[1]}], ")
  })
}

test "an empty list of flown stretches changes nothing" with scenarios {
  with_tool(() => {
    expect plan(Sketch { ..Sketch.of(bay), flown: [] }) == CommandResult { stdout: bay_plan }
  })
}

test "at one heading, a resumed plan with no dive exits with 0 only if it had passes and none is left"
    with scenarios {
  with_tool(() => {
    finished = run_command("- --heading 0", input: recorded("resumed_all_flown.json"))
    expect finished.exit_code == 0 and finished.stdout.contains("\nPasses   0, with 0 uncovered\n")
    expect run_command("- --heading 0", input: recorded("resumed_out_of_range.json"))
      == CommandResult {
        exit_code: 1,
        stdout: recorded("resumed_out_of_range.txt"),
        stderr: "seabed: no dive is possible\n",
      }

    all_forbidden = Sketch {
      avoid: [circle("reef", 25.0, 50.0, 90.0)],
      flown: [stretch((25.0, 0.0), (25.0, 100.0), 50.0)],
    }

    no_passes = plan(all_forbidden, "")
    expect no_passes.exit_code == 1 and no_passes.stdout.contains("\nFlown    0 square meters ")
  })
}

test "a resumed plan with no dive doesn't complain if another heading has one, or is finished"
    with scenarios {
  scrap = Sketch.of(recorded("resumed_a_scrap_left.json"))
  with_tool(() => {
    expect plan(scrap, "--heading 0 --heading 90")
      == CommandResult { stdout: recorded("resumed_a_scrap_left.txt") }

    // Going north, the 4 cm that are left are too short for a piece.
    nearly_all = stretch((20.0, 0.0), (20.0, 99.96), 40.0)
    finished = plan(Sketch { ..scrap, flown: [nearly_all] }, "--heading 90 --heading 0")
    expect finished.stdout.starts_with("Heading  90 degrees\nPasses   1, with 1 uncovered\n")
    expect finished.exit_code == 0 and finished.stderr == ""

    // Only the headings that were tried count.
    stuck = plan(scrap, "--heading 90 --heading 270")
    expect stuck.exit_code == 1 and stuck.stderr == "seabed: no dive is possible\n"
  })
}
