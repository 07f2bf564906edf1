// These tests run the real main on a simulated machine.
import server/scenarios { CommandResult, run_command }

const bay: Str = embed "../examples/bay.json"
const bay_plan: Str = embed "../examples/bay.txt"

fn with_tool(scene: fn()) {
  scenarios.run(main, autostart: false, files: [("bay.json", bay)], scene)
}

test "the bay's plan, from a file and from standard input" with scenarios {
  with_tool(() => {
    expect run_command("bay.json --heading 0") == CommandResult { stdout: bay_plan }
    expect run_command("- --heading 0", input: bay) == CommandResult { stdout: bay_plan }
  })
}

test "headings are compared, and one is chosen" with scenarios {
  with_tool(() => {
    rows = run_command("bay.json").stdout.split_text("\n\n").get(1) else panic("there's no table")
    expect rows.lines().size == 2 + 12 and rows.count("chosen") == 1

    // Going east takes another dive, but the mooring then falls between two passes and hides
    // nothing.
    expect run_command("bay.json --heading 0 --heading 90").stdout.starts_with("Heading  90 ")
  })
}

test "a pass that's out of range is listed, with its ends" with scenarios {
  with_tool(() => {
    short = run_command("- --heading 0", input: bay.replace(`wh": 20`, `wh": 11`))
    expect short.exit_code == 0
    expect short.stdout.contains(
      "\npass 2, (25.00, 300.00) to (25.00, 400.00): out of the battery's range\n"
    )
  })
}

test "a turn of 2 mm isn't printed as a circle that runs through an area" with scenarios {
  // The quay is almost in line with the first pass, and the mooring is on the circle that joins it.
  survey = bay.replace("[25, -100]", "[25.02, -100]").replace("[75, 200]", "[45, 0]")
  with_tool(() => {
    printed = run_command("- --heading 0", input: survey).stdout
    expect printed.contains(" 25.00     0.00     0.0    0.00     1.01  slight right\n")
    expect not printed.contains("turn around (35.00, 0.00)")
  })
}

test "a plan with no dives is printed, with exit code 1" with scenarios {
  with_tool(() => {
    flat = run_command("- --heading 0", input: bay.replace(`wh": 20`, `wh": 1`))
    expect flat.exit_code == 1 and flat.stderr == "seabed: no dive is possible\n"
    expect flat.stdout.contains("Passes   5, with 5 uncovered")

    forbidden = run_command("-", input: bay.replace(`"radius_m": 10`, `"radius_m": 290`))
    expect forbidden.exit_code == 1 and forbidden.stdout.contains("Unseen   0 of 0 square meters")
  })
}

test "input that can't be used is refused with exit code 2" with scenarios {
  with_tool(() => {
    expect run_command("x")
      == CommandResult { exit_code: 2, stderr: "seabed: \"x\": no such file or folder\n" }
    expect run_command("-", input: "\{}")
      == CommandResult { exit_code: 2, stderr: "seabed: \"outline\": is needed\n" }
    expect run_command("bay.json --heading 400").exit_code == 2
  })
}

// One pass of 480 m due north, from the launch point to the recovery point, at 2 m/s and 72 W.
const strip = `
  {
    "outline": [[0, 0], [50, 0], [50, 480], [0, 480]],
    "launch_points": [{"name": "south", "at": [25, 0]}],
    "recovery_points": [{"name": "north", "at": [25, 480]}],
    "current": {"speed_mps": 1.2, "toward_deg": TOWARD},
    "sonar": {"width_m": 50},
    "robot": {"speed_mps": 2, "turn_radius_m": 10, "power_w": 72,
              "battery_wh": 20, "reserve_percent": 20}
  }
  `

test "the current is printed as given, and a dive's minutes and energy allow for it"
    with scenarios {
  // Over the ground, the robot makes 3.2 m/s with the current, 1.6 across it and 0.8 against it.
  (toward, cost) = each(
    (0, "2.5 min, using 3.00 Wh and leaving 85.00%"),
    (90, "5.0 min, using 6.00 Wh and leaving 70.00%"),
    (180, "10.0 min, using 12.00 Wh and leaving 40.00%"),
  )

  with_tool(() => {
    printed = run_command("- --heading 0", input: strip.replace("TOWARD", "{toward}")).stdout
    expect printed.contains("\nCurrent  1.20 m/s toward {toward}.0 degrees\n")
    expect printed.contains("\nTurns    25.60 m in radius over the ground\n")
    expect printed.contains("\nDive 1: from south to north\nPasses: 1\n480 m in {cost}\n")
  })
}

// A box that takes one pass, with more fields after its outline and its quay.
fn box(east: Int, north: Int, more: Str) -> Text {
  (far_east, far_north) = (east + 50, north + 100)
  """
    \{
      "outline": [[{east}, {north}], [{far_east}, {north}],
                  [{far_east}, {far_north}], [{east}, {far_north}]],
      "launch_points": [\{"name": "quay", "at": [{east + 25}, {north - 100}]}],
      "sonar": \{"width_m": 50},
      "robot": \{"speed_mps": 2, "turn_radius_m": 10, "power_w": 72,
                "battery_wh": 20, "reserve_percent": 20},
      {more}
    }
    """
}

fn expect_too_far(survey: Str, owner: Str, position: Str, first_corner: Str) {
  message = "seabed: {owner} has a position, {position}, "
    + "more than 100 km from the outline's first corner, {first_corner}\n"
  expect run_command("- --heading 0", input: survey)
    == CommandResult { exit_code: 2, stderr: message }
}

test "a position that's plainly mistyped is refused, and its owner is named" with scenarios {
  swapped = `"avoid": [{"name": "wreck", "center": [6712050, 412025], "radius_m": 10}]`
  digit_dropped = `
    "avoid": [
      {"name": "buoy", "center": [412300, 6712000], "radius_m": 5},
      {"name": "cage",
       "outline": [[412100, 6712000], [412140, 6712000], [412140, 6712040], [41210, 6712040]]}
    ]
    `
  open_water = box(412_000, 6_712_000, `"avoid": []`)
  (survey, owner, position) = each(
    (box(412_000, 6_712_000, swapped), `the area "wreck"`, "(6712050.00, 412025.00)"),
    (box(412_000, 6_712_000, digit_dropped), `the area "cage"`, "(41210.00, 6712040.00)"),
    (
      open_water.replace("[412050, 6712100], [412000, 6712100]", "[412025, 671210]"),
      "the outline",
      "(412025.00, 671210.00)",
    ),
    (
      open_water.replace("6711900]}", `6711900]}, {"name": "jetty", "at": [7.39, 60.53]}`),
      `the launch point "jetty"`,
      "(7.39, 60.53)",
    ),
  )

  with_tool(() => expect_too_far(survey, owner, position, "(412000.00, 6712000.00)"))
}

test "a position may be exactly 100 km off, whatever its radius, and no more" with scenarios {
  reef = `"avoid": [{"name": "reef", "center": [60000, -80000], "radius_m": 500}]`
  slipway = `
    "recovery_points": [
      {"name": "boat", "at": [25, 200]}, {"name": "slipway", "at": [-60000, 80000.01]}
    ]
    `
  with_tool(() => {
    without_reef = run_command("- --heading 0", input: box(0, 0, `"avoid": []`))
    expect without_reef.stdout.contains("\nDives    1, using 4.33 Wh in all\n")
    expect run_command("- --heading 0", input: box(0, 0, reef))
      == CommandResult { stdout: without_reef.stdout }
    expect_too_far(
      box(0, 0, slipway),
      `the recovery point "slipway"`,
      "(-60000.00, 80000.01)",
      "(0.00, 0.00)",
    )
  })
}

test "a flown stretch is refused if an end is too far, or if it has no length" with scenarios {
  swapped = `
    "flown": [
      {"from": [412020, 6712000], "to": [412020, 6712030], "width_m": 40},
      {"from": [412020, 6712030], "to": [6712060, 412020], "width_m": 40}
    ]
    `
  standing = `"flown": [{"from": [20, 60], "to": [20, 60], "width_m": 40}]`
  with_tool(() => {
    expect_too_far(
      box(412_000, 6_712_000, swapped),
      "flown stretch 2",
      "(6712060.00, 412020.00)",
      "(412000.00, 6712000.00)",
    )
    expect run_command("-", input: box(0, 0, standing))
      == CommandResult { exit_code: 2, stderr: "seabed: flown stretch 1 has no length\n" }
  })
}

fn expect_waypoints(survey: Str, rows: Str) {
  run = run_command("- --heading 0", input: survey)
  expect run.exit_code == 0 and run.stdout.contains("\n{rows}\n\nUncovered passes: none\n")
}

test "the way out goes around the second of two areas" with scenarios {
  areas = `
    "avoid": [
      {"name": "buoy", "center": [300, 0], "radius_m": 5},
      {"name": "mooring", "center": [25, -50], "radius_m": 10}
    ]
    `
  rows = `
     #   East    North  Course   Leg m  Used Wh  Reached by
     0  25.00  -100.00    12.8    0.00     0.00  launch
     1  35.86   -52.22    12.8   49.00     0.50  straight
     2  36.11   -50.00     0.0    2.24     0.52  left turn around (26.11, -50.00)
     3  35.85   -47.73   346.9    2.29     0.54  left turn around (26.11, -50.00)
     4  25.26    -2.27   346.9   46.68     1.01  straight
     5  25.00     0.00     0.0    2.29     1.03  right turn around (35.00, 0.00)
     6  25.00   100.00     0.0  100.00     2.03  pass 1
     7  44.98    99.41   183.4   32.01     2.35  right turn around (35.00, 100.00)
     8  36.13   -49.41   183.4  149.08     3.84  straight
     9  36.11   -50.00   180.0    0.59     3.85  left turn around (46.11, -50.00)
    10  35.86   -52.22   192.8    2.24     3.87  right turn around (26.11, -50.00)
    11  25.00  -100.00   192.8   49.00     4.36  straight
    `
  with_tool(() => expect_waypoints(box(0, 0, areas), rows))
}

test "the way out keeps the clearance from an outlined area" with scenarios {
  areas = `
    "clearance_m": 5,
    "avoid": [{"name": "cage", "outline": [[28, -60], [48, -60], [48, -40], [28, -40]]}]
    `
  rows = `
    #   East    North  Course   Leg m  Used Wh  Reached by
    0  25.00  -100.00   356.2    0.00     0.00  launch
    1  22.41   -60.66   356.2   39.43     0.40  straight
    2  22.39   -60.00     0.0    0.66     0.41  right turn around (32.39, -60.00)
    3  22.39   -40.00     0.0   20.00     0.61  straight
    4  22.41   -39.34     3.8    0.66     0.61  right turn around (32.39, -40.00)
    5  24.98    -0.66     3.8   38.76     1.00  straight
    6  25.00     0.00     0.0    0.66     1.01  left turn around (15.00, 0.00)
    7  25.00   100.00     0.0  100.00     2.01  pass 1
    8   5.05    99.00   174.3   32.42     2.33  left turn around (15.00, 100.00)
    9  25.00  -100.00   174.3  200.00     4.33  straight
    `
  with_tool(() => expect_waypoints(box(0, 0, areas), rows))
}

test "--stretches adds each dive's passes, in the order and direction flown" with scenarios {
  with_tool(() => {
    listed = run_command("bay.json --heading 0 --stretches").stdout
    expect listed.lines().filter(line => not line.starts_with("Stretches: ")) == bay_plan.lines()
    expect listed.contains(
      "\nPasses: 1, 3, 2\nStretches: "
        + `{"from": [25.00, 0.00], "to": [25.00, 400.00], "width_m": 50.00}, `
        + `{"from": [75.00, 400.00], "to": [75.00, 217.61], "width_m": 50.00}, `
        + `{"from": [75.00, 182.39], "to": [75.00, 0.00], "width_m": 50.00}`
        + "\n"
    )
    expect listed.contains("\nPasses: 4, 5\nStretches: \{\"from\": [125.00, 0.00], ")
  })
}

// Each survey in this folder has its whole plan beside it.
const plans = embed "../test/plans/"

fn recorded(name: Str) -> Text {
  (_, contents) = plans.first_where(file => file.0 == name) else panic("there's no such file")
  contents.utf8_lossy()
}

test "each survey in test/plans gets the plan that's beside it" with scenarios {
  (name, options) = each(
    // A dive allows for the current, and may use all of the battery but the reserve.
    ("strip_across_the_current", "--heading 0"),
    ("strip_on_the_whole_battery", "--heading 0"),

    // The robot loops onto a pass that's beside the boat, and flies one between shores in halves.
    ("loop_beside_a_shore", "--heading 90"),
    ("cut_across_a_channel", "--heading 0 --stretches"),

    // A lead-in has its own waypoint and a line in the summary, and isn't in the stretches.
    ("lead_in_on_the_way", "--heading 0"),
    ("lead_in_against_the_current", "--heading 0 --stretches"),
    ("lead_in_from_the_quay", "--heading 0"),
    ("lead_in_resumed_pieces", "--heading 0 --stretches"),
    ("lead_in_zero", "--heading 0"),

    // A resumed survey plans only what's left.
    ("resumed_part_of_a_pass", "--heading 0"),
    ("resumed_one_of_two_passes", "--heading 0 --stretches"),
    ("resumed_across_the_pass", "--heading 0 --stretches"),
    ("resumed_behind_a_pier", "--heading 0"),
    ("resumed_all_flown", ""),

    // Narrow and small shapes are on the map, even beside unseen ground.
    ("map_cable", "--heading 90"),
    ("map_pipeline", "--heading 90"),
    ("map_pipeline_resumed", "--heading 90"),
    ("map_wreck", "--heading 90"),
    ("map_round_wreck_resumed", "--heading 90"),
    ("map_barely_on_the_map", "--heading 90"),
  )

  with_tool(() => {
    expect run_command("- {options}".trim(), input: recorded("{name}.json"))
      == CommandResult { stdout: recorded("{name}.txt") }
  })
}

test "a pass under half a swath long that's only out of range stays whole" with scenarios {
  with_tool(() => {
    expect run_command("- --heading 0", input: recorded("cut_short_pass_out_of_range.json"))
      == CommandResult {
        exit_code: 1,
        stdout: recorded("cut_short_pass_out_of_range.txt"),
        stderr: "seabed: no dive is possible\n",
      }
  })
}

test "at one heading, a resumed plan with no dive exits with 0 only if it had passes and none is left"
    with scenarios {
  with_tool(() => {
    finished = run_command("- --heading 0", input: recorded("resumed_all_flown.json"))
    expect finished.exit_code == 0 and finished.stdout.contains("\nPasses   0, with 0 uncovered\n")
    expect run_command("- --heading 0", input: recorded("resumed_out_of_range.json"))
      == CommandResult {
        exit_code: 1,
        stdout: recorded("resumed_out_of_range.txt"),
        stderr: "seabed: no dive is possible\n",
      }

    all_forbidden = `
      "avoid": [{"name": "reef", "center": [25, 50], "radius_m": 90}],
      "flown": [{"from": [25, 0], "to": [25, 100], "width_m": 50}]
      `
    no_passes = run_command("-", input: box(0, 0, all_forbidden))
    expect no_passes.exit_code == 1 and no_passes.stdout.contains("\nFlown    0 square meters ")
  })
}

test "a resumed plan with no dive doesn't complain if another heading has one, or is finished"
    with scenarios {
  scrap = recorded("resumed_a_scrap_left.json")
  with_tool(() => {
    expect run_command("- --heading 0 --heading 90", input: scrap)
      == CommandResult { stdout: recorded("resumed_a_scrap_left.txt") }

    // Going north, the 4 cm that are left are too short for a piece.
    finished = run_command("- --heading 90 --heading 0", input: scrap.replace("99.7", "99.96"))
    expect finished.stdout.starts_with("Heading  90 degrees\nPasses   1, with 1 uncovered\n")
    expect finished.exit_code == 0 and finished.stderr == ""

    // Only the headings that were tried count.
    stuck = run_command("- --heading 90 --heading 270", input: scrap)
    expect stuck.exit_code == 1 and stuck.stderr == "seabed: no dive is possible\n"
  })
}

test "an empty list of flown stretches changes nothing" with scenarios {
  with_tool(() => {
    expect run_command("- --heading 0", input: bay.replace(`"sonar"`, `"flown": [], "sonar"`))
      == CommandResult { stdout: bay_plan }
  })
}

test "a lead-in that's out of range is refused with exit code 2" with scenarios {
  survey = recorded("lead_in_on_the_way.json").replace(": 30", each(": 0.5", ": 1000.01"))
  with_tool(() => {
    expect run_command("-", input: survey) == CommandResult {
      exit_code: 2,
      stderr: "seabed: \"sonar.lead_in_m\": must be 0, or 1 to 1,000\n",
    }
  })
}

test "ground that only lead-ins cross is unseen, whether the survey is fresh or resumed"
    with scenarios {
  // Between the piers, each end can only be flown outward, after a lead-in across the middle.
  piers = `
    "avoid": [
      {"name": "south", "outline": [[-50, -40], [100, -40], [100, -20], [-50, -20]]},
      {"name": "north", "outline": [[-50, 120], [100, 120], [100, 140], [-50, 140]]}
    ]
    `
  flown = each("", `, "flown": [{"from": [0, -10], "to": [50, -10], "width_m": 1}]`)
  survey = box(0, 0, piers + flown).replace(`: 50}`, `: 50, "lead_in_m": 70}`)
  with_tool(() => {
    run = run_command("- --heading 0", input: survey)
    expect run.exit_code == 0 and run.stdout.count("  lead-in\n") == 2
    expect run.stdout.contains("\nUnseen   2,500 of 5,000 square meters\n")
    expect run.stdout.contains(
      "\npass 2, (25.00, 25.00) to (25.00, 75.00): no safe way out to it and home was found\n"
    )
  })
}

// One pass, from (0, 180) to (500, 180), with a shore 10 km long to its north.
const along_shore = `
  {
    "outline": [[0, 160], [500, 160], [500, 200], [0, 200]],
    "avoid": [{"name": "shore", "outline": [[-5000, 200], [5000, 200], [5000, 700], [-5000, 700]]}],
    "clearance_m": 5,
    "launch_points": [{"name": "boat", "at": LAUNCH}],
    "recovery_points": [{"name": "boat", "at": RECOVERY}],
    "sonar": {"width_m": 40},
    "robot": {"speed_mps": 1.5, "turn_radius_m": 15, "power_w": 120,
              "battery_wh": BATTERY, "reserve_percent": 20}
  }
  `

// Returns the watt-hours of the plan, which has to fly the whole pass in one dive.
fn energy_along_shore(launch: Str, recovery: Str, battery: Str) -> F64 {
  survey =
    along_shore.replace("LAUNCH", launch).replace("RECOVERY", recovery).replace("BATTERY", battery)
  printed = run_command("-", input: survey).stdout
  (_, rest) = printed.cut_text("\nPasses   1, with 0 uncovered\nDives    1, using ")
  (rest else panic("it isn't one pass in one dive")).cut(' ').0.to_float() else panic("no energy")
}

test "a pass beside the boat is flown with no detour, on either battery" with scenarios {
  boat = each("[0, 160]", "[0, 165]", "[0, 150]", "[0, 179.99]", "[490, 170]", "[500, 194.8]")
  battery = each("500", "200")
  with_tool(() => { expect energy_along_shore(boat, boat, battery) < 30.0 })
}

test "a boat beside the end of a pass is reached with no detour" with scenarios {
  with_tool(() => {
    expect energy_along_shore("[-100, 180]", "[500, 165]", "500") < 20.0
  })
}

// One pass across a channel of 90 m, with no room for its lead-in at either end.
const channel = `
  {
    "outline": [[0, 0], [50, 0], [50, 90], [0, 90]],
    "avoid": [{"name": "south", "outline": [[-500, -50], [500, -50], [500, 0], [-500, 0]]},
              {"name": "north", "outline": [[-500, 90], [500, 90], [500, 140], [-500, 140]]}],
    "launch_points": [{"name": "boat", "at": [-50, 45]}],
    "sonar": {"width_m": WIDTH, "lead_in_m": 10},
    "robot": {"speed_mps": 1.5, "turn_radius_m": 5, "power_w": 120,
              "battery_wh": 500, "reserve_percent": 20}
  }
  `

test "a pass across a channel is flown in halves with a wider sonar too" with scenarios {
  with_tool(() => {
    narrow = run_command("- --heading 0", input: channel.replace("WIDTH", "100"))
    expect narrow.stdout.contains("\nPasses   2, with 0 uncovered\n")
    expect run_command("- --heading 0", input: channel.replace("WIDTH", "200")) == narrow
  })
}

test "a pass on a half centimeter starts at one place in its stretch and its waypoints"
    with scenarios {
  survey = `
    {
      "outline": [[10, 0], [50.01, 0], [50.01, 100], [10, 100]],
      "launch_points": [{"name": "quay", "at": [60, -100]}],
      "sonar": {"width_m": 50},
      "robot": {"speed_mps": 1.5, "turn_radius_m": 10, "power_w": 120,
                "battery_wh": 500, "reserve_percent": 20}
    }
    `
  with_tool(() => {
    printed = run_command("- --heading 0 --stretches", input: survey).stdout
    lines = printed.lines()
    last = lines.find_where(line => line.ends_with("  pass 1")) else panic("there's no pass")
    ends = lines[last - 1..last + 1].map(line => line.words().list()[1..3].join(", "))
    expect printed.contains("\nStretches: \{\"from\": [{ends[0]}], \"to\": [{ends[1]}], ")
  })
}
