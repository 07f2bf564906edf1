import runtime
import sim
import tasks
import ./chart { Chart, Zone }
import ./samples { bay, block, disk, rectangle }

// Plans one pass as if the water were open, and then tries to print that dive among the zones. It
// goes due north along x = 25, from y = -100 to 100, and comes home farther west.
fn print_blind_dive(zones: [Zone], clearance: F64) -> Text {
  open_water = Survey { ..bay(), outline: rectangle(0.0, 0.0, 50.0, 100.0) }
  comparison = headings.compare(open_water, [0.0])
  survey = Survey { ..open_water, chart: Chart(zones, clearance) }
  sim.allow_panics(1)
  tasks.isolated(() => write(survey, comparison)) catch tasks.StopReport(_) {
    (runtime.last_stop() else panic("it was stopped")).message
  }
}

fn is_stopped(printed: Str) -> Bool {
  printed.contains("a dive's waypoints lead into a forbidden area")
}

test "a dive that crosses the second of two areas isn't printed" {
  buoy = disk(300.0, 0.0, 5.0)
  expect print_blind_dive([buoy], 0.0).contains("\nDive 1: ")
  expect is_stopped(print_blind_dive([buoy, disk(25.0, -50.0, 10.0)], 0.0))
}

test "a dive that passes 3 m from a cage isn't printed if the clearance is 5 m" {
  cage = block(28.0, -60.0, 48.0, -40.0)
  expect print_blind_dive([cage], 2.9).contains("\nDive 1: ")
  expect is_stopped(print_blind_dive([cage], 5.0))
}
