{
  "outline": [[0, 0], [800, 0], [800, 100], [0, 100]],
  "launch_points": [{"name": "quay", "at": [-20, 50]}],
  "recovery_points": [{"name": "boat", "at": [820, 50]}],
  "sonar": {"width_m": 100},
  "robot": {"speed_mps": 2, "turn_radius_m": 10, "power_w": 70, "battery_wh": 200, "reserve_percent": 20},
  "avoid": [{"name": "shore", "outline": [[-500, 121.5], [500, 121.5], [500, 300], [-500, 300]]}, {"name": "buoy", "center": [400, -4.5], "radius_m": 1}]
}
