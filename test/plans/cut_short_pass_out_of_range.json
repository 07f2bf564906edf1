{
  "outline": [[0, 0], [40, 0], [40, 90], [0, 90]],
  "launch_points": [{"name": "quay", "at": [20, -100]}],
  "sonar": {"width_m": 200, "lead_in_m": 10},
  "robot": {"speed_mps": 2, "turn_radius_m": 10, "power_w": 72, "battery_wh": 3.6, "reserve_percent": 0}
}
