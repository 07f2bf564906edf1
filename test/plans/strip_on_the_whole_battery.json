{
  "outline": [[0, 0], [40, 0], [40, 400], [0, 400]],
  "launch_points": [{"name": "quay", "at": [20, -80]}],
  "recovery_points": [{"name": "boat", "at": [20, 480]}],
  "sonar": {"width_m": 40},
  "robot": {"speed_mps": 2, "turn_radius_m": 10, "power_w": 72, "battery_wh": 7, "reserve_percent": 20}
}
