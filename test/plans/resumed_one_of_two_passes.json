{
  "outline": [[0, 0], [80, 0], [80, 100], [0, 100]],
  "launch_points": [{"name": "quay", "at": [60, -100]}],
  "recovery_points": [{"name": "boat", "at": [60, 200]}],
  "sonar": {"width_m": 40},
  "robot": {"speed_mps": 2, "turn_radius_m": 10, "power_w": 72, "battery_wh": 20, "reserve_percent": 20},
  "flown": [{"from": [20, 100], "to": [20, 0], "width_m": 40}]
}
