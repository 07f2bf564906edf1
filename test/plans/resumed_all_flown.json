{
  "outline": [[0, 0], [40, 0], [40, 100], [0, 100]],
  "launch_points": [{"name": "quay", "at": [20, -100]}],
  "recovery_points": [{"name": "boat", "at": [20, 200]}],
  "sonar": {"width_m": 40},
  "robot": {"speed_mps": 2, "turn_radius_m": 10, "power_w": 72, "battery_wh": 20, "reserve_percent": 20},
  "flown": [{"from": [20, 0], "to": [30, 5], "width_m": 10}, {"from": [70, 90], "to": [-20, -30], "width_m": 300}]
}
