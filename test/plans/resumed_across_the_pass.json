{
  "outline": [[0, 0], [40, 0], [40, 300], [0, 300]],
  "launch_points": [{"name": "quay", "at": [20, -100]}],
  "recovery_points": [{"name": "boat", "at": [20, 400]}],
  "sonar": {"width_m": 40},
  "robot": {"speed_mps": 2, "turn_radius_m": 10, "power_w": 72, "battery_wh": 20, "reserve_percent": 20},
  "flown": [{"from": [-10, 100], "to": [50, 100], "width_m": 60}, {"from": [50, 227], "to": [-10, 227], "width_m": 20}]
}
