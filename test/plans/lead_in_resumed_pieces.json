{
  "outline": [[0, 0], [40, 0], [40, 300], [0, 300]],
  "launch_points": [{"name": "quay", "at": [20, -100]}],
  "recovery_points": [{"name": "boat", "at": [20, 404]}],
  "sonar": {"width_m": 40, "lead_in_m": 30},
  "robot": {"speed_mps": 2, "turn_radius_m": 10, "power_w": 70, "battery_wh": 20, "reserve_percent": 20},
  "flown": [{"from": [-10, 150], "to": [50, 150], "width_m": 84}]
}
