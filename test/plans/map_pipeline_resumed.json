{
  "outline": [[0, 0], [8000, 0], [8000, 30], [0, 30]],
  "launch_points": [{"name": "quay", "at": [-200, 15]}],
  "recovery_points": [{"name": "boat", "at": [8200, 15]}],
  "sonar": {"width_m": 50},
  "robot": {"speed_mps": 2, "turn_radius_m": 10, "power_w": 70, "battery_wh": 200, "reserve_percent": 20},
  "flown": [{"from": [0, 15], "to": [3000, 15], "width_m": 50}]
}
