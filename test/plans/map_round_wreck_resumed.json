{
  "outline": [[0, 0], [800, 0], [800, 100], [0, 100]],
  "launch_points": [{"name": "quay", "at": [-20, 50]}],
  "recovery_points": [{"name": "boat", "at": [820, 50]}],
  "sonar": {"width_m": 100},
  "robot": {"speed_mps": 2, "turn_radius_m": 10, "power_w": 70, "battery_wh": 200, "reserve_percent": 20},
  "avoid": [{"name": "wreck", "center": [610, 82], "radius_m": 4}],
  "flown": [{"from": [0, 50], "to": [300, 50], "width_m": 100}]
}
