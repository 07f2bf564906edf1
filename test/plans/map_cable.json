{
  "outline": [[0, 0], [2000, 0], [2000, 100], [0, 100]],
  "launch_points": [{"name": "quay", "at": [-50, 75]}],
  "recovery_points": [{"name": "boat", "at": [2050, 75]}],
  "sonar": {"width_m": 50},
  "robot": {"speed_mps": 2, "turn_radius_m": 10, "power_w": 70, "battery_wh": 200, "reserve_percent": 20},
  "avoid": [{"name": "cable", "outline": [[-500, 48], [2500, 48], [2500, 52], [-500, 52]]}],
  "clearance_m": 5,
  "flown": [{"from": [0, 25], "to": [2000, 25], "width_m": 50}]
}
