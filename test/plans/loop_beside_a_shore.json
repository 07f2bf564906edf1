{
  "outline": [[0, 160], [500, 160], [500, 200], [0, 200]],
  "avoid": [{"name": "shore", "outline": [[-5000, 200], [5000, 200], [5000, 700], [-5000, 700]]}],
  "clearance_m": 5,
  "launch_points": [{"name": "boat", "at": [0, 160]}],
  "sonar": {"width_m": 40},
  "robot": {"speed_mps": 2, "turn_radius_m": 15, "power_w": 72, "battery_wh": 20, "reserve_percent": 20}
}
