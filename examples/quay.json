{
  "outline": [[0, 0], [500, 0], [500, 20], [0, 20]],
  "avoid": [{"name": "quay", "outline": [[0, -50], [500, -50], [500, 0], [0, 0]]}],
  "clearance_m": 10,
  "launch_points": [{"name": "boat", "at": [-100, 50]}],
  "sonar": {"width_m": 100},
  "robot": {"speed_mps": 1.5, "turn_radius_m": 10, "power_w": 120,
            "battery_wh": 500, "reserve_percent": 20}
}
