{
  "outline": [[0, 0], [200, 0], [200, 400], [0, 400]],
  "avoid": [{"name": "mooring", "center": [75, 200], "radius_m": 10}],
  "launch_points": [{"name": "quay", "at": [25, -100]}],
  "sonar": {"width_m": 50},
  "robot": {"speed_mps": 2, "turn_radius_m": 10, "power_w": 72,
            "battery_wh": 20, "reserve_percent": 20}
}
