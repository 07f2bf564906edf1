{
  "outline": [[0, 0], [50, 0], [50, 90], [0, 90]],
  "avoid": [{"name": "south", "outline": [[-500, -50], [500, -50], [500, 0], [-500, 0]]},
            {"name": "north", "outline": [[-500, 90], [500, 90], [500, 140], [-500, 140]]}],
  "launch_points": [{"name": "boat", "at": [-50, 45]}],
  "sonar": {"width_m": 200, "lead_in_m": 10},
  "robot": {"speed_mps": 2, "turn_radius_m": 5, "power_w": 72, "battery_wh": 20, "reserve_percent": 20}
}
