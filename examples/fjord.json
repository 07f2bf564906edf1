{
  "outline": [[0, 60], [700, 0], [1500, 120], [1560, 620], [900, 760], [60, 640]],
  "avoid": [
    {"name": "north shore",
     "outline": [[-150, 720], [420, 740], [520, 520], [640, 540], [700, 800], [1700, 740],
                 [1700, 900], [-150, 900]]},
    {"name": "fish farm", "outline": [[980, 260], [1180, 290], [1160, 420], [960, 390]]},
    {"name": "wreck", "center": [330, 270], "radius_m": 35}
  ],
  "clearance_m": 10,
  "launch_points": [{"name": "quay", "at": [-80, 660]}, {"name": "boat", "at": [1640, 300]}],
  "current": {"speed_mps": 0.3, "toward_deg": 80},
  "sonar": {"width_m": 60, "overlap_percent": 10},
  "robot": {"speed_mps": 1.5, "turn_radius_m": 12, "power_w": 140,
            "battery_wh": 260, "reserve_percent": 20}
}
