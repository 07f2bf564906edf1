{
  "outline": [[0, 60], [700, 0], [1500, 120], [1560, 620], [900, 760], [60, 640]],
  "avoid": [
    {"name": "north shore",
     "outline": [[-150, 720], [420, 740], [520, 520], [640, 540], [700, 800], [1700, 740],
                 [1700, 900], [-150, 900]]},
    {"name": "fish farm", "outline": [[980, 260], [1180, 290], [1160, 420], [960, 390]]},
    {"name": "wreck", "center": [330, 270], "radius_m": 35}
  ],
  "clearance_m": 10,
  "launch_points": [{"name": "quay", "at": [-80, 660]}, {"name": "boat", "at": [1640, 300]}],
  "current": {"speed_mps": 0.3, "toward_deg": 260},
  "sonar": {"width_m": 60, "overlap_percent": 10},
  "robot": {"speed_mps": 1.5, "turn_radius_m": 12, "power_w": 140,
            "battery_wh": 260, "reserve_percent": 20},
  "flown": [
    {"from": [1559.99, 588.94], "to": [855.25, 777.78], "width_m": 60.00},
    {"from": [707.26, 709.68], "to": [1547.46, 484.55], "width_m": 60.00},
    {"from": [1553.73, 536.75], "to": [724.11, 759.04], "width_m": 60.00},
    {"from": [695.55, 658.94], "to": [1541.20, 432.35], "width_m": 60.00},
    {"from": [1534.94, 380.16], "to": [683.84, 608.21], "width_m": 60.00},
    {"from": [672.13, 557.47], "to": [1147.50, 430.09], "width_m": 60.00},
    {"from": [1175.41, 422.61], "to": [1528.67, 327.96], "width_m": 60.00},
    {"from": [1522.41, 275.76], "to": [1190.75, 364.63], "width_m": 60.00},
    {"from": [1199.39, 308.44], "to": [1516.15, 223.56], "width_m": 60.00},
    {"from": [330.67, 702.84], "to": [430.63, 676.05], "width_m": 60.00},
    {"from": [458.52, 614.71], "to": [199.52, 684.10], "width_m": 60.00},
    {"from": [68.38, 665.37], "to": [486.40, 553.36], "width_m": 60.00},
    {"from": [603.80, 521.90], "to": [1018.60, 410.76], "width_m": 60.00},
    {"from": [939.61, 378.05], "to": [53.43, 615.50], "width_m": 60.00},
    {"from": [47.91, 563.10], "to": [948.25, 321.85], "width_m": 60.00},
    {"from": [1007.37, 252.14], "to": [1500.03, 120.13], "width_m": 60.00},
    {"from": [1509.88, 171.37], "to": [1136.28, 271.47], "width_m": 60.00},
    {"from": [1171.34, 46.58], "to": [388.64, 256.30], "width_m": 60.00},
    {"from": [272.37, 287.46], "to": [26.22, 353.41], "width_m": 60.00}
  ]
}
