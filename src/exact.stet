// Geometry in whole centimeters, which is what's printed. Nothing here rounds.

pub data Spot { x: Int, y: Int }
