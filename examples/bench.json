{
  "title": "Hội An garden bench",
  "parts": {
    "left-end": {
      "name": "Left end",
      "direction": "down",
      "blocks": [{"x": [0, 40], "y": [0, 400], "z": [0, 420]}]
    },
    "rail": {
      "name": "Rail",
      "direction": "down",
      "blocks": [{"x": [40, 1160], "y": [180, 220], "z": [340, 400]}]
    },
    "right-end": {
      "name": "Right end",
      "direction": "left",
      "blocks": [{"x": [1160, 1200], "y": [0, 400], "z": [0, 420]}]
    },
    "seat": {
      "name": "Seat",
      "direction": "down",
      "note": "The oiled side faces up.",
      "blocks": [
        {"x": [-60, 1260], "y": [0, 400], "z": [420, 450]},
        {"x": [-60, -30], "y": [0, 400], "z": [330, 420]},
        {"x": [1230, 1260], "y": [0, 400], "z": [330, 420]}
      ]
    }
  },
  "fasteners": {
    "left-bolt": {
      "hardware": "m6x70", "tool": "hex-key", "joins": ["left-end", "rail"],
      "head": {"x": 0, "y": 200, "z": 370}, "direction": "right"
    },
    "right-bolt": {
      "hardware": "m6x70", "tool": "hex-key", "joins": ["right-end", "rail"],
      "head": {"x": 1200, "y": 200, "z": 370}, "direction": "left"
    },
    "left-screw": {
      "hardware": "4x50", "tool": "screwdriver", "joins": ["seat", "left-end"],
      "head": {"x": 20, "y": 200, "z": 450}, "direction": "down"
    },
    "right-screw": {
      "hardware": "4x50", "tool": "screwdriver", "joins": ["seat", "right-end"],
      "head": {"x": 1180, "y": 200, "z": 450}, "direction": "down"
    }
  },
  "tools": {
    "hex-key": {"name": "4 mm hex key", "length": 30, "width": 140},
    "screwdriver": {"name": "PZ2 screwdriver", "length": 200, "width": 35}
  },
  "bag": {
    "m6x70": {"name": "M6 × 70 bolt", "length": 70, "diameter": 6, "count": 2},
    "4x50": {"name": "4 × 50 screw", "length": 50, "diameter": 4, "count": 3, "spares": 1}
  },
  "steps": [
    "left-end", "rail", "left-bolt", "right-end", "right-bolt", "seat", "left-screw", "right-screw"
  ]
}
