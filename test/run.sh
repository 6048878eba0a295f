#!/bin/sh
# Runs the built program, $PROGRAM, at its usual picture size. It starts in an empty folder.
set -eu

cat > plan.json <<'PLAN'
{
  "dive": {
    "depth": 20, "murkiness": 3, "distance": 1.5, "daylight": 1000,
    "blobs": [{ "at": [0, 0, 0], "radii": [0.3, 0.2, 0.1], "color": "tomato" }]
  },
  "arrangements": [
    { "name": "Lens", "lamps": [{ "at": [0, 0.1, 0], "lumens": 5000 }] },
    { "name": "Arm & <clamp>", "lamps": [{ "at": [-0.7, 0.2, 0], "lumens": 5000 }] }
  ]
}
PLAN

"$PROGRAM" plan.json > printed
grep -q '^Recommended: Arm & <clamp> (contrast ' printed
