#!/bin/sh
# Runs the built program, $PROGRAM, on the widest pictures, a plan with very many parts, and tuning.
set -eu

write_plan() {
  python3 - "$@" > plan.json <<'PLAN'
import json, math, sys

blobs, arrangements, lamps = map(int, sys.argv[1:])
print(json.dumps({
    "dive": {
        "depth": 11000, "murkiness": 10, "distance": 1,
        "blobs": [
            {"at": [0.2 * math.sin(n), 0.1 * math.sin(3 * n), 0], "radii": [0.03] * 3, "color": "gold"}
            for n in range(blobs)
        ],
    },
    "arrangements": [
        {"name": f"Trial {n}", "lamps": [{"at": [n / 50, k / 10, 0], "lumens": 1e9} for k in range(lamps)]}
        for n in range(arrangements)
    ],
}))
PLAN
}

write_plan 1 1 1
"$PROGRAM" plan.json sheet.svg --width 2400 > printed
grep -q '^Recommended: Trial 0 ' printed

write_plan 200 100 4
"$PROGRAM" plan.json sheet.svg --width 24 > printed
best=$(awk '/^Trial/ && (name == "" || $3 > top) { top = $3; name = $2 } END { print name " (contrast " top ")" }' printed)
[ "$(tail -n 1 printed)" = "Recommended: Trial $best" ]
[ "$(grep -c '>Contrast ' sheet.svg)" = 100 ]

# Tuning, with the longest reach and the brightest lamps. The places that it prints are typed back in.
python3 - <<'CHECK'
import json, os, subprocess


def printed_for(lamps):
    blobs = [{"at": [0, 0, 0], "radii": [0.2, 0.1, 0.06], "color": "gold"}]
    dive = {"depth": 11000, "murkiness": 10, "distance": 1, "blobs": blobs}
    json.dump({"dive": dive, "arrangements": [{"name": "Arms", "lamps": lamps}]}, open("plan.json", "w"))
    command = [os.environ["PROGRAM"], "plan.json", "sheet.svg", "--width", "120"]
    return subprocess.run(command, check=True, capture_output=True, text=True).stdout.splitlines()


lamps = [{"at": [right, 0, 0], "lumens": 1e9, "reach": 1000} for right in (-0.1, 0.1)]
first = printed_for(lamps)
assert first[-1].startswith("Recommended: Arms (tuned) "), first
for lamp, line in zip(lamps, first[5:7]):
    lamp.update(json.loads("{" + line.split(": ", 1)[1] + "}"))

assert printed_for(lamps)[1].split()[-3:] == first[2].split()[-3:]

# The same for a mirrored lamp, which is also typed back in as two lamps.
pair = {"at": [-0.1, 0, 0], "lumens": 1e9, "reach": 1000, "mirror": True}
first = printed_for([pair])
assert first[-1].startswith("Recommended: Arms (tuned) ") and len(first) == 8, first
pair.update(json.loads("{" + first[5].split(": ", 1)[1] + "}"))
lamp = {"at": pair["at"], "aim": pair["aim"], "lumens": 1e9}
twin = lamp | {field: [-lamp[field][0], *lamp[field][1:]] for field in ("at", "aim")}
for lamps in [pair], [lamp, twin]:
    assert printed_for(lamps)[1].split()[-3:] == first[2].split()[-3:]
CHECK
