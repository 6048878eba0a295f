# Reviews

## 2027-01-07, at eebb9f7
**No bug found.** Four gaps that could hurt are listed below, for the owner to decide.

### What I tried, on the built program
- The 28 given cases, which all pass.
- About 1,900 random plans with extreme sizes, lights and beams. None crashed. The 1,536 that were
  accepted printed the same with their twins written out. Six of their sheets differed; the two that I
  looked at had a beam on the map turned by -180 and not 180 degrees, since I had typed a twin at -0.
- Tuning against my own model of its rules, with pairs, fixed lamps and shallow water. All 30 tunings
  gave the same places and contrast, and all 28 bad starts were refused.
- Seven lamp places against my own integration of the optics, which has no specks. Contrast was within
  6 points, and mostly lower, as specks would make it. Over 25 seeds in four dives, the recommendation held.
- Bad values of `mirror`, nulls, odd names and colors, and plans that were cut short, doubled or piped.
- A sheet that's the plan by another path, a dangling or looping link, a folder or a pipe.
- Sheets in Chromium, one with a tuned pair and a Hebrew name, and one at width 2400.

### Gaps for the owner to decide
Each is allowed by README.md or NOTES.md. The last three use a dive with `"depth": 20, "murkiness": 3,
"daylight": 0`, one lamp of 2000 lumens, and the default width.

1. **A second plan can be lost.** `tmp/main reef.json wreck.json`, which is what `tmp/main *.json` means
   in a folder of two plans, replaces wreck.json with the sheet, gives no warning and exits with 0. Only
   the plan that's read is protected. Should it refuse to replace a file that isn't a sheet?
2. **Tuning can make a scattered subject much worse.** At distance 2, take six white blobs with all radii
   0.004, at `[-0.47, 0.14, 0]`, `[-0.48, -0.15, 0]`, `[0.31, -0.21, 0]`, `[-0.32, 0.11, 0]`,
   `[-0.11, -0.27, 0]` and `[0.49, -0.21, 0]`. The lamp has `"at": [-0.5, 0, 0], "beam": 50, "reach": 0.75`.
   It scores 78.2 as written and 42.1 tuned, aimed 1.1 m left of the subject's center. The original is
   rightly recommended, but a draft at `--width 60` recommends the tuned one, at 99.1. Tuning lost
   contrast for 3 of 5 random schools like this, and for none of 10 with larger blobs.
3. **Adding a reach can get a good plan refused, for a reason that misleads.** With that distance and
   lamp, take three white blobs with all radii 0.003, at `[0.17, -0.12, 0]`, `[0.11, 0.06, 0]` and
   `[0.08, -0.2, 0]`. Without the reach it scores 77.8. With it, the exit code is 1, for "the blobs are
   too small, for how far apart they are, to be seen". The ticket asked for this, but the message names
   neither tuning nor width 60, and no `--width` helps.
4. **A lamp that starts well off the subject isn't tuned at all.** At distance 1, take one tomato blob at
   the center with radii `[0.2, 0.1, 0.06]`. The lamp has `"at": [-0.3, 0, 0], "aim": [-1.5, 0, 0],
   "beam": 30, "reach": 0.75`. The tuned row has the same place and a contrast of 0.0. From an aim of
   `[-0.5, 0, 0]`, which also scores 0.0, it reaches 94.2.

Also seen, and only a nuisance: a lamp that's aimed at itself in a later arrangement, or a missing folder
for the sheet, is reported only after tuning. That took 25 s with three pairs and the sample's fish.
