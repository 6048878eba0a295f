# Reviews

## 2027-01-07, at c853f58
**One bug found,** in how glows are painted. I looked where the review below didn't, and its four gaps
are still open.

### Bug: one glow shows twice on a single blob

    {"dive": {"depth": 20, "murkiness": 3, "distance": 1, "daylight": 0,
              "blobs": [{"at": [0.3, 0, 0], "radii": [0.05, 0.05, 0.3], "color": "black"}],
              "glows": [{"at": [0.26, 0], "radius": 0.008, "color": "cyan", "nits": 60}]},
     "arrangements": [{"name": "Dark", "lamps": []}]}

That's a long fish that faces the camera, off to one side, with one glow on its flank.

- **Right answer:** one glowing spot. README.md says that a glow is "a round patch, painted on the blobs
  from the front". This one is wholly inside the blob's outline, so it can't wrap around the rim. A
  second spot behind a lure was mended as a bug in 729238d.
- **What it did:** at the default width, the card shows two separate spots, with black between them. One
  has 173 pixels, in columns 341 to 368. The other has 27, in columns 320 to 325, and is on the blob's
  far half, straight behind the first. Only the glow gives light here, so about an eighth of the printed
  contrast of 7.7 comes from a spot that the fish doesn't have. The exit code is 0, with no warning.
- **Two more inputs,** each with two spots. A ball: the same plan at distance 0.3, with all radii 0.1 and
  the glow at `[0.21, 0]`. A fish below the center: distance 0.6, the blob at `[0, -0.15, 0]` with radii
  `[0.04, 0.04, 0.25]`, and the glow at `[0, -0.12]`. I saw no recommendation change because of it.

### Gaps for the owner to decide
Each is allowed by README.md or NOTES.md.

1. **A lamp that would hide the subject can be recommended.** Add to the sample an arrangement whose one
   lamp is `{"at": [0, 0, 0.8], "lumens": 6000, "beam": 100}`, straight between the lens and the fish.
   It wins by 91.0 to 80.6, and its picture is clear, since lamps aren't drawn. With a reach, the same
   lamp is refused as in the picture. Should a fixed lamp that's in the picture get a warning?
2. **"True colors" shows a dark subject as a pale one.** Take one blob at the center, at distance 1, with
   radii `[0.2, 0.1, 0.06]` and the near-black color `#202428`. The middle of that picture is `#9baab9`,
   much like the `#a8b0b9` that a pale gray `#a0a8b0` gets. Each picture is exposed for its own subject,
   but this one's title promises the colors as written.

Also seen, and only nuisances:
- A Hebrew name with a right-to-left mark (U+200F), as pasted text can have, is refused with "must be
  one line of text, and not blank". It's one line and isn't blank, and the mark can't be seen.
- A lamp with a beam of 180 gets the same map whether it's aimed at the subject or away from it.

### What else I tried, on the built program, and found right
- 25 random tunings with glows, gels, shallow water and reaches up to 5 m, half of them mirrored. The
  printed places, typed back with no reach, gave the same scores and the same picture each time.
- Changing just the murkiness, the distance, the depth or the lumens. Contrast moved the right way.
- Beams of 4 to 10 degrees on small subjects, over 20 seeds in four dives. The recommendation held.
- A blob written twice, a blob or a lamp inside a blob, and one lamp against two of half its lumens.
- Names with noncharacters or XML's own marks, 19 ways to write a color, a byte order mark, a repeated
  field and the extreme seeds.
- Four runs saving one sheet at once, a save cut short by a size limit, an interrupt, and a plan replaced
  during a run. The sheet was always whole. A plan that's reached through a file descriptor is protected.
- Size: tuning two lamps took 71 s with 400 blobs, and 39 s beside 12 fixed lamps. 200 arrangements took
  73 s and 400 MB of memory, for a sheet of 125 MB.

## 2027-01-07, at eebb9f7
**No bug found.** Four gaps that could hurt are listed below, for the owner to decide.

### What I tried, on the built program
- The 28 given cases, which all pass.
- About 1,900 random plans with extreme sizes, lights and beams. None crashed. The 1,536 that were
  accepted printed the same with their twins written out. Six of their sheets differed; the two that I
  looked at had a beam on the map turned by -180 and not 180 degrees, since I had typed a twin at -0.
- Tuning against my own model of its rules, with pairs, fixed lamps and shallow water. All 30 tunings
  gave the same places and contrast, and all 28 bad starts were refused.
- Seven lamp places against my own integration of the optics, which has no specks. Contrast was within
  6 points, and mostly lower, as specks would make it. Over 25 seeds in four dives, the recommendation held.
- Bad values of `mirror`, nulls, odd names and colors, and plans that were cut short, doubled or piped.
- A sheet that's the plan by another path, a dangling or looping link, a folder or a pipe.
- Sheets in Chromium, one with a tuned pair and a Hebrew name, and one at width 2400.

### Gaps for the owner to decide
Each is allowed by README.md or NOTES.md. The last three use a dive with `"depth": 20, "murkiness": 3,
"daylight": 0`, one lamp of 2000 lumens, and the default width.

1. **A second plan can be lost.** `tmp/main reef.json wreck.json`, which is what `tmp/main *.json` means
   in a folder of two plans, replaces wreck.json with the sheet, gives no warning and exits with 0. Only
   the plan that's read is protected. Should it refuse to replace a file that isn't a sheet?
2. **Tuning can make a scattered subject much worse.** At distance 2, take six white blobs with all radii
   0.004, at `[-0.47, 0.14, 0]`, `[-0.48, -0.15, 0]`, `[0.31, -0.21, 0]`, `[-0.32, 0.11, 0]`,
   `[-0.11, -0.27, 0]` and `[0.49, -0.21, 0]`. The lamp has `"at": [-0.5, 0, 0], "beam": 50, "reach": 0.75`.
   It scores 78.2 as written and 42.1 tuned, aimed 1.1 m left of the subject's center. The original is
   rightly recommended, but a draft at `--width 60` recommends the tuned one, at 99.1. Tuning lost
   contrast for 3 of 5 random schools like this, and for none of 10 with larger blobs.
3. **Adding a reach can get a good plan refused, for a reason that misleads.** With that distance and
   lamp, take three white blobs with all radii 0.003, at `[0.17, -0.12, 0]`, `[0.11, 0.06, 0]` and
   `[0.08, -0.2, 0]`. Without the reach it scores 77.8. With it, the exit code is 1, for "the blobs are
   too small, for how far apart they are, to be seen". The ticket asked for this, but the message names
   neither tuning nor width 60, and no `--width` helps.
4. **A lamp that starts well off the subject isn't tuned at all.** At distance 1, take one tomato blob at
   the center with radii `[0.2, 0.1, 0.06]`. The lamp has `"at": [-0.3, 0, 0], "aim": [-1.5, 0, 0],
   "beam": 30, "reach": 0.75`. The tuned row has the same place and a contrast of 0.0. From an aim of
   `[-0.5, 0, 0]`, which also scores 0.0, it reaches 94.2.

Also seen, and only a nuisance: a lamp that's aimed at itself in a later arrangement, or a missing folder
for the sheet, is reported only after tuning. That took 25 s with three pairs and the sample's fish.
