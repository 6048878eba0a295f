# Color at Depth

This command lets an underwater photographer try out lamp positions before the dive. You describe a
subject, the water and some lamp arrangements. It photographs each arrangement, saves a contact sheet,
and recommends the one with the best subject contrast. The sheet also shows how the subject's colors
fade with depth and with distance.

## Running it

Build the command, and give it a plan and a name for the sheet:

    stet build
    tmp/main examples/reef-fish.json tmp/sheet.svg

That takes a few seconds, and prints:

    Arrangement               Contrast  Color kept   Haze
    Daylight only                 45.4       35.2%  14.5%
    Beside the lens               59.7       68.7%  29.1%
    Two arms, aimed in            71.2       75.3%  15.1%
    Two long arms, aimed out      80.6       80.7%   5.5%
    Spot from above               73.0       64.7%   3.1%
    Backlight and fill            49.5       61.6%  29.6%

    Recommended: Two long arms, aimed out (contrast 80.6)

Open tmp/sheet.svg in a browser. Each arrangement has a card with its picture, its scores and a map of
its lamps. Each picture is exposed for its own subject, except "True colors", which has no lighting.

Add `--width 240` for a quicker draft, or `--width 960` for sharper pictures. The width can move the
scores and the recommendation, so decide at the default of 480, or more.

## Writing a plan

A plan is a JSON file that has a dive and the arrangements to try on it. This one is a glowing jellyfish:

```json
{
  "dive": {
    "depth": 30, "murkiness": 5, "distance": 1, "daylight": 0,
    "blobs": [
      { "at": [0, 0.05, 0], "radii": [0.16, 0.1, 0.16], "color": "hotpink" },
      { "at": [-0.07, -0.1, 0], "radii": [0.02, 0.13, 0.02], "tilt": -12, "color": "#ffa040" },
      { "at": [0.07, -0.1, 0], "radii": [0.02, 0.13, 0.02], "tilt": 12, "color": "#ffa040" }
    ],
    "glows": [{ "at": [0, 0.06], "radius": 0.05, "color": "cyan", "nits": 60 }]
  },
  "arrangements": [
    { "name": "No lamps", "lamps": [] },
    { "name": "On the camera", "lamps": [{ "at": [0, 0.1, 0], "lumens": 3000 }] },
    { "name": "Left arm", "lamps": [{ "at": [-0.6, 0.2, 0.2], "lumens": 3000, "beam": 60 }] }
  ]
}
```

Lengths are in meters, up to 1000. A point is `[right, up, away from the camera]`. A color is written
as in CSS. The camera looks at the subject's center, and zooms to fit it.

| In | Field | Meaning |
|-|-|-|
| dive | `depth` | It's from 0 to 11000. |
| | `murkiness` | It's from 0, the clearest blue ocean, to 10, green water in which you see some 4 m. |
| | `distance` | This is from the camera to the subject's center. |
| | `daylight` | This is lux at the surface: 0 at night, 100000 in full sun, and 20000 if left out. |
| | `seed` | This optional whole number picks another moment in the specks' drift. |
| blobs | `at`, `radii`, `color` | A blob is an ellipsoid, placed from the subject's center. |
| | `tilt` | This optional angle turns it counterclockwise, in degrees. |
| glows | `at`, `radius`, `color` | A glow is an optional round patch, painted on the blobs from the front, that makes its own light. |
| | `nits` | This is how brightly it shines. A phone's screen is some 300. |
| lamps | `at`, `lumens` | A lamp is placed from the camera. For a strobe, divide its lumen-seconds by the shutter time. |
| | `aim` | This is a point from the subject's center, which is the aim if it's left out. |
| | `beam` | This is 1 to 180 degrees from edge to edge, and 90 if left out. |
| | `filter` | This is the color of an optional gel. |
| | `mirror` | If it's `true`, the lamp has a twin that's the same but for left and right. |
| | `reach` | If it's given, the lamp may be moved up to this far from the camera. |

A plan is refused if two arrangements' names read the same, or if a lamp is above the surface, which
means higher above the camera than the dive is deep.

## Reading the scores

Haze is the glare in the lamps' beams, the lit specks and daylight's veil.

- **Contrast**, from 0 to 100, is `own light / (own light + the frame's mean haze + sensor noise)`,
  averaged over the subject. Only this score decides. A silhouette has little light of its own, so it
  scores low, however striking it looks.
- **Color kept** is how much of the subject's true color its own light shows through the haze. The true
  color is the blob's, or a glow's where one shines. A white spot that has lost all its red keeps 66.7%,
  or 50.0% if half the light is glare.
- **Haze** is the share of the light in the subject's part of the picture that isn't the subject's.

Light is followed in six bands, and scatters once. The water's figures are typical and not measured
at your site, so use the scores to compare arrangements, and not to set an exposure.

## Lamps in the picture

A lamp is out of the picture if it isn't ahead of the camera, or if it's at least 5 cm left of, right
of, above or below the rectangle that the camera sees at that distance ahead.

Lamps aren't drawn, so one that would hide the subject can still be recommended. Each lamp that isn't
out of the picture gets a warning on its card, and a line before the recommendation:

    Warning: lamps[0] of "In front" would be in the picture.

## Finding better places

Give a lamp a `reach`, and the command tunes it: it moves the lamp and its aim a step at a time, for as
long as the contrast rises. Add `"reach": 0.75` to both lamps of "Two arms, aimed in" in
examples/reef-fish.json. A row named "Two arms, aimed in (tuned)" then follows it, with a contrast of
89.4 against its 71.2, and competes for the recommendation. The new places are printed after the table:

    Two arms, aimed in (tuned):
      lamps[0]: "at": [-0.35, -0.10, 0.65], "aim": [-0.40, 0.00, 0.00]
      lamps[1]: "at": [0.35, 0.10, 0.65], "aim": [0.35, 0.20, 0.00]

Type those into your arrangement, and it gets the tuned row's scores. To get one setting for both arms,
write just the left lamp, with its reach and `"mirror": true`. Its twin follows it in every move.

A lamp with a reach is movable. Its `at` and `aim` have to be in whole centimeters, and it and any twin
have to start in allowed places. A place is allowed if it's within the reach, not above the surface, out
of the picture, and at least 10 cm from the camera and from every other lamp or twin.

With that fish on four cores, tuning takes about 4 seconds for two movable lamps, and a minute for six.
It stops when no step helps, so a different start may find a better place. It has two other limits:

- **It can make a subject of tiny, scattered blobs much worse.** Moves are judged at width 60, so that
  the advice is the same at any width, and such blobs barely show there. Compare the two rows at the
  default width. If the subject doesn't show at 60 at all, the plan can be scored only without the reach.
- **A lamp that starts aimed well off the subject may not move at all,** since no single step helps.
  Start with its beam on the subject.

## Your files and the exit codes

The sheet never replaces the plan. It replaces another file only if that's empty or begins with `<svg`,
as every sheet does. A link is judged by what it points to.

The exit code is 1 for a mistake in the plan. It's 2 for a wrong command line, a plan that can't be read
or a file that mustn't be replaced, and 3 if the output couldn't be written.

## What's proved

The proofs start from the plan once it has been read, and are about runs that finish.

- **The recommendation.** No row has more contrast than the recommended one, and each that's listed
  before it has less. The last line that's printed names it, with its score.
- **The same specks.** Every arrangement is photographed against the same specks, each drawn once and
  lit at its own place. Its scores depend only on the dive, the width and its own lamps.
- **Both trips.** Along each ray, a lamp's light fades on its way to the subject or a speck, and again on
  its way back, each band at its own rate. A glow fades only on the way back, and no glare is counted as
  the subject's light.
- **Beams.** A lamp lights no place outside its beam. A beam adds no glare to a line of sight that never
  crosses it, even behind the camera or the subject.
- **Glows.** Where a ray meets a blob farther back than that blob's center, no glow is in its light or
  its true color.
- **Haze.** With the subject's own light unchanged, more haze never raises Contrast or Color kept, for
  any light from 0 to 1e30 nits. If none of the subject's own light is in a picture, it keeps 0.0% of
  its color.
- **Places.** No lamp or twin that's scored is above the surface. Each movable one is in whole
  centimeters and in an allowed place, to within a nanometer. The check of places refuses an arrangement
  only if it breaks one of those rules.
- **Lamps in the picture.** For each row, just the lamps that aren't out of the picture are found, in
  order. A twin is in the picture just when its lamp is.
- **Mirrored lamps.** A mirrored lamp gets exactly the scores and the picture of the same two lamps
  written out, with any reach kept. After tuning, its twin is still its exact mirror image.
- **Tuning.** Each arrangement is scored as written. Each that has a movable lamp is followed by a tuned
  one, in which only those lamps' `at` and `aim` differ, and other arrangements don't change that advice.
  Lamps that are put in the tuned places, and keep their reach, get the tuned row's scores. At width 60,
  tuning never lowers contrast.
- **The results.** A picture is developed from the very light that was scored. The table and the sheet
  are made from the same results, and the table is printed only once the sheet has been saved. Breaking
  a name into lines loses, adds and moves nothing.
- **Your files.** Only the sheet is saved, and only after the system has said that it isn't the plan's
  file. A file is replaced only if it's empty or begins with `<svg`, provided that no other program
  changes it during the run.

## What's only tested

- **The command.** Tests cover reading the plan, that a valid one is accepted and doesn't crash, which
  names read the same, the messages and their order, and the exit codes.
- **The light.** Tests cover where a ray hits, shadows, daylight, the water's rates, the arithmetic on
  bands, and that more water never leaves more of a band. They cover a beam's aim, angle, lumens and
  filter, how much glare it gives and from where, and glare's own fading. They also cover where a glow
  does show, how it mixes into a true color, how the specks are scattered and spread over pixels, and
  how rays make a picture.
- **The scores.** Tests cover their formulas, and that light stays in the range that the proof assumes.
- **Tuning.** Tests cover which moves it makes, where it stops, that it finds a better place at all, and
  that the printed places read back exactly. They also show that the picture which lamps keep out of is
  just what the camera sees.
- **What's shown.** Tests cover the table's rows, the printed places and warnings, and all that's drawn
  on the sheet. That text fits its card is measured in Chromium too, with two fonts.
- **Saving.** Tests show that an old sheet is replaced, that a sheet is saved whole or not at all, that
  links are followed, and that a file which appears during the scoring is left alone.

The plan's ranges, and that each score is from 0 to 100, are checked on every run.

## Changing it

Start at src/main.stet, and then src/study.stet. Each module's tests are beside it, and src/end_to_end/
has the whole command's, in a file for each rule. NOTES.md has the rules that must always hold, and the
finer points. To check a change, run `stet prove --thorough` and `stet test --thorough --scripts`.
