# Color at Depth

Try out your lamp positions before the dive. Describe a subject, the water and some lamp
arrangements, and this command photographs each one, saves a contact sheet, and recommends the
arrangement with the best subject contrast. The sheet also shows how the subject's colors fade with
depth and with distance.

    stet build
    tmp/main examples/reef-fish.json tmp/sheet.svg

That takes a few seconds, and prints:

    Arrangement               Contrast  Color kept   Haze
    Daylight only                 45.4       34.0%  14.5%
    Beside the lens               59.7       68.6%  29.1%
    Two arms, aimed in            71.2       75.1%  15.1%
    Two long arms, aimed out      80.6       80.7%   5.5%
    Spot from above               73.0       65.0%   3.1%
    Backlight and fill            49.5       61.1%  29.6%

    Recommended: Two long arms, aimed out (contrast 80.6)

Open the sheet in a browser. `--width 240` makes a quicker draft, and `--width 960` sharper pictures.
The exit code is 1 for a mistake in the plan, 2 for a wrong command line or a plan that can't be
read, and 3 if the output couldn't be written.

## A plan

```json
{
  "dive": {
    "depth": 30, "murkiness": 5, "distance": 1, "daylight": 0,
    "blobs": [
      { "at": [0, 0.05, 0], "radii": [0.16, 0.1, 0.16], "color": "hotpink" },
      { "at": [-0.07, -0.1, 0], "radii": [0.02, 0.13, 0.02], "tilt": -12, "color": "#ffa040" },
      { "at": [0.07, -0.1, 0], "radii": [0.02, 0.13, 0.02], "tilt": 12, "color": "#ffa040" }
    ],
    "glows": [{ "at": [0, 0.06], "radius": 0.05, "color": "cyan", "nits": 60 }]
  },
  "arrangements": [
    { "name": "No lamps", "lamps": [] },
    { "name": "On the camera", "lamps": [{ "at": [0, 0.1, 0], "lumens": 3000 }] },
    { "name": "Left arm", "lamps": [{ "at": [-0.6, 0.2, 0.2], "lumens": 3000, "beam": 60 }] }
  ]
}
```

Lengths are in meters, up to 1000. A point is `[right, up, away from the camera]`. A color is written
as in CSS. The camera looks at the subject's center, and zooms to fit it.

| In | Field | Meaning |
|-|-|-|
| dive | `depth` | 0 to 11000 |
| | `murkiness` | from 0, the clearest blue ocean, to 10, green water in which you see some 4 m |
| | `distance` | from the camera to the subject's center |
| | `daylight` | lux at the surface: 0 at night, 100000 in full sun, and 20000 if left out |
| | `seed` | optional: a whole number that picks another moment in the specks' drift |
| blobs | `at`, `radii`, `color` | an ellipsoid, placed from the subject's center |
| | `tilt` | optional: degrees counterclockwise |
| glows (optional) | `at`, `radius`, `color` | a round patch, painted on the blobs from the front. It makes its own light, and isn't fluorescence |
| | `nits` | how brightly it shines. A phone's screen is some 300 |
| lamps | `at`, `lumens` | placed from the camera. For a strobe, divide its lumen-seconds by the shutter time |
| | `aim` | a point from the subject's center, which is the aim if this is left out |
| | `beam` | degrees from edge to edge: 1 to 180, and 90 if left out |
| | `filter` | optional: the color of a gel over the lamp |

## The scores

- **Contrast**, from 0 to 100, is `own light / (own light + the frame's mean haze + sensor noise)`,
  averaged over the subject. Haze is glare, lit specks and daylight's veil. Only this score decides.
  A silhouette has little light of its own, so it scores low, however striking it looks.
- **Color kept** counts only the subject's own light, reflected or glowing. At each spot, its own red,
  green and blue are each taken as a share of all the light seen there: its own, the haze and sensor
  noise. Each share is capped at that channel's share of the true color, and the three are added.
  That's averaged over the subject, with lighter colors counting for more. So haze only ever dilutes
  color: a white spot that has lost all its red keeps 66.7%, or 50.0% if half the light is glare.
- **Haze** is the share of the light in the subject's part of the picture that isn't the subject's.

Light is followed in six bands, and scatters once. The water's figures are typical and not measured
at your site, so use the scores to compare arrangements, and not to set an exposure.

## What's proved, and what's tested

**Proved:** No arrangement has a higher contrast score than the recommended one, and each one that's
listed before it has a lower score. Every arrangement is scored, in the order listed, by the same
procedure in the same scene, which is made from the dive and the picture's width alone. So the other
arrangements can't change its scores. If none of the subject's own light is in a picture, its Color
kept is 0.0%, whatever the haze.

**Only tested:** That the scene's specks stay in the same places whatever lamps light them. That the
table and the sheet show those scores and that recommendation. All of the optics, including that
lamp light fades on both trips, that a glow fades on one, that more water never leaves more light,
that glare comes only from inside a beam, and that it's kept apart from the subject's own light. The
scores' formulas, including that more haze of any color never raises Contrast or Color kept. That
the sheet never replaces the plan, and is saved whole or not at all.

**Checked at run time:** The plan's ranges, and that each score is from 0 to 100.
