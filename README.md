# Color at Depth

Try out your lamp positions before the dive. Describe a subject, the water and some lamp
arrangements, and this command photographs each one, saves a contact sheet, and recommends the
arrangement with the best subject contrast. The sheet also shows how the subject's colors fade with
depth and with distance. Give a lamp a reach, and the command looks for a better place for it too.

    stet build
    tmp/main examples/reef-fish.json tmp/sheet.svg

That takes a few seconds, and prints:

    Arrangement               Contrast  Color kept   Haze
    Daylight only                 45.4       35.2%  14.5%
    Beside the lens               59.7       68.7%  29.1%
    Two arms, aimed in            71.2       75.3%  15.1%
    Two long arms, aimed out      80.6       80.7%   5.5%
    Spot from above               73.0       64.7%   3.1%
    Backlight and fill            49.5       61.6%  29.6%

    Recommended: Two long arms, aimed out (contrast 80.6)

Open the sheet in a browser. `--width 240` makes a quicker draft, and `--width 960` sharper pictures.
Scores are measured on the pictures' pixels, so the width can move them, and with them the
recommendation. Decide at the default width of 480, or more.

An existing file is replaced only if it's empty or begins with `<svg`, as every sheet does. Any other
file, or one that can't be read to find out, is left alone. A link is judged by what it points to.

The exit code is 1 for a mistake in the plan, 2 for a wrong command line, a plan that can't be read or
a file that mustn't be replaced, and 3 if the output couldn't be written.

## A plan

```json
{
  "dive": {
    "depth": 30, "murkiness": 5, "distance": 1, "daylight": 0,
    "blobs": [
      { "at": [0, 0.05, 0], "radii": [0.16, 0.1, 0.16], "color": "hotpink" },
      { "at": [-0.07, -0.1, 0], "radii": [0.02, 0.13, 0.02], "tilt": -12, "color": "#ffa040" },
      { "at": [0.07, -0.1, 0], "radii": [0.02, 0.13, 0.02], "tilt": 12, "color": "#ffa040" }
    ],
    "glows": [{ "at": [0, 0.06], "radius": 0.05, "color": "cyan", "nits": 60 }]
  },
  "arrangements": [
    { "name": "No lamps", "lamps": [] },
    { "name": "On the camera", "lamps": [{ "at": [0, 0.1, 0], "lumens": 3000 }] },
    { "name": "Left arm", "lamps": [{ "at": [-0.6, 0.2, 0.2], "lumens": 3000, "beam": 60 }] }
  ]
}
```

Lengths are in meters, up to 1000. A point is `[right, up, away from the camera]`. A color is written
as in CSS. The camera looks at the subject's center, and zooms to fit it.

| In | Field | Meaning |
|-|-|-|
| dive | `depth` | 0 to 11000 |
| | `murkiness` | from 0, the clearest blue ocean, to 10, green water in which you see some 4 m |
| | `distance` | from the camera to the subject's center |
| | `daylight` | lux at the surface: 0 at night, 100000 in full sun, and 20000 if left out |
| | `seed` | optional: a whole number that picks another moment in the specks' drift |
| blobs | `at`, `radii`, `color` | an ellipsoid, placed from the subject's center |
| | `tilt` | optional: degrees counterclockwise |
| glows (optional) | `at`, `radius`, `color` | a round patch, painted on the blobs from the front, so it's never on a blob's far half. It makes its own light, and isn't fluorescence |
| | `nits` | how brightly it shines. A phone's screen is some 300 |
| lamps | `at`, `lumens` | placed from the camera. For a strobe, divide its lumen-seconds by the shutter time |
| | `aim` | a point from the subject's center, which is the aim if this is left out |
| | `beam` | degrees from edge to edge: 1 to 180, and 90 if left out |
| | `filter` | optional: the color of a gel over the lamp |
| | `reach` | optional: how far from the camera it may be moved, which makes it movable |
| | `mirror` | optional: `true` gives it a twin on the other side. `false` is the same as leaving it out |

A mirrored lamp's twin has the same lumens, beam and filter, and the same `at` and `aim` but for the
sign of their first numbers. The scores, the picture and the map are what they'd be if you had written
the twin yourself, right after the lamp. `lamps[1]` and the like count only the lamps that you wrote.

A plan is refused if a lamp is higher above the camera than the dive is deep, even a lamp of 0 lumens.
A lamp may be right at the surface.

Two names are refused if they differ only in case, in invisible characters such as a zero-width space
or a soft hyphen, or in the kind or number of spaces in a run. Look-alike letters from different
alphabets, such as a Latin and a Cyrillic "a", still count as different. Names are printed as written.
A name of nothing but invisible characters and spaces is refused as blank.

## Lamps in the picture

Lamps aren't drawn, so one that would hide the subject can still score well and be recommended. Each
lamp that isn't out of the picture, by the rule for movable lamps below, gets a line just before the
recommendation, and its card says "A lamp would be in the picture":

    Warning: lamps[0] of "In front" would be in the picture.

The lines go in the order of the rows, tuned ones included, and then of the lamps. A twin has no line of
its own. A lamp of 0 lumens is warned of too. A plan gives no lamp's size, so even one that's hidden
behind the subject gets the warning. A warning changes no score, and the exit code is still 0.

## Finding better places

Add `"reach": 0.75` to both lamps of the sample's "Two arms, aimed in". A row and a card named
"Two arms, aimed in (tuned)" then follow it, with a contrast of 89.4 against its 71.2, and compete for
the recommendation. The new places are on that card, and are printed after the table:

    Two arms, aimed in (tuned):
      lamps[0]: "at": [-0.35, -0.10, 0.65], "aim": [-0.40, 0.00, 0.00]
      lamps[1]: "at": [0.35, 0.10, 0.65], "aim": [0.35, 0.20, 0.00]

Type those into your arrangement, and it gets the tuned row's scores. Lamps without a reach never
move. A movable lamp's place is allowed if it's:

- no farther from the camera than its reach;
- not above the surface;
- at least 10 cm from the camera, and from every other lamp in its arrangement, twins included;
- out of the picture. If it's ahead of the camera, it's at least 5 cm left of, right of, above or
  below the rectangle that the camera sees at that distance ahead.

A place exactly at a limit is allowed. A plan is refused if a movable lamp doesn't start in an allowed
place, if its `at` or `aim` isn't in whole centimeters, or if a tuned name reads the same as another.

A move shifts one lamp's `at` left, right, down, up, back or forward, or its `aim` left, right, down
or up. Tuning makes the move that gives the highest contrast, of those that leave the plan valid, and
a tie goes to the earlier lamp and then the earlier move. The step is 20 cm until no move helps, and
then 10, 5 and 2 cm. It stops there, so **a different start may find a better place.**

To get one setting for both arms, write just the left lamp, with `"mirror": true` and the reach. Its
twin follows it in every move, and the move is judged with both in their new places. The sample's pair
then gets 89.5. The map shows both, and only the lamp that you wrote has a line:

    Two arms, aimed in (tuned):
      lamps[0]: "at": [-0.35, 0.00, 0.65], "aim": [-0.35, 0.00, 0.00]

The twin has to be in an allowed place too, from the start. So a movable pair stays at least 5 cm to
each side of the camera's center line.

Moves are judged by the contrast that would be printed at width 60, so the advice is the same at any
width. At another width, the tuned row can score below yours. If the subject shows at your width and
not at 60, the plan is refused, and the message names the first arrangement that has a reach. It can be
scored without the reach.

With the sample's fish on four cores, tuning takes about 4 seconds for two movable lamps in an
arrangement, 20 for four, and a minute for six. A mirrored pair takes about half as long as two lamps.

## The scores

- **Contrast**, from 0 to 100, is `own light / (own light + the frame's mean haze + sensor noise)`,
  averaged over the subject. Haze is glare, lit specks and daylight's veil. Only this score decides.
  A silhouette has little light of its own, so it scores low, however striking it looks.
- **Color kept** counts only the subject's own light, reflected or glowing. At each spot, its own red,
  green and blue are each taken as a share of all the light seen there: its own, the haze and sensor
  noise. Each share is capped at that channel's share of the true color, and the three are added.
  That's averaged over the subject, with lighter colors counting for more. So haze only ever dilutes
  color: a white spot that has lost all its red keeps 66.7%, or 50.0% if half the light is glare.
  The true color is the blob's, or a glow's where one shines, fading back to the blob's at its rim.
  So a black fish is scored on its glows, and you can see which lamps wash them out.
- **Haze** is the share of the light in the subject's part of the picture that isn't the subject's.

The sheet's "True colors" picture shows each spot in that true color, glows included, on black and with
no shading. Each other picture is exposed for its own subject.

Light is followed in six bands, and scatters once. The water's figures are typical and not measured
at your site, so use the scores to compare arrangements, and not to set an exposure.

## What's proved, and what's tested

The proofs start from the plan once it has been read, and are about runs that finish. Reading the plan,
and that a valid one is accepted and doesn't crash the command, are only tested. So is showing the
results: the table's rows, the printed places and warnings, and all that's drawn on the sheet.

**Proved**, each with where its proof stops:

- **The recommendation.** No arrangement has a higher contrast score than the recommended one, and
  each one that's listed before it has a lower score. The last line that's printed names it, with
  that score.
- **The same specks.** Every arrangement is photographed against the same specks, each drawn once and
  lit at its own place. Its scores depend only on the dive, the width and its own lamps, and not on its
  name, on which others are listed, or on their order. How the specks are scattered, and how one is
  spread over the pixels around its place, are only tested.
- **Both trips.** A lamp's light fades on its way to the subject or a speck, and again on its way back
  to the camera, each band at its own rate. A glow fades only on the way back, and no glare is counted
  as the subject's light. This is proved one ray at a time. Finding where a ray hits and what's in
  shadow, the water's rates, the arithmetic on bands and putting rays together into a picture are only
  tested. So is glare's own fading on both trips.
- **Only inside a beam.** A lamp lights no place outside its beam. A beam adds no glare to a line of
  sight that never crosses it, even behind the camera or the subject. That a beam has your lamp's aim,
  angle, lumens and filter, how much glare it gives, and that none comes from behind the camera or the
  subject, are only tested.
- **No glow on the far half.** Where a ray meets a blob farther back than that blob's center, no glow is
  in its light or its true color. That a glow does show on the near half is only tested.
- **Haze never earns a score.** With the subject's own light unchanged, more haze of any color, in any
  pixels, never raises Contrast or Color kept. If none of the subject's own light is in a picture,
  its Color kept is 0.0%. The proofs assume that light is from 0 to 1e30 nits. That it always is, and
  the scores' formulas, are only tested.
- **Lamps stay under water.** No arrangement is scored that has a lamp or a twin higher above the
  camera than the dive is deep.
- **Allowed places.** Every movable lamp that's scored, tuned or not, is in whole centimeters and in an
  allowed place, to within a nanometer. So is its twin. No allowed place is refused as not allowed.
  That the picture they keep out of is just what the camera sees is only tested.
- **Lamps in the picture.** For each row, tuned or not, every lamp that isn't out of that same picture
  is found, in order, and no other. A twin is in the picture just when its lamp is. That each one then
  gets its line, and its row's card the warning, is only tested.
- **Mirrored lamps.** As you wrote it, a mirrored lamp gets exactly the scores and the picture of the
  same two lamps written out. After tuning, its twin is still its exact mirror image. Two written lamps
  are tuned one at a time, so their tuned row can differ from a mirrored lamp's.
- **Tuning leaves your arrangements alone.** Each is scored as written, and each that has a movable lamp
  is followed by a tuned one, in which only the movable lamps' `at` and `aim` differ. Tuning changes no
  other row's scores, and other arrangements don't change its advice.
- **At width 60, tuning never lowers contrast.** At any other width, the default included, it can, so
  compare the two rows. That tuning finds a better place at all, which moves it makes and where it
  stops are only tested.
- **Tuned places score the same if you use them.** Put your lamps in the tuned places, and they get
  the tuned row's scores. This, and the rule for mirrored lamps, are proved for lamps that keep their
  `reach`. That the printed figures read back as those very places is only tested.
- **The pictures are what was scored.** An arrangement's picture is developed from the very light that
  was scored. The table and the sheet are made from the same results, and the table is printed only
  once the sheet has been saved.
- **Whole names.** Breaking a name into lines loses, adds and moves nothing. That the lines fit their
  card is only tested, in part by measuring them in Chromium with two fonts.
- **Your files are safe.** The only file that's saved is the sheet, and only after the system has said
  that it isn't the plan's file. A file that's already there is replaced only if it's empty or begins
  with `<svg`, provided that no other program changes it during the run. It's looked at both before the
  scoring and after it. That, seeing through links, and that an old sheet does get replaced are only
  tested. A file that another program saves just as the sheet is being written can still be lost.

**Only tested**, besides those:

- The light: that more water never leaves more of a band, daylight and its veil, that a glow is on just
  the blob that's in front, and how glows and their blob mix into a true color.
- The sheet: that each card has its own picture, unstretched, with its own scores and lamp map, twins
  included. That just the recommended card is marked, and that a highlight keeps its color. The strips'
  pictures and figures, "True colors" included. That the sheet is saved whole or not at all.
- The command: which names count as the same, a tuned arrangement's name, how lamps are numbered, the
  messages and the exit codes.

**Checked at run time:** The plan's ranges, and that each score is from 0 to 100.
