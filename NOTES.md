# Notes

## Open questions about the spec
- If the sheet's folder can't be looked in, there's no telling whether a file is there. Nothing is scored or replaced, and the exit code is 3, as for any sheet that can't be saved. Should it be 2, as for a file that can't be read?

## Rules that must always hold
1. Every arrangement is judged against exactly the same drifting specks. Its score doesn't depend on
   which others I list, or in what order.
2. Lamp light fades on its way to the subject, and again on its way back.
3. The recommended arrangement has the highest printed score. A tie goes to the one that I listed first.
4. Water never adds color: each band fades at its own rate, and more water never leaves more of it.
5. Glare comes only from inside a beam, and more glare never earns a better score. With the subject's
   own light unchanged, more haze of any color never raises Contrast or Color kept.
6. The sheet shows the scores and the recommendation that were printed, and never replaces my plan.
7. A subject that sends no light of its own to the camera keeps 0.0% of its color.
8. No arrangement with a lamp above the surface is ever scored.
9. Each picture shows its arrangement's whole name.
10. A tuned lamp is always in an allowed place, and so is its twin.
11. If I type the printed places into my arrangement, it gets exactly the tuned row's scores.
12. At width 60, tuning never lowers contrast. At any width, it changes no other row's scores.
13. A mirrored lamp gets exactly the scores of the same two lamps written out.
14. After tuning, a lamp and its twin are still exact mirror images.
15. No file of mine is replaced unless it's empty or begins with `<svg`.
16. Every lamp in the picture gets its warning, and no other does.
17. A glow is never on a blob's far half, which is farther back than that blob's center.

## Other rules that a user would notice
- A score is rounded to one decimal place before it's compared, so scores that print alike are a tie.
- The camera zooms to fit each blob's box, and not its outline. So a deep subject that's close looks small, and can be refused as too small at the smallest widths.
- For Color kept, a spot's true color is each glow's color times its strength there, plus the blob's color times what those strengths leave of 1, mixed as light. Strengths that come to more than 1 are scaled to add up to 1, for the true color alone.
- A glow's strength is the share of its nits that it gives at a spot: 1 in the middle, 0 at the rim, and 0 on a blob that it isn't painted on. Its nits don't enter the true color, but a glow with 0 nits or a black color counts as left out.
- Each picture but "True colors" is exposed for its own subject, with no white balance, so a stronger lamp doesn't simply look brighter.
- In "True colors", a pixel at an edge mixes the colors in it as light. A black blob can't be told from the background there.
- A highlight keeps its color, however bright it is. It doesn't burn out to white, as it would in a real camera.
- The specks are frozen at one moment. They shine in a beam or in daylight, and cast no shadows.
- Where blobs overlap as seen from the front, a glow is painted only on the nearest.
- Blobs cast shadows in lamp light, but not in daylight. A glow lights nothing else. Lamps aren't drawn.
- For their light, the camera, the lamps and the subject all count as being at the dive's depth, with no surface or seabed in view. Aims, blobs and the strips' standard lamp may be above the surface.
- The strips of small pictures use standard lighting, and not the plan's: 20000 lux of daylight for depth, and one white lamp at night for distance. Distances over 1000 m are left out, and titles give lengths to the millimeter, or from 10000 m to the centimeter.
- A plan is refused, and nothing is saved, if it has an unknown field, no blobs, no arrangements, a blob that isn't at least 1 cm in front of the camera, a glow whose center is on no blob, a lamp that's aimed at its own place, or a subject too sparse to show in any pixel.
- When names are compared, spaces at either end and how an accent was typed don't count. The invisible characters are those that Unicode calls default ignorable.
- A name takes as many lines as it needs, inside its card and clear of the scores and the map. So does the recommendation, inside the sheet. Lines break at spaces of any kind, and inside a word only if it may be too wide for a line. The cards in a row all grow to fit its longest name.
- The viewer picks the font, so letters' widths are estimated on the wide side, and a line may break earlier than it had to. A viewer draws a run of plain spaces as one. A great pile of accents on one letter can reach out of its line.
- A movable lamp's place may miss its reach, the 10 cm or the 5 cm by a nanometer, so that rounding can't refuse one that's exactly at the limit. The surface and whole centimeters are exact, so 0.30000000000000004 is refused.
- A move doesn't count if it would aim a lamp at its own place, or take its aim past 1000 m.
- A message calls a twin "the twin of lamps[1]", after the lamp that I wrote.
- A mirrored lamp with no reach may be straight above or below the camera. Its twin is then in the same place, and both shine.
- A move may take a mirrored lamp across to the other side, and its twin then crosses too.
- When a tuned name reads the same as another, the message gives the one that would be listed later.
- A tuned card has two lines for each movable lamp, under its scores and its map. The cards in its row grow with it. All the maps share one scale, which fits the tuned places too.
- A card's warning is under its scores and its map, and above any tuned places. The cards in its row grow with it. A lamp gets the same nanometer of slack for the warning as a movable one does for its place.
- An arrangement may have no lamps, and may be the one that's recommended.
- The `<svg` has to be a file's very first four bytes, with no space or byte order mark before it. Any drawing that begins so counts as a sheet. A file that can't be read is left alone even if it's empty.
- The sheet's file is looked at again after the scoring, and one that has appeared meanwhile is refused in the same way. /dev/stdout is a link, so it's refused if it leads to a file that holds something else.
- Scores are printed only once the sheet has been saved.
