# Notes

## Open questions about the spec
None.

## Rules that must always hold
1. Every arrangement is judged against exactly the same drifting specks. Its scores don't depend on
   which others I list, on their order, or on whether any is tuned.
2. Lamp light fades on its way to the subject, and again on its way back. Water never adds color: each
   band fades at its own rate, and more water never leaves more of it.
3. The recommended arrangement has the highest printed score. A tie goes to the one that I listed first.
4. Glare comes only from inside a beam, and haze never earns a score. With the subject's own light
   unchanged, more haze of any color never raises Contrast or Color kept. A subject that sends no light
   of its own to the camera keeps 0.0% of its color.
5. A glow is never on a blob's far half, which is farther back than that blob's center.
6. The sheet shows the scores and the recommendation that were printed, and each arrangement's whole name.
7. My plan is never replaced, and no other file of mine is unless it's empty or begins with `<svg`.
8. No arrangement with a lamp above the surface is ever scored. A tuned lamp is always in an allowed
   place, and so is its twin.
9. Every lamp in the picture gets its warning, and no other does.
10. If I type the printed places into my arrangement, it gets exactly the tuned row's scores.
11. At width 60, tuning never lowers contrast.
12. A mirrored lamp gets exactly the scores of the same two lamps written out, and after tuning they're
    still exact mirror images.

## Other rules that a user would notice

### Refusals
- A plan is refused, and nothing is saved, if it has an unknown field, no blobs, no arrangements, a blob that isn't at least 1 cm in front of the camera, a glow whose center is on no blob, a lamp that's aimed at its own place, or a subject too sparse to show in any pixel.
- Only the first mistake is told. Lamps' places are checked before anything is scored, one arrangement at a time, and in each a lamp above the surface comes first. A lamp that's aimed at itself, or a subject that doesn't show, is found only as each row is scored or tuned.
- `lamps[1]` and the like count only the lamps that I wrote, and a message calls a twin "the twin of lamps[1]".
- A lamp of 0 lumens is refused or warned of like any other.
- Two names read the same if they differ only in case, in how an accent was typed, in spaces at either end, in the kind or number of spaces in a run, or in invisible characters, which are those that Unicode calls default ignorable. Look-alike letters from different alphabets count as different. Names are printed as written.
- A name of nothing but invisible characters and spaces is refused as blank. A tuned name that reads the same as another is refused too, and the message gives the one that would be listed later.
- If the subject shows at my width and not at 60, the message names the first arrangement that has a reach.

### Light and scores
- A score is rounded to one decimal place before it's compared, so scores that print alike are a tie. An arrangement with no lamps may be the one that's recommended.
- The camera zooms to fit each blob's box, and not its outline. So a deep subject that's close looks small, and can be refused as too small at the smallest widths.
- For Color kept, a spot's own red, green and blue are each taken as a share of all the light seen there: its own, the haze and sensor noise. Each share is capped at that channel's share of the true color, and the three are added. That's averaged over the subject, with lighter colors counting for more.
- A spot's true color is each glow's color times its strength there, plus the blob's color times what those strengths leave of 1, mixed as light. Strengths that come to more than 1 are scaled to add up to 1, for the true color alone.
- A glow's strength is the share of its nits that it gives at a spot: 1 in the middle, 0 at the rim, and 0 on a blob that it isn't painted on. Its nits don't enter the true color, but a glow with 0 nits or a black color counts as left out.
- Where blobs overlap as seen from the front, a glow is painted only on the nearest. A glow lights nothing else, and isn't fluorescence.
- The specks are frozen at one moment. They shine in a beam or in daylight, and cast no shadows. Blobs cast shadows in lamp light, but not in daylight.
- For their light, the camera, the lamps and the subject all count as being at the dive's depth, with no surface or seabed in view. Aims, blobs and the strips' standard lamp may be above the surface.

### Lamps and tuning
- A place exactly at a limit is allowed, the surface included. It may miss its reach, the 10 cm or the 5 cm by a nanometer, for a warning too, so that rounding can't count against it. The surface and whole centimeters are exact, so 0.30000000000000004 is refused.
- Warnings go in the order of the rows, tuned ones included, and then of the lamps. A twin has no line of its own, and a lamp that's hidden behind the subject has one. A warning changes no score, and the exit code is still 0.
- A move shifts one lamp's `at` left, right, down, up, back or forward, or its `aim` left, right, down or up. Tuning makes the move that gives the highest printed contrast, and a tie goes to the earlier lamp and then the earlier move. The step is 20 cm until no move helps, and then 10, 5 and 2 cm.
- A move doesn't count if it would leave a lamp or a twin in a place that isn't allowed, aim a lamp at its own place, or take its aim past 1000 m.
- A mirrored lamp with no reach may be straight above or below the camera. Its twin is then in the same place, and both shine.
- A twin counts as written right after its lamp, and the map shows both. A pair is tuned as one, so its tuned row can differ from that of two written lamps, and only the written lamp's place is printed. A move may take it across to the other side, and its twin then crosses too.

### The sheet
- Pictures have no white balance, and a stronger lamp doesn't simply look brighter. A highlight keeps its color, however bright it is, and doesn't burn out to white as it would in a real camera.
- "True colors" shows each spot in its true color, glows included, on black. A pixel at an edge mixes the colors in it as light. A black blob can't be told from the background there.
- The strips of small pictures use standard lighting, and not the plan's: 20000 lux of daylight for depth, and one white lamp at night for distance. Distances over 1000 m are left out, and titles give lengths to the millimeter, or from 10000 m to the centimeter.
- A name takes as many lines as it needs, inside its card and clear of the scores and the map. So does the recommendation, inside the sheet. Lines break at spaces of any kind, and inside a word only if it may be too wide for a line.
- The viewer picks the font, so letters' widths are estimated on the wide side, and a line may break earlier than it had to. A viewer draws a run of plain spaces as one. A great pile of accents on one letter can reach out of its line.
- Under its scores and its map, a card has any warning, and then two lines for each tuned lamp. The cards in a row all grow to fit its longest name and its most such lines.
- All the maps share one scale, which fits the tuned places too.

### Files
- The `<svg` has to be a file's very first four bytes, with no space or byte order mark before it. Any drawing that begins so counts as a sheet. A file that can't be read is left alone even if it's empty.
- The sheet's file is looked at both before the scoring and after it. One that another program saves just as the sheet is being written can still be lost.
- /dev/stdout is a link, so it's refused if it leads to a file that holds something else.
- If the sheet's folder can't be looked in, nothing is scored or replaced, and the exit code is 3.
