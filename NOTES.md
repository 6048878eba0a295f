# Notes

## Open questions about the spec
- **What is "subject contrast"?** The spec gives no formula. Here it's how well the subject's own
  light stands out from the haze, so a black silhouette on bright water scores low, however striking.
- **What is a "glowing patch"?** Here it makes its own light, as in bioluminescence. It isn't
  fluorescence, which a lamp would have to excite.

## Rules that must always hold
1. Every arrangement is judged against exactly the same drifting specks. Its score doesn't depend on
   which others I list, or in what order.
2. Lamp light fades on its way to the subject, and again on its way back.
3. The recommended arrangement has the highest printed score. A tie goes to the one that I listed first.
4. Water never adds color: each band fades at its own rate, and more water never leaves more of it.
5. Glare comes only from inside a beam, and more glare never earns a better score.
6. The sheet shows the scores and the recommendation that were printed, and never replaces my plan.
