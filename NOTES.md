# Notes

## Open questions about the spec
- **Where does a layer end?** Here it runs from its first passing reading to its last, since nothing
  is known to pass beyond them. Packages that give each reading half a step on either side report
  one step more for each layer.
- **What about a hole that climbs again?** Here each vertical depth counts once, on the first pass.
  Readings above the deepest one so far are left out, and the user is told how many.
- **Is "thickness" vertical?** Here it is. The inputs don't give the dip of the beds, so it isn't
  the thickness across them.

## Rules that must always hold
1. A layer is flagged only where every measurement with a cutoff is present and passes.
2. Good rock that's thick enough is always flagged, and a layer below the minimum never is.
3. The printed thicknesses add up exactly to the printed total, and no rock is counted twice.
4. Depths and thicknesses are vertical, and follow the survey.
5. A curve never draws a false line: not across its track when it wraps, and not over missing data.
6. A curve that's off scale is never drawn in the stroke of one that's on scale.
7. Shading appears only where the chosen curves have crossed.
