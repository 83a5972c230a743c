# Notes

## Open questions about the spec
- **Where does a layer end?** Here it runs from its first passing reading to its last, since nothing
  is known to pass beyond them. Packages that give each reading half a step on either side report
  one step more for each layer.
- **What about a hole that climbs again?** Here each vertical depth counts once, on the first pass.
  Readings above the deepest one so far are left out, and the user is told how many.
- **Is "thickness" vertical?** Here it is. The inputs don't give the dip of the beds, so it isn't
  the thickness across them.

## Rules that must always hold
1. A layer is flagged only where every measurement with a cutoff is present and passes.
2. Good rock that's thick enough is always flagged, and a layer below the minimum never is.
3. The printed thicknesses add up exactly to the printed total, and no rock is counted twice.
4. Depths and thicknesses are vertical, and follow the survey.
5. A curve never draws a false line: not across its track when it wraps, and not over missing data.
6. A curve that's off scale is never drawn in the stroke of one that's on scale.
7. Shading appears only where the chosen curves have crossed.

## Other rules
- Depths are read to four decimal places, and must be within 100,000 of the surface.
- A layer's top and base are rounded to a hundredth. Its thickness is their difference, and that is
  what's compared with the minimum. A layer with no thickness, as in a level hole, never counts.
- No curve or layer joins the readings on either side of those that were left out for climbing.
- With an even number of steps, the default `max_gap` goes by the shorter of the middle two.
- Readings whose depths repeat or change direction are refused, and so is a curve that the config
  names but the file lacks or has twice. Columns that the config doesn't name aren't read.
- A depth that equals a null value is real if it isn't negative and is in step with the others.
  Otherwise it's missing, and the file is refused.
- A line of an input that isn't UTF-8 is read as Latin-1.
- A LAS file's depth unit may be on its depth curve, `STRT`, `STOP` or `STEP`, and each that's given
  must be the team's.
- A LAS file seems cut short if its `STRT` or `STOP` is over half the median step beyond its
  readings. It's still read, since people also trim files by hand.
- A survey that starts below depth zero is tied to a vertical hole at zero. Past either end of a
  survey, the hole goes straight on. A survey that reverses between two stations is refused.
- A value that's on either end of a scale, to the nearest hundredth of a pixel, doesn't wrap.
- A lone reading's dot is hollow if it has wrapped. An arrow that would mostly cover the one above
  it is left out.
- A track's grid follows its first curve.
- Labels of thin layers move apart so as not to overlap, and each has a line to its layer.
- A chart that would be over 10,000,000 pixels tall is refused, and so is a `depth_scale` at which
  no well could be seen.
- The output never replaces one of the inputs.
