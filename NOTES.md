# Notes

## Rules that must always hold
1. A layer is flagged only where every measurement with a cutoff is present and passes, at every
   reading along its part of the hole, left out or not.
2. Good rock that's thick enough is flagged whole, whether the hole first met it falling or rising,
   and a layer below the minimum never is.
3. The printed thicknesses add up exactly to the printed total, and no vertical depth is counted
   twice.
4. Depths and thicknesses are vertical, and follow the survey.
5. A curve never draws a false line: not across its track when it wraps, and not over missing data.
   No curve or shading is drawn across readings that were left out.
6. A curve that's off scale is never drawn in the stroke of one that's on scale.
7. Shading appears only where the chosen curves have crossed.
8. The zones' printed Net adds up exactly to the layers' printed total, wherever the tops fall.
9. In every row of the summary, Net is at most Logged, and Logged is at most Gross.
10. A mean uses only measurements that are present, on steps of that zone's net rock.
11. Choosing a zone never changes which rock qualifies. Rule 2 is about whole layers, before
    `--only` shows a zone's part of them.
12. A zone's row in the summary is the same with and without `--only`.
13. A null or a depth unit that a LAS header states, in one of the ways that README.md gives, is
    obeyed, or the file is refused.
14. No zone whose top is given by `MD` holds rock logged before that top without a note. This goes
    by rounded vertical depths, as the zones do.
15. A track's scale ends can always be read. They and each curve's name and unit are inside the
    track's header, and clear of other text.

## Other rules
These are the ones that neither SPEC.md nor README.md gives.

### Inputs
- Depths are read to four decimal places, and must be within 100,000 of the surface.
- Readings whose depths repeat or change direction are refused, and so is a curve that the config
  names but the file lacks or has twice. Columns that the config doesn't name aren't read.
- A depth that equals a null value is real if it isn't negative and is in step with the others.
  Otherwise it's missing, and the file is refused.
- A LAS header line's value ends at its last colon, so a LAS 2.0 well name may contain one. But a
  depth unit is looked for only before the first colon, and "TVD" or "vertical depth" anywhere after
  it, even in "not TVD". Each unit that's found must be the team's, even if one line has two. A
  `STRT` or `STOP` with its unit away from the dot gives a depth if it has just one number.
  `NULL.9999 :`, `NULL-99.25` and `STOP DATE.` are refused, but `STEP2`, `STOP_DATE` and `STRT-X`
  are other names.
- The config can name a LAS curve that was passed over as the depth for being vertical.
- With an even number of steps, the default `max_gap` goes by the shorter of the middle two.
- A survey that starts below depth zero is tied to a vertical hole at zero. Past either end of a
  survey, the hole goes straight on. A survey that reverses between two stations is refused.
- A top's name loses the spaces around it. The name after `--only` is compared as the tops' names
  are, and `Total` isn't a zone.

### Layers and zones
- A layer's top and base are rounded to a hundredth. Its thickness is their difference, and that is
  what's compared with the minimum. A layer with no thickness, as in a level hole, never counts.
- Readings at the same vertical depth are in the order that the hole was going: a later one is below
  the others at the hole's deepest so far, and above them at its shallowest. A level start goes with
  the way that the hole leaves it. An MD label at such a depth gives the first along the hole.
- A mean that's halfway between two printed values is rounded away from zero, within the limit that
  README.md gives for large means.
- A zone with no thickness lists no layer, even if it's inside one.
- Where `--only` cuts a layer, the MD is interpolated as for the chart's MD labels. It's blank if no
  curve runs there, because the hole climbed between the readings on either side.

### When a note is given
- A LAS file seems cut short if its `STRT` or `STOP` is over half the median step beyond the curve
  that's used as its depth. It's still read, since people also trim files by hand.
- A top past the survey's end gets the note on that end. Tops are checked and get their notes even
  with `--table`.
- The note on gaps counts those up to the last reading that counts. Later ones change nothing.
- A curve with several cutoffs gets the note on unlisted nulls only if none of them has a `min`.
- Of two tops at the same MD, the note on rock logged before a top names the first in the file. It's
  given even if that zone has no thickness or no net rock.
- A step that a mean skips gets no note if it has no thickness, by rounded depths.

### The chart
- A chart that would be over 10,000,000 pixels tall is refused, and so is a `depth_scale` at which
  no well could be seen.
- A value that's on either end of a scale, to the nearest hundredth of a pixel, doesn't wrap.
- A lone reading's dot is hollow if it has wrapped. An arrow that would mostly cover the one above
  it is left out.
- A track's grid follows its first curve. A log scale's decade has no label if that would reach the
  next column.
- In a header, a line breaks before the unit or at a space, or else inside a word that's too wide. A
  shading's label breaks too. Scale ends that are too long to share a line each get their own.
- The labels of thin layers and the names of thin zones move apart so as not to overlap, and each
  has a line to its layer or zone.
- A zone with no thickness is named on the chart if its top is on it. A zone that gives way to the
  next at the very top of the axis isn't.
- With `--only`, the chart names just that zone, and draws just the tops at its top and base. A cut
  layer's flag runs to the cut, or to the end of the axis if that comes first.
