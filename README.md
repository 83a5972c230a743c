# welllog

Draws a well's measurements as an SVG of parallel tracks against true vertical depth (TVD), and
flags the rock layers that meet your cutoffs.

    stet build -o tmp/welllog
    tmp/welllog example/tern-7.las -s example/survey.csv -c example/team.json -o tmp/tern-7.svg
    tmp/welllog example/tern-7.las -s example/survey.csv -c example/team.json --table

Without `-o`, the chart is printed. `--table` gives just its table of layers, as text, and `--title`
names it. The exit code is 1 for a mistake in an input, 2 for a wrong command line or a file that
can't be read, and 3 if the output can't be written.

## Inputs
**Readings** are LAS 1.2 or 2.0, or CSV with a header. Distance along the hole is the column `MD`,
`DEPT` or `DEPTH`, and may run up or down. A blank, `NaN` or a null value is a missing measurement.

**The survey** is CSV with the columns `MD`, `INC` and `AZI`, in the readings' depth unit and in
degrees. Without `AZI`, the hole keeps one bearing. Depths are converted by minimum curvature.

**The config** is JSON, such as [example/team.json](example/team.json). Curves are named in any case.

| Setting | Default | Meaning |
|-|-|-|
| `cutoffs` | needed | Each has a `curve`, and an inclusive `min` or `max` or both. With neither, the curve only has to be present. |
| `min_thickness` | 0 | Layers that are thinner than this, vertically, are excluded. |
| `depth_unit` | `"m"` | Or `"ft"`. A LAS file in another unit is refused. |
| `max_gap` | 1.5 × the median step | No curve or layer crosses a longer step between readings. |
| `null_values` | `[-999.25, -999, -9999]` | These mean "missing", as does a LAS file's own `NULL`. |
| `depth_scale` | 200 | The chart is drawn at 1 to this. |
| `tracks` | needed for a chart | Each has `curves`, a `scale` of `"linear"` (the default) or `"log"`, and optional `shading`. |

A track's curve has `curve`, `left` and `right`, and may have a `color` (`"#rrggbb"`) and a `unit`.
A shading such as `{"curve": "RHOB", "left_of": "NPHI"}` fills the area where the first has crossed
to the left of the second, and may have a `color` too.

## Reading the chart
- A layer runs from its first passing reading to its last, so a lone reading isn't one.
- A curve that leaves its track goes on from the opposite edge, paler and dashed, or dotted if it
  wraps again. Its shading wraps with it, and is paler too.
- A value that would wrap more than nine times, or is zero or less on a log scale, is an arrow at the
  edge. A reading with no neighbor to join is a dot.
- If the survey ends early, the readings have gaps or the hole climbs, a note says so, on the chart
  and on standard error.

## What's proved and what's tested
Proved, for the readings once they're at their vertical depths:
- A layer has only readings where every measurement with a cutoff is present and passes. It never
  crosses a step that's longer than `max_gap`, and is never thinner than the minimum.
- Every unbroken run of such readings that's thick enough is inside one layer, and no layers overlap.
- The total is exactly the sum of the layers' thicknesses.
- Each piece of a wrapped curve is inside its track, and is on the line between two neighboring
  readings, to a hundredth of a pixel. No piece of that line is left out.

Only tested: reading the files, the conversion to vertical depth, placing values on the scales, the
shading, the labels, and writing the layers, the total and the pieces into the SVG or the table.
Tests read the finished SVG back to check its lines and its sums. A million readings of six curves
take about 3 seconds and 800 MB.
