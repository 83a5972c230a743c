# welllog

welllog is for reservoir modelers who want to see where a well meets good rock, and how much of it
there is. You give it the measurements that were logged along the hole, a survey of the hole's slant
and your team's cutoffs, such as "gamma ray of 60 or less". It converts measured depth (MD), which
is distance along the hole, to true vertical depth (TVD). It then draws the measurements side by
side as an SVG chart, and flags the layers of rock that meet all of the cutoffs.

## A first run
From this folder, build the program and list the layers in the example well:

    stet build -o tmp/welllog
    tmp/welllog example/tern-7.las -s example/survey.csv -c example/team.json --table

    Layer   Top MD  Base MD  Top TVD  Base TVD  Thickness (m)
        1  2414.00  2421.80  2224.50   2230.91           6.41
        2  2423.20  2427.40  2232.06   2235.50           3.44
        3  2429.60  2436.80  2237.30   2243.17           5.87
        4  2441.60  2442.60  2247.08   2247.89           0.81
        5  2443.60  2444.80  2248.70   2249.67           0.97
        6  2453.20  2456.00  2256.47   2258.72           2.25
        7  2457.80  2460.80  2260.17   2262.59           2.42
    Total                                               22.17

Each row is a layer that meets the cutoffs, and its thickness is vertical. Leave out `--table` to
get the chart, which has the same table below it, and open the file in a browser:

    tmp/welllog example/tern-7.las -s example/survey.csv -c example/team.json -o tmp/tern-7.svg

| Option | What it does |
|-|-|
| `-s FILE`, `-c FILE` | These give the survey and the config, which are always needed. |
| `-o FILE` | This saves the output, which is otherwise printed. It never replaces one of the inputs. |
| `--table` | This gives the table of layers as text, in place of the chart. |
| `--title TEXT` | This names the well. The default is the name in a LAS file, or else the file's name. |
| `--tops FILE` | This adds the formations to the chart. |
| `--zones` | With `--tops`, this gives [a summary of each formation](#zones-and-their-summary) as CSV, in place of the chart. |
| `--only NAME` | With `--tops`, this shows [just one formation](#one-zone-by-itself). |

Notes, such as one on gaps in the readings, go to standard error, and are on the chart too.
The exit code is 1 for a mistake in an input, 2 for a wrong command line or a file that can't be
read, and 3 if the output can't be written.

## The config
The config is a JSON file that a team can share between its wells. This one asks for at least half a
meter of rock whose `GR` is 60 or less, and draws that curve in one track:

    {
      "cutoffs": [{ "curve": "GR", "max": 60 }],
      "min_thickness": 0.5,
      "tracks": [{ "curves": [{ "curve": "GR", "left": 0, "right": 150 }] }]
    }

A *curve* is a column of the readings. In its name, the case of the letters A to Z doesn't matter.
[example/team.json](example/team.json) uses more of these settings.

| Setting | Default | Meaning |
|-|-|-|
| `cutoffs` | needed | Each has a `curve`, and an inclusive `min` or `max` or both. With neither, the curve only has to be present. |
| `min_thickness` | 0 | Layers that are thinner than this, vertically, are excluded. |
| `depth_unit` | `"m"` | Or `"ft"`. A LAS file in another unit is refused. |
| `max_gap` | 1.5 × the median step | No curve or layer crosses a longer step between readings. |
| `null_values` | `[-999.25, -999, -9999]` | These mean "missing", as does a LAS file's own `NULL`, unless that's blank or `NaN`. Your list replaces the default one, so repeat any of those that you need. |
| `averages` | `[]` | The curves to give means of in the summary, such as `["NPHI", "GR"]`. |
| `depth_scale` | 200 | The chart is drawn at 1 to this. |
| `tracks` | needed for a chart | Each has `curves`, a `scale` of `"linear"` (the default) or `"log"`, and optional `shading`. |

A track's curve has `curve`, `left` and `right`, and may have a `color` (`"#rrggbb"`) and a `unit`.
A shading such as `{"curve": "RHOB", "left_of": "NPHI"}` fills the area where the first has crossed
to the left of the second, and may have a `color` too.

## The other inputs
**The readings** are a LAS 1.2 or 2.0 file, or a CSV file with a header. Distance along the hole is
the column `MD`, `DEPT` or `DEPTH`, and may run up or down. A LAS file's first curve is its depth if
it has one of those names. Otherwise, only one column may have one. A blank, `NaN` or a null value
is a missing measurement.

**The survey** is a CSV file with a row for each station. Its columns may have any of these names,
in any case:

| Column | Its names | Its unit |
|-|-|-|
| Distance along the hole | `MD`, `DEPT` or `DEPTH` | The same as in the readings |
| Inclination from vertical | `INC`, `INCL` or `INCLINATION` | Degrees |
| Azimuth | `AZI`, `AZIM`, `AZ`, `AZM` or `AZIMUTH` | Degrees |

Without an azimuth, the hole keeps one bearing, and a note says so unless every inclination is zero.
Depths are converted by minimum curvature.

**The tops** say where each formation begins. They're a CSV file with the column `NAME`, and `MD` or
else `TVD`, in any order of rows. A depth can't be negative. A name can't be blank, repeated,
`Total` or `(above)`. Its case is ignored, with one exception under [Limits](#limits).

In any CSV, a row whose cells are all blank is skipped. One with values but no depth is refused.

## Reading the chart
- A curve's name and unit go between the ends of its scale, or above them on as many lines as they
  need. Nothing is shortened.
- A layer runs from its first passing reading to its last, so a lone reading isn't one.
- A curve that leaves its track goes on from the opposite edge, paler and dashed, or dotted if it
  wraps again. Its shading wraps with it, and is paler too.
- A value that would wrap more than nine times, or is zero or less on a log scale, is an arrow at
  the edge. A reading with no neighbor to join is a dot.
- If a LAS file seems to be cut short, the survey starts late or ends early, the readings have gaps
  or some are left out because the hole climbs, a note says so, on the chart and on standard error.
- If a curve whose cutoff has no `min` is -999 or less along a layer, that may be a null that isn't
  in `null_values`. The layer stays, and a note gives the first such value along the hole.

## Zones and their summary
Given the top of each formation, the program divides the well into zones and sums up each one.

    tmp/welllog example/tern-7.las -s example/survey.csv -c example/team.json --tops example/tops.csv --zones

    Well,Zone,Top TVD,Base TVD,Gross (m),Logged (m),Net (m),N/G,NPHI,GR
    Tern 7,Heather,2196.35,2224.09,27.74,11.16,0.00,0.000,,
    Tern 7,Tarbert,2224.09,2236.40,12.31,12.31,9.85,0.800,0.1075,29.8888
    Tern 7,Ness,2236.40,2255.90,19.50,19.50,7.65,0.392,0.2001,40.9874
    Tern 7,Etive,2255.90,2261.14,5.24,3.79,3.22,0.850,0.2072,40.5112
    Tern 7,Rannoch,2261.14,2263.55,2.41,2.41,1.45,0.602,0.1996,41.6769
    Tern 7,Dunlin,2263.55,2273.18,9.63,9.63,0.00,0.000,,
    Tern 7,Total,2196.35,2273.18,76.83,58.80,22.17,0.377,0.1600,36.0323

Tops are ordered by their vertical depth, rounded like a layer's, and ties keep the file's order. A
zone runs from its top to the next, and the last to the deepest reading, if that's below it. Any
readings above the first top make a zone named `(above)`. `Total` treats all of the zones as one.

- **Gross** is base less top.
- **Logged** is the part that could be judged: what would be in layers if the cutoffs had no limits
  and there were no minimum.
- **Net** is the part that's in layers. Tops change no layer, so a zone's part of one may be thinner
  than the minimum.
- **N/G** is Net over Logged, and not over Gross, so missing data doesn't count as bad rock.
- **Means** are arithmetic, even for a curve on a log track, and are over the zone's net rock. Each
  step between two of a layer's counted readings has the mean of its ends, and weighs as much as its
  thickness in the zone. A step with an end missing is skipped, and a note names the curve. Where
  means are shown, an averaged curve also gets the note on unlisted nulls, unless it has a `min`.

Zones go by vertical depth, so a top that's picked where the hole has climbed may get rock that was
logged before it. If a top given by `MD` is shallower than some reading before it along the hole, by
rounded vertical depths, the figures stay, and one note names the first such top along the hole.
It's on the chart and on standard error, also with `--table`, `--zones` and `--only`.

On the chart, a top is a heavy line of dashes and dots, a column beside the depths names the zones,
and the summary is below the table of layers. The axis doesn't grow to reach a top.

## One zone by itself
`--only` narrows the table, the summary or the chart to one zone.

    tmp/welllog example/tern-7.las -s example/survey.csv -c example/team.json --tops example/tops.csv --only etive --table

    Layer   Top MD  Base MD  Top TVD  Base TVD  Thickness (m)
        6  2453.20  2456.00  2256.47   2258.72           2.25
        7  2457.80  2459.00  2260.17   2261.14           0.97
    Total                                                3.22

It needs `--tops`, and takes a zone's name or `(above)`, ignoring case as the tops do. A name that
no zone has is refused. The same rock qualifies as without it, and the notes are still those of the
whole well.

- **The table** has the zone's layers, with their numbers in the whole well, and Total is the zone's
  Net. A layer that only touches the zone isn't listed. One that crosses its top or base is cut
  there, as layer 7 is above, so that the rows add up. That part may be thinner than the minimum.
  Any other row is as in the whole well's table.
- **The summary** has the zone's row, and Total with the same figures.
- **The chart** has just the readings whose rounded vertical depths are in the zone, ends included,
  and its axis fits them. It flags what the table lists, and its heading names the zone and says if
  a layer was cut. A zone with no readings can't be charted, but still has a table and a summary.

## Where the hole climbs
A hole that turns upward can pass the same vertical depth more than once. The first pass decides
each depth, whether it was downward or upward. A reading is left out if it's strictly between the
shallowest and the deepest of those before it, and the others *count*.

- Two counted readings that are neighbors in depth are in one layer just if they, and all readings
  along the hole between them, left out or not, pass with no gap. The minimum applies to the whole
  layer.
- Layers are numbered from the shallowest. Top MD and Base MD are those of the readings at a layer's
  top and base, so Top MD may be the larger.
- A curve or shading joins only readings that are neighbors both along the hole and in depth.

## Odd LAS headers
A curve named `DEPT` or `DEPTH` isn't distance along the hole if its description contains "TVD" or
"vertical depth", in any case. If that leaves no depth, the file is refused.

The depth curve, `STRT`, `STOP` and `STEP` may each give the depth unit. If there's none at the dot,
a separate word before the colon that spells meters or feet is the unit, as in `STRT. 100 FT :`.

A `NULL`, `STRT`, `STOP` or `STEP` with no dot after its name is refused, and so is a blank `NULL`
with just a number after its colon.

## Limits
**Layers and means**
- A layer ends at its outermost passing readings, so it's about one step thinner than in packages
  that give each reading half a step on either side.
- Thickness is vertical, and not across the beds. The minimum goes by the printed thickness, so a
  layer of 0.4902 can meet a minimum of 0.50.
- A cutoff is in the file's own units, which aren't checked, so a porosity of 2 % passes a `min` of
  0.1. A curve's `unit` only labels its track. Give both `min` and `max` to guard against a wrong
  unit or null.
- A null that isn't listed gets no note if it's above -999 or outside a layer.
- Set `max_gap` for a file with mixed or very sparse sampling. By default, the coarser part of a
  mixed file can be all gaps, and three readings that are 500 m apart make one layer.
- A mean in the thousands that's halfway between two printed values may be 0.0001 low.

**LAS files**
- `NULL. : -99.25 (null)` and `NULL.=-99.25 :` count as blank, so a layer can cross that null unless
  it's in `null_values`. `STRT. 100FT :` gives no unit.
- A file that's indexed by vertical depth can get a false note on lost readings.
- A file by vertical depth is recognized only by the descriptions under
  [Odd LAS headers](#odd-las-headers). Any other that calls its depths `MD`, `DEPT` or `DEPTH`, such
  as a CSV, has them converted a second time, with no note.
- A LAS 1.2 well name is just what follows its line's last colon.

**Other files and names**
- A CSV that was cut short isn't noticed, nor is a LAS file that was cut inside its last value, so
  140 may be read as 14.
- Ditto marks (`"`) in a CSV can swallow rows, because two of them make one quoted cell.
- A tops file's `WELL` column is ignored, so all of its tops are taken to be this well's.
- A line that isn't UTF-8 is read as Latin-1, so Windows-1252 quotes and dashes are lost.
- A curve's case is ignored only in ASCII. A zone's is ignored in any alphabet, except that a
  dotless ı doesn't match I.
- A name such as `=1+1` reaches the summary's CSV unchanged, and a spreadsheet may run it.

**One zone by itself**
- The text table doesn't mark a row that was cut.
- A cut layer's flag can be shorter than its label says, because it stops at the end of the axis.
- In a nearly level hole, the MD at a cut can differ from the MD of the top that made it.

**The chart**
- The room for text is worked out for DejaVu Sans. A much wider font, or a name made of rare and
  very wide characters, can overrun it.
- Long decade labels on a log scale can overlap each other.

## What's proved and what's tested
The compiler proves some rules for every input on which the program gives an answer. The others are
only tested, on examples and on generated wells. The proofs cover the calculations, so all of these
jobs around them are only tested:

- Reading the files and the config, and finding each curve's column.
- Giving each part of the chart the right readings, curve and scale.
- Writing the output, which is the table, the summary, the SVG, the notes and the refusals.
- Not crashing, which is tried with damaged inputs.

Below, a *gap* is a step along the hole that's longer than `max_gap`, and two readings are *joined*
if a curve may run between them.

### Readings and depths
These rules are proved:
- The readings are in order along the hole, and no depth is repeated.
- No value in `null_values` is taken for a measurement.
- Each reading keeps its own values, at the vertical depth that's worked out for it.
- A reading is left out exactly when it's strictly between two earlier ones in depth.
- Neighbors in depth are joined exactly when they're also neighbors along the hole, with no gap.

Working out vertical depth from the survey is only tested. So are the order of readings at one
depth, the default nulls, the default `max_gap`, and a LAS file's own `NULL` and depth unit.

### Layers
These rules are proved:
- At every reading along a layer, even one that's left out, each measurement with a cutoff is
  present and passes.
- No layer crosses a gap or overlaps another.
- No layer's printed thickness is below the minimum, though rounding can add almost 0.01 to it.
- The total is exactly the sum of the thicknesses.
- Good rock that's thick enough isn't missed or split. An unbroken run of good readings is all in
  one layer if each of them is the deepest so far, or each is the shallowest. So is a run of
  neighbors in depth, if the hole is good and has no gap between each and the next.

### Zones and means
These rules are proved:
- Each zone starts where the one above ends, and together they cover all of the readings that count.
- A zone's Net is exactly its part of the layers, and the Nets add up to the layers' total.
- In every row, Net is at most Logged, and Logged is at most Gross.
- If any top given by `MD` is shallower than an earlier reading that counts, the first such top
  along the hole is picked for the note. Otherwise none is.
- A mean uses a step between two readings only if both values are present, and the step's weight is
  its thickness inside the zone.

Which name and depths each zone gets is only tested, as are Logged's exact value and N/G. It's only
tested that left-out readings make no difference to the note on tops, and which of two tops at one
MD it names. It's also only tested that a mean is of the right curve and zone, that it takes in all
of the net rock once and no other rock, and that its arithmetic and rounding are right.

### With `--only`
These rules are proved:
- Choosing a zone changes no layer and no note.
- Just the layers with rock in the zone are listed, once each and in order, with their own numbers
  and their parts in the zone. Those parts add up exactly to the zone's Net.
- The zone's row of the summary is unchanged, and Total repeats its figures.
- The readings picked for its chart are just those that count and whose rounded depths are in it.

Finding the zone by its name is only tested, and so is the MD at a cut.

### The chart
These rules are proved:
- The depth axis covers the depths that it's given, and is true to its scale to a hundredth of a
  pixel.
- Each value that's present has a point at its reading's depth, unless it's shown as an arrow. A
  missing value has none.
- A curve is the whole of the line between joined points, and nothing else, to a hundredth of a
  pixel. It stays inside its track, and only a part that's on scale is marked as on scale.
- Shading spans only joined readings where both curves are present. It has width at a reading only
  if the curves have crossed there, and otherwise it narrows to a point.

The lengths of a meter and a foot, the grid, and the TVD and MD labels are only tested. So are the
place of a value across its scale, and the dots, arrows, headers and cutoff marks. For shading, it's
only tested where it narrows to a point, that no crossing is missed, and how it wraps.

### How it's tested
Tests chart generated wells, both straight and winding, and read the SVG back as a person would.
They find each curve, shaded area and flag by the printed depth labels and scale ends, and compare
it with the readings. They read the style sheet, but don't render the picture. Text in generated
headers is measured by the font's widths. Vertical depths are compared with a walk along the hole.
Summaries of generated wells, and each zone's table, are compared with a model that judges each
hundredth of depth by itself. That the output never replaces an input is checked on each run.

A million readings of six curves take about 3 seconds and 800 MB, or 4 seconds and 1 GB with
100,000 tops.

## Working on it
`stet prove --thorough` proves the rules, and `stet test --thorough --scripts` runs the tests.
[NOTES.md](NOTES.md) has the rules that must always hold, and the smaller ones that aren't here.

Start at src/main.stet, which reads the files and builds a `Study` (src/study.stet) for the table or
the chart to show. src/rules.stet states the main rules on layers, and src/notes.stet words the
notes. The tests in src/command/ run the whole tool, with a file for each subject, and the chart's
tests read the SVG through src/picture.tests.
