# Reviews

Since these reviews, the second one's three bugs have been fixed, and the owner has answered its
question 1, and the first one's questions 1 and 3. The rest stays as it is, by the owner's choice.

## 2027-01-09, after `--only` was added
No panic, lost data, wrong layer or wrong thickness was found. There are four small bugs.

### What was tried
- 2,800 generated wells (vertical, slanted, level and winding, with gaps, missing values and tied
  tops), against a separate model with its own minimum curvature. The table, the summary and each
  zone's `--only` table and summary all agreed. Every chart was valid XML, and each zone's chart had
  a flag for each row.
- Odd names and titles, line endings, LAS headers, a file given twice over, extreme depths, scales
  and values, piped inputs, and outputs that are links to an input or can't be written.
- Four charts in Chromium, with wraps, dots, arrows and cut layers.
- A million noisy readings, with and without 100,000 tops: at most 6 seconds and 1.3 GB.

### Bugs, worst first
Unless a case says otherwise, the survey is `MD,INC,AZI` / `0,0,0` / `5000,0,0`, the config is
`{"cutoffs": [{"curve": "GR", "max": 60}]}`, the readings are `MD,GR` / `100,30` / `101,30` /
`102,30`, and the tops are `NAME,MD` / `A,100`. A slash separates lines.

1. **A LAS 1.2 well name loses all that's before a colon in it, with no note.**
   - Input: a LAS file with `VERS. 1.2 :` and `WELL. WELL: Tern 7: ST2`, and `--zones`.
   - Right: Well is `Tern 7: ST2`, since version 1.2 puts the name after the label `WELL:`.
   - Seen: Well is `ST2`, so two wells' sidetracks would get the same name.
2. **A Turkish zone name isn't matched in another case.**
   - Input: the top `Sayındere,100`, and `--zones --only SAYINDERE`.
   - Right: that zone's row. NOTES.md says that case is ignored "in any alphabet".
   - Seen: exit 1, `no zone is named "SAYINDERE"`. The other way round fails too, and a tops file
     with both spellings is accepted as two zones, though README.md refuses a repeat in any case.
3. **A curve's name isn't matched in another case unless it's ASCII.**
   - Input: readings headed `MD,ГК`, a cutoff on the curve `гк`, and `--table`.
   - Right: the table. README.md says "Curves are named in any case."
   - Seen: exit 1, `no column is named гк. The columns are: MD, ГК`.
4. **A mean in the thousands that's halfway between two printed values may be rounded down.**
   - Input: `MD,GR,AI` / `100,30,5485.1901` / `101,30,7408.817`, `"averages": ["AI"]`, and `--zones`.
   - Right: `6447.0036`. The mean is 6447.00355, and NOTES.md rounds a half away from zero.
   - Seen: `6447.0035`. Of 2,999 such pairs from 4,500 to 9,000, 106 were wrong, and of as many from
     1,000 to 2,000, none.

### For the owner to decide
Each of these is as the tickets or the documents have it, but could hurt a user.

1. **A top picked where the hole climbs takes rock from the formation that was drilled before it.**
   Use the survey `0,0,0` / `1000,0,0` / `1500,90,0` / `1600,92,0` / `2500,92,0`, good rock at every
   meter from MD 1300 to 2000, and the tops `Cap,1300` / `Sand,1400`. Sand's Net is 15.58. Add
   `Exit,1900`, and it's 3.36. Exit gets the other 12.22, all logged at MD 1411 to 1500, which is 400 m
   before its top. The note on climbing doesn't mention tops. Should such a top get a note?
2. **An unlisted null is silent unless it's -999 or less and along a layer.** With the cutoff
   `RT` `min` 10 and readings of 50, 50, -999.99, -999.99 and -999.99, the missing rock counts as
   logged and bad, so N/G is 0.250 and not 1.000. An RT of 9999.25 makes a layer, and one of 99999
   goes into a mean. None of these gets a note.
3. **`--only --table` doesn't say that a row was cut** (the open question in NOTES.md). With
   `min_thickness` 1 and a top at 101.9, that zone lists layer 1 as 0.10 thick, where the whole well's
   table has 2.00. The ticket asks for each row to be as in the whole well's table.
4. **A cut layer's flag can be much shorter than its label.** With good readings every 10 m from 100
   to 140 and a zone from 102 to 128, the `--only` chart has a flag 10 m long that's labeled 26.00 m.
5. **In a nearly level hole, the MD at a cut isn't the top's own MD.** At 89.9 degrees, a zone picked
   from MD 1500 to 1803 lists its layer from 1501.65 to 1805.29, which ends in the next formation.
6. **A name such as `=1+1` goes into the summary's CSV as it is,** and a spreadsheet may run it. That
   matters if tops or LAS files come from outside the team.

The limits that the owner has already settled are as README.md gives them: sparse or mixed sampling,
a cutoff in the wrong unit, and a CSV that was cut short. That last one holds for the survey too,
where a last inclination of 60 that's cut to 6 moves the depths with no note.

## 2027-01-09, a second look at the same code
There are three more small bugs. The two that give a wrong table need a slip in a LAS header. No
panic was found, and no wrong layer or depth from well-formed files. The bugs and questions above
are still open.

### What was tried
- 1,500 generated charts with linear, log and reversed scales, in meters and feet, wrapping up to
  nine times. At 112,000 points on curves and 54,000 in or out of shading, all agreed with a model.
- 600 wells as both CSV and LAS (1.2 or 2.0, wrapped or not, logged up or down). Their charts,
  summaries and notes were the same. 1,500 extreme surveys agreed with a vector model to the printed
  hundredth, or were refused for reversing.
- 46 charts measured in Chromium for text that overlaps or is cut off, at scales from 1:1 to 1:20,000.
  A level hole and a million wrapped readings were looked at there too.
- About 70 odd configs, command lines, LAS headers and CSV cells, and each output fed back in.
- A write that fails partway, and six runs saving to one file at once. The file was always whole.
- Hundreds of `averages`. With three readings, 200 take 0.4 seconds, 400 take 5 and 800 take 76. That
  isn't listed as a bug, since no team is likely to average so many.

### Bugs, worst first
The survey, config, readings and tops are those of the review above, unless a case says otherwise.

1. **A LAS file in feet is read as meters, with no note, if there's a space before the unit.**
   - Input: `~V` / `VERS. 2.0 :` / `~W` / `STRT. FT 100 :` / `STOP. FT 200 :` / `~C` / `DEPT. FT :` /
     `GR.API :` / `~A` / `100 30` / `101 30` / `102 30`, and `--table`.
   - Right: exit 1, as without the spaces. They break the LAS standard, but the file says feet three
     times, and README.md says "A LAS file in another unit is refused."
   - Seen: exit 0, and a layer of 2.00 m at 100 m, for 2 ft of rock at 100 ft. Nor is there a note
     that the readings end at 102, when `STOP` is 200.
2. **A LAS `NULL` line that lacks its dot is ignored if the number has one, so a layer crosses
   missing data.**
   - Input: `~V` / `VERS. 2.0 :` / `~W` / `NULL -99.25 : Null value` / `~C` / `DEPT.M :` / `GR.API :` /
     `~A` / `100 30` / `101 -99.25` / `102 30`, and `--table`.
   - Right: no layer, as with `NULL. -99.25`, or else exit 1, as with `NULL -99`. By SPEC.md, a layer
     needs every measurement to be present, and the file says that this one isn't.
   - Seen: exit 0, a layer of 2.00 m, and no note. This only matters for a null that isn't also in
     `null_values`.
3. **A long curve name is printed over the ends of its scale, so the track can't be read.**
   - Input: `MD,Neutron Porosity` / `100,0.2` / `101,0.3`, a cutoff on that curve, and a track with
     `{"curve": "Neutron Porosity", "left": 0.45, "right": -0.15, "unit": "decimal fraction"}`.
   - Right: the name, 0.45 and -0.15 can all be read. A linear track has no other numbers, so nothing
     else tells a reader the curve's values, or that its scale runs backward.
   - Seen: in Chromium, the bold name covers both numbers. It starts at about 25 characters, counting
     the unit. `ACOUSTIC_IMPEDANCE (kPa.s/m)` covers the ends 4000 and 14000 too.

### For the owner to decide
1. **A LAS file that's indexed by vertical depth is converted a second time.** With the curves
   `DEPTH.M : TVD` / `MD.M : measured` / `GR.API :`, the rows `100 200 30` / `101 202 30` /
   `102 204 30` and a hole at 60 degrees, the layer is 50.00 to 51.00, and not 100.00 to 102.00. The
   first curve is the depth, as the ticket asked. Should a later `MD` that disagrees get a note?
2. **Ditto marks in a column that isn't read can swallow rows.** A lone `"` on two rows is one quoted
   cell in CSV. The tops `NAME,MD,BY` / `A,100,JS` / `B,100.5,"` / `C,101,"` / `D,101.5,AB` lose C, and
   B gets its rock. A survey loses a station in the same way. Neither gets a note.
3. **A tops file's `WELL` column is ignored.** `WELL,NAME,MD` / `X,A,100` / `Y,B,101` gives this well
   the tops of both, with no note. A file for a whole field is refused only if a name repeats.
4. **A Windows-1252 file, as Excel saves, loses its curly quotes and dashes.** NOTES.md reads it as
   Latin-1, so the top `Smith’s Sand` gets a control character, and `--only` with that name is refused.
5. **A LAS 1.2 file with its name where 2.0 puts it is titled `WELL`.** With `VERS. 1.2 :` and
   `WELL. Tern 7 : WELL`, that's also the Well in the summary, so such wells can't be told apart.
