# Reviews

## 2027-01-09, after `--only` was added
No panic, lost data, wrong layer or wrong thickness was found. There are four small bugs.

### What was tried
- 2,800 generated wells (vertical, slanted, level and winding, with gaps, missing values and tied
  tops), against a separate model with its own minimum curvature. The table, the summary and each
  zone's `--only` table and summary all agreed. Every chart was valid XML, and each zone's chart had
  a flag for each row.
- Odd names and titles, line endings, LAS headers, a file given twice over, extreme depths, scales
  and values, piped inputs, and outputs that are links to an input or can't be written.
- Four charts in Chromium, with wraps, dots, arrows and cut layers.
- A million noisy readings, with and without 100,000 tops: at most 6 seconds and 1.3 GB.

### Bugs, worst first
Unless a case says otherwise, the survey is `MD,INC,AZI` / `0,0,0` / `5000,0,0`, the config is
`{"cutoffs": [{"curve": "GR", "max": 60}]}`, the readings are `MD,GR` / `100,30` / `101,30` /
`102,30`, and the tops are `NAME,MD` / `A,100`. A slash separates lines.

1. **A LAS 1.2 well name loses all that's before a colon in it, with no note.**
   - Input: a LAS file with `VERS. 1.2 :` and `WELL. WELL: Tern 7: ST2`, and `--zones`.
   - Right: Well is `Tern 7: ST2`, since version 1.2 puts the name after the label `WELL:`.
   - Seen: Well is `ST2`, so two wells' sidetracks would get the same name.
2. **A Turkish zone name isn't matched in another case.**
   - Input: the top `Sayındere,100`, and `--zones --only SAYINDERE`.
   - Right: that zone's row. NOTES.md says that case is ignored "in any alphabet".
   - Seen: exit 1, `no zone is named "SAYINDERE"`. The other way round fails too, and a tops file
     with both spellings is accepted as two zones, though README.md refuses a repeat in any case.
3. **A curve's name isn't matched in another case unless it's ASCII.**
   - Input: readings headed `MD,ГК`, a cutoff on the curve `гк`, and `--table`.
   - Right: the table. README.md says "Curves are named in any case."
   - Seen: exit 1, `no column is named гк. The columns are: MD, ГК`.
4. **A mean in the thousands that's halfway between two printed values may be rounded down.**
   - Input: `MD,GR,AI` / `100,30,5485.1901` / `101,30,7408.817`, `"averages": ["AI"]`, and `--zones`.
   - Right: `6447.0036`. The mean is 6447.00355, and NOTES.md rounds a half away from zero.
   - Seen: `6447.0035`. Of 2,999 such pairs from 4,500 to 9,000, 106 were wrong, and of as many from
     1,000 to 2,000, none.

### For the owner to decide
Each of these is as the tickets or the documents have it, but could hurt a user.

1. **A top picked where the hole climbs takes rock from the formation that was drilled before it.**
   Use the survey `0,0,0` / `1000,0,0` / `1500,90,0` / `1600,92,0` / `2500,92,0`, good rock at every
   meter from MD 1300 to 2000, and the tops `Cap,1300` / `Sand,1400`. Sand's Net is 15.58. Add
   `Exit,1900`, and it's 3.36. Exit gets the other 12.22, all logged at MD 1411 to 1500, which is 400 m
   before its top. The note on climbing doesn't mention tops. Should such a top get a note?
2. **An unlisted null is silent unless it's -999 or less and along a layer.** With the cutoff
   `RT` `min` 10 and readings of 50, 50, -999.99, -999.99 and -999.99, the missing rock counts as
   logged and bad, so N/G is 0.250 and not 1.000. An RT of 9999.25 makes a layer, and one of 99999
   goes into a mean. None of these gets a note.
3. **`--only --table` doesn't say that a row was cut** (the open question in NOTES.md). With
   `min_thickness` 1 and a top at 101.9, that zone lists layer 1 as 0.10 thick, where the whole well's
   table has 2.00. The ticket asks for each row to be as in the whole well's table.
4. **A cut layer's flag can be much shorter than its label.** With good readings every 10 m from 100
   to 140 and a zone from 102 to 128, the `--only` chart has a flag 10 m long that's labeled 26.00 m.
5. **In a nearly level hole, the MD at a cut isn't the top's own MD.** At 89.9 degrees, a zone picked
   from MD 1500 to 1803 lists its layer from 1501.65 to 1805.29, which ends in the next formation.
6. **A name such as `=1+1` goes into the summary's CSV as it is,** and a spreadsheet may run it. That
   matters if tops or LAS files come from outside the team.

The limits that the owner has already settled are as README.md gives them: sparse or mixed sampling,
a cutoff in the wrong unit, and a CSV that was cut short. That last one holds for the survey too,
where a last inclination of 60 that's cut to 6 moves the depths with no note.
