// Values that mean "missing", whether they're listed as nulls or only look like them.
import server/scenarios { CommandResult }
import ../main { with_tool }
import ../teams
import ./tool { Inputs, LasFile }
import ./wells { sand_las, slanted }

type Format = csv | las

// Sand from 1 to 5, with this gamma at 3. The cutoff on gamma has only a max, which any null is
// under, so the total is 1.00 if that's missing and otherwise 2.00.
fn sand_with(gamma: Str, format: Format) -> Inputs {
  rows = "1,30,20\n2,30,20\n3,{gamma},20\n4,30,20\n5,30,20"
  log = match format {
    :csv => "MD,GR,RT\n{rows}"
    :las => LasFile { ..sand_las, rows: rows.replace(",", " ") }.text()
  }

  Inputs { ..slanted, log }
}

fn total(inputs: Inputs) -> Text {
  inputs.run("--table").stdout.words().last() else panic("there's no table")
}

test "no usual null passes a cutoff, even if a LAS file names another" with scenarios {
  with_tool(() => {
    for format in Format.all {
      for null in ["-999.25", "-999", "-999.0", "-9999", "-9999.000", "NaN"] {
        expect total(sand_with(null, format)) == "1.00"
      }

      expect total(sand_with("-998", format)) == "2.00"
    }

    expect total(sand_with("-1.5", :las)) == "1.00"
    expect total(sand_with("-1.5", :csv)) == "2.00"
  })
}

test "null_values takes the place of the usual nulls" with scenarios {
  with_tool(() => {
    team = teams.usual_with(`"null_values": [0]`)
    for format in Format.all {
      expect total(Inputs { ..sand_with("0", format), team }) == "1.00"
      expect total(Inputs { ..sand_with("-999", format), team }) == "2.00"
    }
  })
}

test "a value in a layer that looks like a null gets a note, and the layer stays" with scenarios {
  with_tool(() => {
    expect Inputs { log: "MD,GR\n100,30\n101,-999.99\n102,30\n103,90\n" }.run("--table")
      == CommandResult {
        stdout: """
          Layer  Top MD  Base MD  Top TVD  Base TVD  Thickness (m)
              1  100.00   102.00   100.00    102.00           2.00
          Total                                               2.00

          """,
        stderr: "welllog: note: GR is -999.99 in a layer, at MD 101 m. If that means missing, list it in null_values.\n",
      }
  })
}

test "each curve that has a cutoff but no min gets one note about nulls" with scenarios {
  with_tool(() => {
    log = "MD,GR,RT,SP\n1,30,-2000,-1000\n2,-1500,-3000,-1000\n3,-1600,20,-1000"
    cases: List<(Text, List<Text>)> = [
      (`{"curve": "GR", "max": 60}`, ["GR is -1500"]),
      (`{"curve": "RT"}, {"curve": "GR", "max": 60}`, ["RT is -2000", "GR is -1500"]),
      (`{"curve": "gr", "max": 60}, {"curve": "GR", "max": 70}`, ["GR is -1500"]),
      (`{"curve": "GR", "min": -5000}, {"curve": "RT", "max": 60}`, ["RT is -2000"]),
      (`{"curve": "GR", "max": 60}, {"curve": "gr", "min": -5000}`, []),
    ]
    tracks = `[{"curves": [{"curve": "SP", "left": 0, "right": 1}]}]`
    for (cutoffs, expected) in cases {
      team = "\{\"cutoffs\": [{cutoffs}], \"tracks\": {tracks}}"
      answer = Inputs { ..slanted, log, team }.run("--table")
      expect answer.stdout.ends_with(" 1.00\n")
      expect answer.stderr.lines().map(line => Text(line.cut_text(" in a layer").0))
        == expected.map(start => "welllog: note: {start}")
    }
  })
}

test "a curve with no limits only has to be present, by the team's own nulls" with scenarios {
  with_tool(() => {
    log = """
      MD,RHOB,CALI
      100.0,2,8
      100.5,2.2,-999
      101.0,2.4,8
      101.5,2.41,8
      102.0,2.2,8
      102.5,2.2,8
      103.0,2.2,0
      103.5,2.2,8
      104.0,2.2,8
      104.5,2.2,8
      105.0,2.2,8
      """
    team = """
      \{"cutoffs": [\{"curve": "RHOB", "min": 2, "max": 2.4}, \{"curve": "CALI"}],
       "null_values": [0], "min_thickness": 1}
      """
    expect Inputs { log, team }.run("--table") == CommandResult {
      stdout: """
        Layer  Top MD  Base MD  Top TVD  Base TVD  Thickness (m)
            1  100.00   101.00   100.00    101.00           1.00
            2  103.50   105.00   103.50    105.00           1.50
        Total                                               2.50

        """,
      stderr: "welllog: note: CALI is -999 in a layer, at MD 100.5 m. If that means missing, list it in null_values.\n",
    }
  })
}
