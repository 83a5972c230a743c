// LAS files: their encodings, depth units, stated ends, NULL lines and depth curves.
import server/scenarios { CommandResult, run_command, write_file }
import ../main { with_tool }
import ../teams
import ./tool { Inputs, LasFile, refused }
import ./wells { at_60_degrees, layer_from_100_to_101, sand_las, slanted, slanted_table }

test "reads LAS with a byte-order mark and Latin-1, if its depths are in the team's unit"
    with scenarios {
  with_tool(() => {
    arguments = slanted.write()
    rows = slanted.log.replace("MD,GR,RT", "~A").replace(",", " ")
    write_file("log.csv", concat(["\u{feff}~C\nDEPT.M :\nGR. :", [0xb0], "\nRT. :\n", rows]))
    expect run_command("{arguments} --table") == CommandResult { stdout: slanted_table }
    expect Inputs { ..slanted, log: "~C\nDEPT.F :\nGR. :\nRT. :\n{rows}" }.run("--table")
      == refused("log.csv", `the depths are in F, but depth_unit is "m"`)
  })
}

test "a name or a unit is charted as it was written, in Latin-1 or in UTF-8" with scenarios {
  with_tool(() => {
    arguments = slanted.write()
    slashed_o: List<u8> = each([0xf8], [0xc3, 0xb8])
    micro: List<u8> = each([0xb5], [0xc2, 0xb5])
    rest = "R/h :\nRT. :\n~A\n1 30 20"
    write_file("log.csv", concat([
      "~W\nWELL. S",
      slashed_o,
      "r 1 :\n~C\nDEPT.M :\nGR.",
      micro,
      rest,
    ]))
    drawn = run_command(arguments).stdout
    expect drawn.contains("<title>Sør 1</title>") and drawn.contains(">GR (µR/h)<")
  })
}

fn team_in(unit: Str) -> Text { teams.gamma_with("\"depth_unit\": \"{unit}\"") }

test "a LAS file is read only if its depth unit is the team's, however it's spelled"
    with scenarios {
  with_tool(() => {
    spellings = [
      ("M", "m"),
      ("METRES", "m"),
      ("meters", "m"),
      ("F", "ft"),
      ("FT", "ft"),
      ("Feet", "ft"),
    ]
    for unit in ["m", "ft"] {
      for (spelling, meaning) in spellings {
        log = LasFile { curves: "DEPT.{spelling} :\nGR. :", rows: "1 30" }.text()
        expect Inputs { log, team: team_in(unit) }.run("--table").exit_code
          == if meaning == unit { 0 } else { 1 }
      }
    }
  })
}

test "a LAS file that's in feet only by its STRT, STOP and STEP isn't read as meters"
    with scenarios {
  with_tool(() => {
    file = LasFile { well: "STRT.F 100 :\nSTOP.F 102 :\nSTEP.F 1 :", curves: "DEPT. :\nGR. :" }
    expect Inputs { log: file.text() }.run("--table")
      == refused("log.csv", `the depths are in F, but depth_unit is "m"`)
  })
}

test "a LAS file is read just if each line that gives a depth unit gives the team's"
    with scenarios {
  with_tool(() => {
    unit = each("m", "ft")
    units = ["", "m", "ft"]
    for choice in 0..81 {
      [start, stop, step, curve] =
        [1, 3, 9, 27].map(place => units[choice / place % 3]) else panic("there are four")
      well = "STRT.{start} 100 :\nSTOP.{stop} 102 :\nSTEP.{step} 1 :\nELEV.yd 9 :"
      log = LasFile { well, curves: "DEPT.{curve} :\nGR. :" }.text()
      agrees = [start, stop, step, curve].all(given => given == "" or given == unit)
      expect Inputs { log, team: team_in(unit) }.run("--table").exit_code
        == if agrees { 0 } else { 1 }
    }
  })
}

test "a LAS file in feet isn't read as meters if there's a space before its unit" with scenarios {
  with_tool(() => {
    file = LasFile { well: "STRT. FT 100 :\nSTOP. FT 102 :", curves: "DEPT. FT :\nGR.API :" }
    expect Inputs { log: file.text() }.run("--table")
      == refused("log.csv", `the depths are in FT, but depth_unit is "m"`)
  })
}

// The lines of ~W for a log that says where it starts and stops.
fn reaching(start: Str, stop: Str) -> Text { "{sand_las.well}\nSTRT.M {start} :\nSTOP.M {stop} :" }

test "a LAS file that stops before its header says it does gets a note" with scenarios {
  with_tool(() => {
    log = LasFile { ..sand_las, well: reaching("1", "5") }.text()
    answer = Inputs { ..slanted, log }.run("--table")
    expect answer.exit_code == 0 and answer.stdout.ends_with(" 1.00\n")
    expect answer.stderr
      == "welllog: note: The log's header says that it reaches 5 m, but its readings stop at 3 m. Some may be lost.\n"
  })
}

test "wherever a LAS file is cut, the loss of a reading is refused or noted" with scenarios {
  with_tool(() => {
    var depths = ["10.1524", "10.3048", "10.4572", "10.6096"], ends = ["10.15", "10.61"]
    if each(false, true) { depths.reverse() }
    if each(false, true) { ends.reverse() }
    (wrap, space) = each(("NO", " "), ("YES", "\n"))
    rows = depths.map(depth => "{depth}{space}30 20\n").join("")
    whole = LasFile {
      ..sand_las,
      version: "WRAP. {wrap} :",
      well: reaching(ends[0], ends[1]),
      rows,
    }

    for size in 0..rows.size - "20\n".size {
      log = LasFile { ..whole, rows: rows[..size] }.text()
      answer = Inputs { ..slanted, log }.run("--table")
      expect answer.exit_code == 1 or answer.stderr.contains("Some may be lost")
    }

    expect Inputs { ..slanted, log: whole.text() }.run("--table").stderr == ""
  })
}

test "a STRT or STOP that's blank, null or among the readings needs no note" with scenarios {
  with_tool(() => {
    for end in ["", "unknown", "-1.5", "-999.25", "1e30", "2"] {
      log = LasFile { ..sand_las, well: reaching(end, end) }.text()
      answer = Inputs { ..slanted, log }.run("--table")
      expect answer.exit_code == 0 and answer.stderr == ""
    }
  })
}

test "a STOP with its unit after its number still shows that a LAS file is cut short"
    with scenarios {
  with_tool(() => {
    file = LasFile {
      well: "STRT. 100 FT :\nSTOP. 200 FT :\nSTEP. variable :",
      curves: "DEPT.   00 001 00 00 : Depth\nGR.API :",
    }

    expect Inputs { log: file.text(), team: team_in("ft") }.run("--table") == CommandResult {
      stdout: """
        Layer  Top MD  Base MD  Top TVD  Base TVD  Thickness (ft)
            1  100.00   102.00   100.00    102.00            2.00
        Total                                                2.00

        """,
      stderr: "welllog: note: The log's header says that it reaches 200 ft, but its readings stop at 102 ft. Some may be lost.\n",
    }
  })
}

const null_between = "100 30\n101 -99.25\n102 30\n"

test "a LAS file is refused if its NULL lacks its dot" with scenarios {
  with_tool(() => {
    log = LasFile { well: "NULL -99.25 : Null value", rows: null_between }.text()
    expect Inputs { log }.run("--table") == refused("log.csv", "line 4: expected a dot after NULL")
  })
}

test "a LAS file is refused if its NULL has its number after the colon" with scenarios {
  with_tool(() => {
    log = LasFile { well: "WELL. Tern 7 :\nNULL. : -99.25", rows: null_between }.text()
    expect Inputs { log }.run("--table")
      == refused("log.csv", "line 5: NULL is blank, and its number is after the colon")
  })
}

const two_depths = LasFile {
  version: "VERS. 2.0 :\nWRAP. NO :",
  well: "NULL. -999.25 :",
  curves: "DEPT.M :\nMD.M :\nGR.API :",
  rows: "100 100.3 30\n101 101.3 30\n102 102.3 90\n",
}

test "a LAS file is read if its NULL is NaN" with scenarios {
  with_tool(() => {
    log = LasFile { ..two_depths, well: "NULL. NaN :" }.text()
    expect Inputs { log }.run("--table") == CommandResult { stdout: layer_from_100_to_101 }
  })
}

test "a LAS file with both DEPT and MD is read by the first" with scenarios {
  with_tool(() => {
    expect Inputs { log: two_depths.text() }.run("--table")
      == CommandResult { stdout: layer_from_100_to_101 }
  })
}

test "a LAS file whose DEPTH is vertical is read by its MD" with scenarios {
  with_tool(() => {
    file = LasFile {
      curves: "DEPTH.M : TVD\nMD.M : measured\nGR.API :",
      rows: "100 200 30\n101 202 30\n102 204 30\n",
    }

    expect Inputs { log: file.text(), survey: at_60_degrees }.run("--table") == CommandResult {
      stdout: """
        Layer  Top MD  Base MD  Top TVD  Base TVD  Thickness (m)
            1  200.00   204.00   100.00    102.00           2.00
        Total                                               2.00

        """,
    }
  })
}

test "a LAS file is refused if its only depths are vertical" with scenarios {
  with_tool(() => {
    log = LasFile { curves: "DEPT.M : True Vertical Depth\nGR.API :" }.text()
    expect Inputs { log, survey: at_60_degrees }.run("--table") == refused(
      "log.csv",
      "the depths in DEPT are vertical, and no curve gives distance along the hole",
    )
  })
}

test "a wrapped LAS 1.2 file that was logged upward in feet is summed up under its well's name"
    with scenarios {
  with_tool(() => {
    file = LasFile {
      version: "VERS. 1.2 :\nWRAP. YES :",
      well: "STRT.F 105 :\nSTOP.F 100 :\nNULL. -1.5 :\nWELL. WELL: Tern 7",
      curves: "DEPT.F :\nGR.API :\nPHI. :",
      rows: "105\n30 0.3\n104\n30 0.1\n103\n-1.5 0.1\n102\n40 0.24\n101\n40 0.2\n100\n40 0.1\n",
    }

    team = teams.gamma_with(`"depth_unit": "ft", "averages": ["PHI"]`)
    inputs = Inputs { log: file.text(), team, tops: "NAME,MD\nNess,100\nEtive,103\n" }
    expect inputs.run("--zones") == CommandResult {
      stdout: """
        Well,Zone,Top TVD,Base TVD,Gross (ft),Logged (ft),Net (ft),N/G,PHI
        Tern 7,Ness,100.00,103.00,3.00,2.00,2.00,1.000,0.1850
        Tern 7,Etive,103.00,105.00,2.00,1.00,1.00,1.000,0.2000
        Tern 7,Total,100.00,105.00,5.00,3.00,3.00,1.000,0.1900

        """,
    }
  })
}

test "a second colon is part of a well's name, but of the description of a depth" with scenarios {
  with_tool(() => {
    file = LasFile {
      well: "WELL. Tern 7: ST2 : Well\nSTEP. 2 : once in FT : now metric\nSTOP_DATE 2020.01 :",
      curves: "DEPTH.FT : Vertical depth: from the floor\nMD. M : measured\nGR.API :",
      rows: "328.1 200 30\n331.4 202 30\n334.6 204 30\n",
    }

    inputs = Inputs {
      log: file.text(),
      survey: at_60_degrees,
      team: teams.gamma,
      tops: "NAME,MD\nNess,200\n",
    }

    expect inputs.run("--zones") == CommandResult {
      stdout: """
        Well,Zone,Top TVD,Base TVD,Gross (m),Logged (m),Net (m),N/G
        Tern 7: ST2,Ness,100.00,102.00,2.00,2.00,2.00,1.000
        Tern 7: ST2,Total,100.00,102.00,2.00,2.00,2.00,1.000

        """,
    }
  })
}
