// Holes that climb: their layers, their zones and the notes on them.
import server/scenarios { CommandResult }
import ../main { with_tool }
import ../teams
import ./tool { Inputs }
import ./wells { kickoff, phi_heading, rising, sand_log }

fn climbing_note(count: Int) -> Text {
  "welllog: note: The hole climbs, so the result leaves out {count} readings at depths that it had already passed.\n"
}

test "a log of a rising stretch has its layers, from the shallowest" with scenarios {
  with_tool(() => {
    inputs = Inputs { log: sand_log(1100, 1114, 2, shale: [1106]), survey: rising }
    expect inputs.run("--table") == CommandResult {
      stdout: """
        Layer   Top MD  Base MD  Top TVD  Base TVD  Thickness (m)
            1  1114.00  1108.00  1034.35   1037.35           3.00
            2  1104.00  1100.00  1039.35   1041.35           2.00
        Total                                                5.00

        """,
    }
  })
}

test "a hole that rises and falls in one sand has one layer" with scenarios {
  with_tool(() => {
    stations = "1100,90,0\n1110,87,0\n1130,92,0\n1150,87,0\n1170,92,0\n1190,87,0\n1200,90,0\n"
    answer = Inputs { log: sand_log(1100, 1200, 5), survey: kickoff + stations }.run("--table")
    expect answer.exit_code == 0 and answer.stderr.contains("climbs")
    expect answer.stdout == """
      Layer   Top MD  Base MD  Top TVD  Base TVD  Thickness (m)
          1  1100.00  1200.00  1063.66   1064.88           1.22
      Total                                                1.22

      """
  })
}

test "a bad reading splits a layer even if it's left out" with scenarios {
  with_tool(() => {
    stations = "1100,90,0\n1110,80,0\n1130,97,0\n1150,80,0\n1170,80,0\n"
    inputs = Inputs { log: sand_log(1100, 1160, 5, shale: [1130]), survey: kickoff + stations }
    answer = inputs.run("--table")
    expect answer.exit_code == 0 and answer.stderr.contains("climbs")
    expect answer.stdout == """
      Layer   Top MD  Base MD  Top TVD  Base TVD  Thickness (m)
          1  1100.00  1120.00  1063.66   1065.53           1.87
          2  1150.00  1160.00  1065.58   1067.31           1.73
      Total                                                3.60

      """
  })
}

test "a hole that turns up past its first reading has one layer, if all of it is good"
    with scenarios {
  with_tool(() => {
    expect Inputs { log: sand_log(1061, 1106, 5), survey: rising }.run("--table") == CommandResult {
      stdout: """
        Layer   Top MD  Base MD  Top TVD  Base TVD  Thickness (m)
            1  1106.00  1076.00  1038.35   1047.74           9.39
        Total                                                9.39

        """,
      stderr: climbing_note(2),
    }
  })
}

test "the first pass decides a depth, even if the hole later finds good rock there" with scenarios {
  with_tool(() => {
    inputs = Inputs { log: sand_log(1061, 1106, 5, shale: [1061, 1066]), survey: rising }
    expect inputs.run("--table") == CommandResult {
      stdout: """
        Layer   Top MD  Base MD  Top TVD  Base TVD  Thickness (m)
            1  1106.00  1091.00  1038.35   1045.09           6.74
        Total                                                6.74

        """,
      stderr: climbing_note(2),
    }
  })
}

test "a cut's MD is blank where the hole climbed past it" with scenarios {
  with_tool(() => {
    inputs = Inputs {
      log: sand_log(1061, 1106, 5),
      survey: rising,
      team: teams.gamma,
      tops: "NAME,TVD\nUpper,1030\nLower,1045.4\n",
    }

    expect inputs.run("--only Lower --table") == CommandResult {
      stdout: """
        Layer  Top MD  Base MD  Top TVD  Base TVD  Thickness (m)
            1          1076.00  1045.40   1047.74           2.34
        Total                                               2.34

        """,
      stderr: climbing_note(2),
    }
  })
}

fn early_rock_note(name: Str) -> Text {
  "welllog: note: The top \"{name}\" is shallower than a reading before it along the hole. Zones go by vertical depth, so its zone may hold rock logged before it.\n"
}

test "zones go by vertical depth where the hole climbs" with scenarios {
  with_tool(() => {
    inputs = Inputs {
      log: "MD,GR,PHI\n1100,30,0.1\n1102,30,0.1\n1104,30,0.2\n1106,90,0\n1108,30,0.3\n1110,30,0.3\n1112,30,0.2\n1114,30,0.2\n",
      survey: rising,
      team: teams.gamma_with(`"min_thickness": 0.5, "averages": ["PHI"]`),
      tops: "NAME,MD\nLower,1102\nUpper,1112\n",
    }

    answer = inputs.run("--zones")
    expect answer == CommandResult {
      stdout: """
        {phi_heading}
        log.csv,(above),1034.35,1035.35,1.00,1.00,1.00,1.000,0.2000
        log.csv,Upper,1035.35,1040.35,5.00,5.00,3.00,0.600,0.2333
        log.csv,Lower,1040.35,1041.35,1.00,1.00,1.00,1.000,0.1000
        log.csv,Total,1034.35,1041.35,7.00,7.00,5.00,0.714,0.2000

        """,
      stderr: early_rock_note("Lower"),
    }
  })
}

// The hole levels out at MD 1500, and has climbed back by Roof.
const lateral = Inputs {
  log: sand_log(1300, 2000, 100),
  survey: "{kickoff}1500,90,0\n1600,92,0\n2500,92,0\n",
  team: teams.gamma_with(`"tracks": [{"curves": [{"curve": "GR", "left": 0, "right": 150}]}]`),
  tops: "NAME,MD\nCap,1300\nSand,1400\nRoof,1900\n",
}

test "a top that's picked where the hole has climbed back keeps its figures, and gets a note"
    with scenarios {
  with_tool(() => {
    expect lateral.run("--zones") == CommandResult {
      stdout: """
        Well,Zone,Top TVD,Base TVD,Gross (m),Logged (m),Net (m),N/G
        log.csv,Cap,1257.52,1302.73,45.21,45.21,45.21,1.000
        log.csv,Sand,1302.73,1306.09,3.36,3.36,3.36,1.000
        log.csv,Roof,1306.09,1318.31,12.22,12.22,12.22,1.000
        log.csv,Total,1257.52,1318.31,60.79,60.79,60.79,1.000

        """,
      stderr: climbing_note(5) + early_rock_note("Roof"),
    }
  })
}

test "the note on such a top goes with each kind of output, but not with a top given by TVD"
    with scenarios {
  with_tool(() => {
    flags = "{each("", "--table", "--zones")} {each("", "--only Cap")}"
    expect lateral.run(flags).stderr == climbing_note(5) + early_rock_note("Roof")
    inputs = Inputs { ..lateral, tops: "NAME,TVD\nCap,1257.52\nRoof,1306.09" }
    expect inputs.run(flags).stderr == climbing_note(5)
  })
}
