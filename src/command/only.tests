// One zone by itself, with --only.
import server/scenarios { CommandResult, read_file }
import ../main { with_tool }
import ../teams
import ./tool { Inputs, refused }
import ./wells {
  at_60_degrees, layer_from_100_to_101, phi_heading, rising, sand_log, slanted, two_sands,
}

const four_sands_log = """
  MD,GR,PHI
  100,30,0.1
  101,30,0.2
  102,90,0.05
  103,90,0.05
  104,30,0.2
  105,30,0.24
  106,30,0.3
  107,90,0.05
  108,40,0.1
  109,40,0.14
  110,90,0.05
  111,90,0.05
  112,90,0.05
  113,30,0.3
  114,30,0.3
  115,90,0.05
  """

const four_sands = Inputs {
  log: four_sands_log,
  team: teams.extended(
    two_sands.team,
    `"tracks": [{"curves": [{"curve": "GR", "left": 0, "right": 150}]}]`,
  ),
  tops: "NAME,MD\nTarbert,102.5\nNess,110\nEtive,112.5\nDunlin,130\n",
}

const layer_heading = "Layer  Top MD  Base MD  Top TVD  Base TVD  Thickness (m)"

test "--only lists a zone's layers by their numbers in the whole well" with scenarios {
  with_tool(() => {
    // The second Tarbert is touched by layers 1 and 4.
    inputs = each(four_sands, Inputs { ..four_sands, tops: "NAME,MD\nTarbert,101\nNess,113" })
    expect inputs.run("--only Tarbert --table") == CommandResult {
      stdout: """
        {layer_heading}
            2  104.00   106.00   104.00    106.00           2.00
            3  108.00   109.00   108.00    109.00           1.00
        Total                                               3.00

        """,
    }
  })
}

test "--only gives the zone's row of the summary, and the same as Total" with scenarios {
  with_tool(() => {
    expect four_sands.run("--only TARBERT --zones") == CommandResult {
      stdout: """
        {phi_heading}
        log.csv,Tarbert,102.50,110.00,7.50,7.50,3.00,0.400,0.2033
        log.csv,Total,102.50,110.00,7.50,7.50,3.00,0.400,0.2033

        """,
    }
  })
}

test "--only takes (above), or a name in any alphabet, in any case" with scenarios {
  with_tool(() => {
    expect four_sands.run("--only {each("(above)", "(ABOVE)")} --table")
      == CommandResult { stdout: layer_from_100_to_101 }
    expect Inputs { ..four_sands, tops: "NAME,MD\nÅre,0\nAre,102" }.run(`--only " åRE" --table`)
      == CommandResult { stdout: layer_from_100_to_101 }
  })
}

test "--only needs --tops, and the name of a zone" with scenarios {
  with_tool(() => {
    alone = slanted.run("--table --only Ness")
    expect alone.exit_code == 2 and alone.stdout == ""
    expect alone.stderr.contains("--only needs --tops")
    (name, flag) = (each("Brent", "Total", "(above)", "Nes"), each("--zones", "--table", ""))
    expect Inputs { ..four_sands, tops: "NAME,MD\nNess,100" }.run("--only {name} {flag}")
      == refused("tops", "no zone is named \"{name}\"")
  })
}

test "a zone with no readings, or no thickness, has an empty table" with scenarios {
  with_tool(() => {
    inputs = each(four_sands, Inputs { ..four_sands, tops: "NAME,MD\nDunlin,105\nCook,105" })
    expect inputs.run("--only Dunlin --table") == CommandResult {
      stdout: """
        {layer_heading}
        Total                                               0.00

        """,
    }
  })
}

test "a zone is charted only if it has readings" with scenarios {
  with_tool(() => {
    expect four_sands.run("--only dunlin {each("", "-o out")}")
      == refused("log.csv", `there are no readings to chart in the zone "Dunlin"`)
    expect read_file("out") is none
    expect four_sands.run("--only dunlin --zones").stdout.lines()[1]
      == "log.csv,Dunlin,130.00,130.00,0.00,0.00,0.00,,"

    // This zone is inside a layer, but between two of its readings.
    thin = Inputs { ..four_sands, tops: "NAME,MD\nThin,104.2\nRest,104.8" }
    expect thin.run("--only Thin").exit_code == 1
    expect thin.run("--only Thin --table").stdout.ends_with(" 0.60\n")
    expect thin.run("--only Rest").stdout.contains(">Total 3.20 m in 3 qualifying layers<")
  })
}

test "a zone's table is as wide as it needs, and has the whole well's notes" with scenarios {
  with_tool(() => {
    inputs = Inputs {
      log: "MD,GR\n1990,30\n1992,30\n1994,90\n1996,30\n1998,30\n2000,30\n2002,90\n2004,30\n2006,30\n2020,30\n2022,30\n",
      survey: "MD,INC,AZI\n0,60,10\n2100,60,10\n",
      team: teams.gamma_with(`"depth_unit": "ft"`),
      tops: "NAME,TVD\nRannoch,1002\n\"Etive, lower\",996\n",
    }

    answer = inputs.run(`--only "etive, lower" --table`)
    expect answer.exit_code == 0 and answer.stderr.contains("1 gap")
    expect answer.stdout == """
      Layer   Top MD  Base MD  Top TVD  Base TVD  Thickness (ft)
          2  1996.00  2000.00   998.00   1000.00            2.00
      Total                                                 2.00

      """
  })
}

test "--only changes no note, even one about another zone's means" with scenarios {
  with_tool(() => {
    inputs = Inputs {
      ..slanted,
      log: "MD,GR,RT,PHI\n1,-1001,20,-1003\n2,30,20,\n3,90,20,1\n110,30,20,1\n111,30,20,1",
      team: teams.usual_with(`"averages": ["phi"]`),
      tops: two_sands.tops,
    }

    (flag, count) = each(("--table", 2), ("--zones", 4), ("", 4))
    whole = inputs.run(flag).stderr
    expect whole.lines().size == count
    expect inputs.run("{flag} --only Ness").stderr == whole
  })
}

test "a layer that crosses a top is cut there, even to less than the minimum" with scenarios {
  with_tool(() => {
    expect two_sands.run("--only Tarbert --table").stdout == """
      {layer_heading}
          2  103.00   105.75   103.00    105.75           2.75
      Total                                               2.75

      """
    expect two_sands.run("--only Ness --table").stdout == """
      {layer_heading}
          2  105.75   106.00   105.75    106.00           0.25
      Total                                               0.25

      """
  })
}

test "a zone may cut one layer at its top and another at its base" with scenarios {
  with_tool(() => {
    inputs = Inputs {
      log: sand_log(200, 216, 2, shale: [208]),
      survey: at_60_degrees,
      team: teams.gamma_with(`"min_thickness": 1`),
      tops: "NAME,MD\nNess,203\nEtive,210.5\n",
    }

    expect inputs.run("--only Ness --table") == CommandResult {
      stdout: """
        {layer_heading}
            1  203.00   206.00   101.50    103.00           1.50
            2  210.00   210.50   105.00    105.25           0.25
        Total                                               1.75

        """,
    }
  })
}

test "a cut's MD follows the hole, even as it rises" with scenarios {
  with_tool(() => {
    inputs = Inputs {
      ..two_sands,
      log: "MD,GR,PHI\n1108,30,0.3\n1110,30,0.3\n1112,30,0.2\n",
      survey: rising,
      tops: "NAME,TVD\nB,1035.6\nC,1036.6\n",
    }

    answer = inputs.run("--only B --table")
    expect answer.stdout.lines()[1].words().list()
      == ["1", "1111.50", "1109.50", "1035.60", "1036.60", "1.00"]
  })
}
