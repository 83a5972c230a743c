// These tests run the real main on a simulated machine.
import server/scenarios { CommandResult, read_file, run_command, start_command, write_file }
import ./command/wells { phi_heading, rising, two_sands }
import ./teams

const readings_csv = """
  MD,GR,RT
  100,90,2
  101,40,20
  102,40,30
  103,160,30
  104,40,30
  104.6,40,30
  105,-999.25,30
  106,60,10
  107,50,3000
  108,50,40
  """

const table = """
  Layer  Top MD  Base MD  Top TVD  Base TVD  Thickness (m)
      1  101.00   102.00    50.50     51.00           0.50
      2  106.00   108.00    53.00     54.00           1.00
  Total                                               1.50

  """

const chart_inputs = "log -s survey -c team"
const inputs = "log -s survey -c team --table"

pub fn with_tool(scene: fn()) {
  files = [
    ("log", readings_csv),
    ("survey", "MD,INC,AZI\n0,60,0\n200,60,0\n"),
    ("team", teams.usual),
  ]
  scenarios.run(main, autostart: false, files: files.map(x => (x.0, x.1.bytes)), scene)
}

test "prints or saves the table of layers" with scenarios {
  with_tool(() => {
    expect run_command(inputs) == CommandResult { stdout: table }
    expect run_command("{inputs} -o out") == CommandResult {}
    expect read_file("out") == table
  })
}

test "each kind of failure has its exit code, and leaves the files alone" with scenarios {
  with_tool(() => {
    expect run_command("log -s team -c team -o out").exit_code == 1
    expect read_file("out") is none
    expect run_command("x -s survey -c team")
      == CommandResult { exit_code: 2, stderr: "welllog: x: no such file or folder\n" }
    expect run_command("log").exit_code == 2
    expect run_command("{inputs} -o ./log")
      == CommandResult { exit_code: 2, stderr: "welllog: --out is one of the inputs\n" }
    expect read_file("log") == readings_csv
    expect run_command("{inputs} -o nowhere/out").exit_code == 3
  })
}

test "a reader that goes away ends the tool with 141" with scenarios {
  with_tool(() => {
    process = start_command(inputs)
    process.close_output()
    expect process.wait_for_exit(1m) == 141
  })
}

test "draws a chart, named after the file unless it's given a title" with scenarios {
  with_tool(() => {
    drawn = run_command("./{chart_inputs}")
    expect drawn.exit_code == 0 and drawn.stderr == ""
    expect drawn.stdout.starts_with("<svg xmlns=") and drawn.stdout.ends_with("</svg>\n")
    expect drawn.stdout.contains("<title>log</title>")
    expect drawn.stdout.count("class='track'") == 2
    expect run_command("{chart_inputs} --title <b>&").stdout
      .contains("<title>&lt;b&gt;&amp;</title>")
  })
}

test "a config with no tracks is enough for the table, but not for a chart" with scenarios {
  with_tool(() => {
    write_file("team", `{"cutoffs": [{"curve": "GR"}]}`)
    expect run_command(inputs).exit_code == 0
    expect run_command(chart_inputs)
      == CommandResult { exit_code: 1, stderr: "welllog: team: a chart needs \"tracks\"\n" }
  })
}

test "shades the side of the crossing that the config asks for" with scenarios {
  with_tool(() => {
    write_file("log", "MD,A,B\n0,0,220\n5,220,0\n10,220,0")
    write_file("survey", "MD,INC\n0,0")
    write_file(
      "team",
      """
        \{"cutoffs": [\{"curve": "A"}], "depth_unit": "ft", "depth_scale": 144, "tracks": [\{
          "curves": [\{"curve": "B", "left": 0, "right": 220}, \{"curve": "A", "left": 0, "right": 220}],
          "shading": [\{"curve": "A", "left_of": "B", "color": "#123456"}]
        }]}
        """,
    )
    drawn = run_command(chart_inputs).stdout
    expect drawn.count("<polygon") == 1
    expect drawn.contains("fill='#123456' points='0,0 110,20 110,20 220,0'")
  })
}

const las_header = "~W\nNULL. -1.5 :\n~C\nDEPT.M :\nGR. :\nRT. :\n~A\n"

test "the output never replaces any of the inputs" with scenarios {
  with_tool(() => {
    for name in ["log", "survey", "team"] {
      before = read_file(name)
      expect run_command("{chart_inputs} -o {name}")
        == CommandResult { exit_code: 2, stderr: "welllog: --out is one of the inputs\n" }
      expect read_file(name) == before
    }
  })
}

test "a well with no good rock has a total of zero, and a chart is named after a LAS file's well"
    with scenarios {
  with_tool(() => {
    write_file("log", las_header.replace("~C", "WELL. Tern 7 :\n~C") + "1 90 20\n2 90 20")
    drawn = run_command(chart_inputs).stdout
    expect drawn.contains(">Total 0.00 m in 0 qualifying layers<")
      and not drawn.contains("class='flag'")
    expect drawn.contains("<title>Tern 7</title>")
  })
}

const first_meter = """
  Layer  Top MD  Base MD  Top TVD  Base TVD  Thickness (m)
      1  100.00   101.00   100.00    101.00           1.00
  Total                                               1.00

  """

const two_tops = "NAME,MD\nTarbert,102\nNess,105.75\n"

// The team wants a GR of 60 or less, and has these other `settings`.
fn run_with_tops(
  flags: Str,
  log: Str = two_sands.log,
  stations: Str = "MD,INC,AZI\n0,0,0\n500,0,0\n",
  settings: Str = `"min_thickness": 1, "averages": ["PHI"]`,
  tops_csv: Str = two_tops,
) -> CommandResult {
  write_file("log.csv", log)
  write_file("survey", stations)
  write_file("team", `{"cutoffs": [{"curve": "GR", "max": 60}], ` + settings + "}")
  write_file("tops", tops_csv)
  run_command("log.csv -s survey -c team --tops tops {flags}")
}

test "the output never replaces the tops" with scenarios {
  with_tool(() => {
    expect run_with_tops("--table -o ./tops")
      == CommandResult { exit_code: 2, stderr: "welllog: --out is one of the inputs\n" }
    expect read_file("tops") == two_tops
  })
}

test "--zones needs --tops, and doesn't go with --table" with scenarios {
  with_tool(() => {
    alone = run_command("{chart_inputs} --zones")
    expect alone.exit_code == 2 and alone.stderr.contains("--zones needs --tops")
    both = run_with_tops("--zones --table")
    expect both.exit_code == 2 and both.stderr.contains("--zones can't be used with --table")
  })
}

const four_sands = """
  MD,GR,PHI
  100,30,0.1
  101,30,0.2
  102,90,0.05
  103,90,0.05
  104,30,0.2
  105,30,0.24
  106,30,0.3
  107,90,0.05
  108,40,0.1
  109,40,0.14
  110,90,0.05
  111,90,0.05
  112,90,0.05
  113,30,0.3
  114,30,0.3
  115,90,0.05
  """

const four_tops = "NAME,MD\nTarbert,102.5\nNess,110\nEtive,112.5\nDunlin,130\n"
const layer_heading = "Layer  Top MD  Base MD  Top TVD  Base TVD  Thickness (m)"

fn run_on_four_sands(flags: Str, tops_csv: Str = four_tops) -> CommandResult {
  settings = """
    "min_thickness": 1, "averages": ["PHI"],
    "tracks": [\{"curves": [\{"curve": "GR", "left": 0, "right": 150}]}]
    """
  run_with_tops(flags, four_sands, settings: settings, tops_csv: tops_csv)
}

test "--only lists a zone's layers by their numbers in the whole well" with scenarios {
  with_tool(() => {
    // The second Tarbert is touched by layers 1 and 4.
    tops_csv = each(four_tops, "NAME,MD\nTarbert,101\nNess,113")
    expect run_on_four_sands("--only Tarbert --table", tops_csv) == CommandResult {
      stdout: """
        {layer_heading}
            2  104.00   106.00   104.00    106.00           2.00
            3  108.00   109.00   108.00    109.00           1.00
        Total                                               3.00

        """,
    }
  })
}

test "--only gives the zone's row of the summary, and the same as Total" with scenarios {
  with_tool(() => {
    expect run_on_four_sands("--only TARBERT --zones") == CommandResult {
      stdout: """
        {phi_heading}
        log.csv,Tarbert,102.50,110.00,7.50,7.50,3.00,0.400,0.2033
        log.csv,Total,102.50,110.00,7.50,7.50,3.00,0.400,0.2033

        """,
    }
  })
}

test "--only takes (above), or a name in any alphabet, in any case" with scenarios {
  with_tool(() => {
    expect run_on_four_sands("--only {each("(above)", "(ABOVE)")} --table")
      == CommandResult { stdout: first_meter }
    expect run_on_four_sands(`--only " åRE" --table`, "NAME,MD\nÅre,0\nAre,102")
      == CommandResult { stdout: first_meter }
  })
}

test "a zone with no readings, or no thickness, has an empty table" with scenarios {
  with_tool(() => {
    tops_csv = each(four_tops, "NAME,MD\nDunlin,105\nCook,105")
    expect run_on_four_sands("--only Dunlin --table", tops_csv) == CommandResult {
      stdout: """
        {layer_heading}
        Total                                               0.00

        """,
    }
  })
}

test "a zone's table is as wide as it needs, and has the whole well's notes" with scenarios {
  with_tool(() => {
    answer = run_with_tops(
      `--only "etive, lower" --table`,
      log: "MD,GR\n1990,30\n1992,30\n1994,90\n1996,30\n1998,30\n2000,30\n2002,90\n2004,30\n2006,30\n2020,30\n2022,30\n",
      stations: "MD,INC,AZI\n0,60,10\n2100,60,10\n",
      settings: `"depth_unit": "ft"`,
      tops_csv: "NAME,TVD\nRannoch,1002\n\"Etive, lower\",996\n",
    )
    expect answer.exit_code == 0 and answer.stderr.contains("1 gap")
    expect answer.stdout == """
      Layer   Top MD  Base MD  Top TVD  Base TVD  Thickness (ft)
          2  1996.00  2000.00   998.00   1000.00            2.00
      Total                                                 2.00

      """
  })
}

test "--only changes no note, even one about another zone's means" with scenarios {
  with_tool(() => {
    write_file(
      "log",
      "MD,GR,RT,PHI\n1,-1001,20,-1003\n2,30,20,\n3,90,20,1\n110,30,20,1\n111,30,20,1",
    )
    write_file("tops", two_tops)
    write_file("team", teams.usual_with(`"averages": ["phi"]`))
    (flag, count) = each(("--table", 2), ("--zones", 4), ("", 4))
    whole = run_command("{chart_inputs} --tops tops {flag}").stderr
    expect whole.lines().size == count
    expect run_command("{chart_inputs} --tops tops {flag} --only Ness").stderr == whole
  })
}

test "--only needs --tops, and the name of a zone" with scenarios {
  with_tool(() => {
    alone = run_command("{inputs} --only Ness")
    expect alone.exit_code == 2 and alone.stdout == ""
    expect alone.stderr.contains("--only needs --tops")
    (name, flag) = (each("Brent", "Total", "(above)", "Nes"), each("--zones", "--table", ""))
    expect run_on_four_sands("--only {name} {flag}", "NAME,MD\nNess,100")
      == CommandResult { exit_code: 1, stderr: "welllog: tops: no zone is named \"{name}\"\n" }
  })
}

test "a layer that crosses a top is cut there, even to less than the minimum" with scenarios {
  with_tool(() => {
    expect run_with_tops("--only Tarbert --table").stdout == """
      {layer_heading}
          2  103.00   105.75   103.00    105.75           2.75
      Total                                               2.75

      """
    expect run_with_tops("--only Ness --table").stdout == """
      {layer_heading}
          2  105.75   106.00   105.75    106.00           0.25
      Total                                               0.25

      """
  })
}

test "a cut's MD follows the hole, even as it rises" with scenarios {
  with_tool(() => {
    answer = run_with_tops(
      "--only B --table",
      log: "MD,GR,PHI\n1108,30,0.3\n1110,30,0.3\n1112,30,0.2\n",
      stations: rising,
      tops_csv: "NAME,TVD\nB,1035.6\nC,1036.6\n",
    )
    expect answer.stdout.lines()[1].words().list()
      == ["1", "1111.50", "1109.50", "1035.60", "1036.60", "1.00"]
  })
}

test "a zone is charted only if it has readings" with scenarios {
  with_tool(() => {
    expect run_on_four_sands("--only dunlin {each("", "-o out")}") == CommandResult {
      exit_code: 1,
      stderr: "welllog: log.csv: there are no readings to chart in the zone \"Dunlin\"\n",
    }

    expect read_file("out") is none
    expect run_on_four_sands("--only dunlin --zones").stdout.lines()[1]
      == "log.csv,Dunlin,130.00,130.00,0.00,0.00,0.00,,"

    // This zone is inside a layer, but between two of its readings.
    thin = "NAME,MD\nThin,104.2\nRest,104.8"
    expect run_on_four_sands("--only Thin", thin).exit_code == 1
    expect run_on_four_sands("--only Thin --table", thin).stdout.ends_with(" 0.60\n")
    expect run_on_four_sands("--only Rest", thin).stdout
      .contains(">Total 3.20 m in 3 qualifying layers<")
  })
}
