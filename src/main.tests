// These tests run the real main on a simulated machine.
import server/scenarios { CommandResult, read_file, run_command, start_command, write_file }
import ./command/wells { two_sands }
import ./teams

const readings_csv = """
  MD,GR,RT
  100,90,2
  101,40,20
  102,40,30
  103,160,30
  104,40,30
  104.6,40,30
  105,-999.25,30
  106,60,10
  107,50,3000
  108,50,40
  """

const table = """
  Layer  Top MD  Base MD  Top TVD  Base TVD  Thickness (m)
      1  101.00   102.00    50.50     51.00           0.50
      2  106.00   108.00    53.00     54.00           1.00
  Total                                               1.50

  """

const chart_inputs = "log -s survey -c team"
const inputs = "log -s survey -c team --table"

pub fn with_tool(scene: fn()) {
  files = [
    ("log", readings_csv),
    ("survey", "MD,INC,AZI\n0,60,0\n200,60,0\n"),
    ("team", teams.usual),
  ]
  scenarios.run(main, autostart: false, files: files.map(x => (x.0, x.1.bytes)), scene)
}

test "prints or saves the table of layers" with scenarios {
  with_tool(() => {
    expect run_command(inputs) == CommandResult { stdout: table }
    expect run_command("{inputs} -o out") == CommandResult {}
    expect read_file("out") == table
  })
}

test "each kind of failure has its exit code, and leaves the files alone" with scenarios {
  with_tool(() => {
    expect run_command("log -s team -c team -o out").exit_code == 1
    expect read_file("out") is none
    expect run_command("x -s survey -c team")
      == CommandResult { exit_code: 2, stderr: "welllog: x: no such file or folder\n" }
    expect run_command("log").exit_code == 2
    expect run_command("{inputs} -o ./log")
      == CommandResult { exit_code: 2, stderr: "welllog: --out is one of the inputs\n" }
    expect read_file("log") == readings_csv
    expect run_command("{inputs} -o nowhere/out").exit_code == 3
  })
}

test "a reader that goes away ends the tool with 141" with scenarios {
  with_tool(() => {
    process = start_command(inputs)
    process.close_output()
    expect process.wait_for_exit(1m) == 141
  })
}

test "draws a chart, named after the file unless it's given a title" with scenarios {
  with_tool(() => {
    drawn = run_command("./{chart_inputs}")
    expect drawn.exit_code == 0 and drawn.stderr == ""
    expect drawn.stdout.starts_with("<svg xmlns=") and drawn.stdout.ends_with("</svg>\n")
    expect drawn.stdout.contains("<title>log</title>")
    expect drawn.stdout.count("class='track'") == 2
    expect run_command("{chart_inputs} --title <b>&").stdout
      .contains("<title>&lt;b&gt;&amp;</title>")
  })
}

test "a config with no tracks is enough for the table, but not for a chart" with scenarios {
  with_tool(() => {
    write_file("team", `{"cutoffs": [{"curve": "GR"}]}`)
    expect run_command(inputs).exit_code == 0
    expect run_command(chart_inputs)
      == CommandResult { exit_code: 1, stderr: "welllog: team: a chart needs \"tracks\"\n" }
  })
}

test "shades the side of the crossing that the config asks for" with scenarios {
  with_tool(() => {
    write_file("log", "MD,A,B\n0,0,220\n5,220,0\n10,220,0")
    write_file("survey", "MD,INC\n0,0")
    write_file(
      "team",
      """
        \{"cutoffs": [\{"curve": "A"}], "depth_unit": "ft", "depth_scale": 144, "tracks": [\{
          "curves": [\{"curve": "B", "left": 0, "right": 220}, \{"curve": "A", "left": 0, "right": 220}],
          "shading": [\{"curve": "A", "left_of": "B", "color": "#123456"}]
        }]}
        """,
    )
    drawn = run_command(chart_inputs).stdout
    expect drawn.count("<polygon") == 1
    expect drawn.contains("fill='#123456' points='0,0 110,20 110,20 220,0'")
  })
}

const las_header = "~W\nNULL. -1.5 :\n~C\nDEPT.M :\nGR. :\nRT. :\n~A\n"

test "the output never replaces any of the inputs" with scenarios {
  with_tool(() => {
    for name in ["log", "survey", "team"] {
      before = read_file(name)
      expect run_command("{chart_inputs} -o {name}")
        == CommandResult { exit_code: 2, stderr: "welllog: --out is one of the inputs\n" }
      expect read_file(name) == before
    }
  })
}

test "a well with no good rock has a total of zero, and a chart is named after a LAS file's well"
    with scenarios {
  with_tool(() => {
    write_file("log", las_header.replace("~C", "WELL. Tern 7 :\n~C") + "1 90 20\n2 90 20")
    drawn = run_command(chart_inputs).stdout
    expect drawn.contains(">Total 0.00 m in 0 qualifying layers<")
      and not drawn.contains("class='flag'")
    expect drawn.contains("<title>Tern 7</title>")
  })
}

const two_tops = "NAME,MD\nTarbert,102\nNess,105.75\n"

// The team wants a GR of 60 or less, and has these other `settings`.
fn run_with_tops(
  flags: Str,
  log: Str = two_sands.log,
  stations: Str = "MD,INC,AZI\n0,0,0\n500,0,0\n",
  settings: Str = `"min_thickness": 1, "averages": ["PHI"]`,
  tops_csv: Str = two_tops,
) -> CommandResult {
  write_file("log.csv", log)
  write_file("survey", stations)
  write_file("team", `{"cutoffs": [{"curve": "GR", "max": 60}], ` + settings + "}")
  write_file("tops", tops_csv)
  run_command("log.csv -s survey -c team --tops tops {flags}")
}

test "the output never replaces the tops" with scenarios {
  with_tool(() => {
    expect run_with_tops("--table -o ./tops")
      == CommandResult { exit_code: 2, stderr: "welllog: --out is one of the inputs\n" }
    expect read_file("tops") == two_tops
  })
}

test "--zones needs --tops, and doesn't go with --table" with scenarios {
  with_tool(() => {
    alone = run_command("{chart_inputs} --zones")
    expect alone.exit_code == 2 and alone.stderr.contains("--zones needs --tops")
    both = run_with_tops("--zones --table")
    expect both.exit_code == 2 and both.stderr.contains("--zones can't be used with --table")
  })
}
