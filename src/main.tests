// The command line, the kinds of output and the exit codes. The tests in command/ run main too, a
// subject at a time.
import server/scenarios { CommandResult, read_file, run_command, start_command }
import ./command/tool { Inputs, LasFile, refused }
import ./command/wells { sand_las, slanted, slanted_table, two_sands }

// Runs `scene` on a simulated machine that has the tool, and no files yet.
pub fn with_tool(scene: fn()) { scenarios.run(main, autostart: false, scene) }

test "prints or saves the table of layers" with scenarios {
  with_tool(() => {
    expect slanted.run("--table") == CommandResult { stdout: slanted_table }
    expect slanted.run("--table -o out") == CommandResult {}
    expect read_file("out") == slanted_table
  })
}

test "draws a chart, named after the file unless it's given a title" with scenarios {
  with_tool(() => {
    drawn = run_command("./{slanted.write()}")
    expect drawn.exit_code == 0 and drawn.stderr == ""
    expect drawn.stdout.starts_with("<svg xmlns=") and drawn.stdout.ends_with("</svg>\n")
    expect drawn.stdout.contains("<title>log.csv</title>")
    expect drawn.stdout.count("class='track'") == 2
    expect slanted.run("--title <b>&").stdout.contains("<title>&lt;b&gt;&amp;</title>")
  })
}

test "a well with no good rock has a total of zero, and a chart is named after a LAS file's well"
    with scenarios {
  with_tool(() => {
    file = LasFile { ..sand_las, well: "{sand_las.well}\nWELL. Tern 7 :", rows: "1 90 20\n2 90 20" }
    drawn = Inputs { ..slanted, log: file.text() }.run().stdout
    expect drawn.contains(">Total 0.00 m in 0 qualifying layers<")
      and not drawn.contains("class='flag'")
    expect drawn.contains("<title>Tern 7</title>")
  })
}

test "a config with no tracks is enough for the table, but not for a chart" with scenarios {
  with_tool(() => {
    inputs = Inputs { ..slanted, team: `{"cutoffs": [{"curve": "GR"}]}` }
    expect inputs.run("--table").exit_code == 0
    expect inputs.run() == refused("team", `a chart needs "tracks"`)
  })
}

test "shades the side of the crossing that the config asks for" with scenarios {
  with_tool(() => {
    team = """
      \{"cutoffs": [\{"curve": "A"}], "depth_unit": "ft", "depth_scale": 144, "tracks": [\{
        "curves": [\{"curve": "B", "left": 0, "right": 220}, \{"curve": "A", "left": 0, "right": 220}],
        "shading": [\{"curve": "A", "left_of": "B", "color": "#123456"}]
      }]}
      """
    inputs = Inputs { log: "MD,A,B\n0,0,220\n5,220,0\n10,220,0", survey: "MD,INC\n0,0", team }
    drawn = inputs.run().stdout
    expect drawn.count("<polygon") == 1
    expect drawn.contains("fill='#123456' points='0,0 110,20 110,20 220,0'")
  })
}

test "--zones needs --tops, and doesn't go with --table" with scenarios {
  with_tool(() => {
    alone = slanted.run("--zones")
    expect alone.exit_code == 2 and alone.stderr.contains("--zones needs --tops")
    both = two_sands.run("--zones --table")
    expect both.exit_code == 2 and both.stderr.contains("--zones can't be used with --table")
  })
}

const output_is_input = CommandResult {
  exit_code: 2,
  stderr: "welllog: --out is one of the inputs\n",
}

test "each kind of failure has its exit code, and leaves the files alone" with scenarios {
  with_tool(() => {
    arguments = slanted.write()
    expect run_command("log.csv -s team -c team -o out").exit_code == 1
    expect read_file("out") is none
    expect run_command("x -s survey -c team")
      == CommandResult { exit_code: 2, stderr: "welllog: x: no such file or folder\n" }
    expect run_command("log.csv").exit_code == 2
    expect run_command("{arguments} --table -o ./log.csv") == output_is_input
    expect read_file("log.csv") == slanted.log
    expect run_command("{arguments} --table -o nowhere/out").exit_code == 3
  })
}

test "the output never replaces any of the inputs" with scenarios {
  with_tool(() => {
    (arguments, flags) = (slanted.write(), each("", "--table"))
    for name in ["log.csv", "survey", "team"] {
      before = read_file(name)
      expect run_command("{arguments} {flags} -o {name}") == output_is_input
      expect read_file(name) == before
    }
  })
}

test "the output never replaces the tops" with scenarios {
  with_tool(() => {
    expect two_sands.run("--table -o ./tops") == output_is_input
    expect read_file("tops") == two_sands.tops
  })
}

test "a reader that goes away ends the tool with 141" with scenarios {
  with_tool(() => {
    process = start_command("{slanted.write()} --table")
    process.close_output()
    expect process.wait_for_exit(1m) == 141
  })
}
