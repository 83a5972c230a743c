// Tops, and the summary of the zones between them.
import server/scenarios { CommandResult }
import ../main { with_tool }
import ../teams
import ./tool { Inputs, refused }
import ./wells { phi_heading, two_sands }

test "tops don't change the table of layers" with scenarios {
  with_tool(() => {
    expect two_sands.run("--table") == CommandResult {
      stdout: """
        Layer  Top MD  Base MD  Top TVD  Base TVD  Thickness (m)
            1  100.00   101.00   100.00    101.00           1.00
            2  103.00   106.00   103.00    106.00           3.00
        Total                                               4.00

        """,
    }
  })
}

test "a top past the survey's end gets that note once, if it's an MD" with scenarios {
  with_tool(() => {
    note =
      "welllog: note: The survey ends at 500 m. Below that, the hole is taken to go straight on.\n"
    expect Inputs { ..two_sands, tops: "NAME,MD\nA,501\nB,502\nC,1" }.run("--table").stderr == note
    deep = Inputs { ..two_sands, log: "MD,GR,PHI\n600,1,1", tops: "NAME,MD\nA,501" }
    expect deep.run("--table").stderr == note
    expect Inputs { ..two_sands, tops: "NAME,MD\nA,500" }.run("--table").stderr == ""
    expect Inputs { ..two_sands, tops: "NAME,TVD\nA,501" }.run("--table").stderr == ""
  })
}

test "a mistake in the tops is refused with its line" with scenarios {
  with_tool(() => {
    inputs = Inputs { ..two_sands, tops: "NAME,MD\nNess,102\nEtive,104\nNESS,106\n" }
    expect inputs.run(each("--zones", "--table"))
      == refused("tops", `line 4: the name "NESS" is repeated`)
  })
}

test "a top that cuts a layer and a step gives each zone its part" with scenarios {
  with_tool(() => {
    expect two_sands.run("--zones") == CommandResult {
      stdout: """
        {phi_heading}
        log.csv,(above),100.00,102.00,2.00,2.00,1.00,0.500,0.1500
        log.csv,Tarbert,102.00,105.75,3.75,3.75,2.75,0.733,0.2327
        log.csv,Ness,105.75,110.00,4.25,4.25,0.25,0.059,0.2000
        log.csv,Total,100.00,110.00,10.00,10.00,4.00,0.400,0.2100

        """,
    }
  })
}

test "tops may be above the readings, below them or at one depth" with scenarios {
  with_tool(() => {
    inputs = Inputs {
      log: "MD,GR\n100,30\n101,30\n102,90\n103,90\n",
      survey: "MD,INC,AZI\n0,0,0\n150,0,0\n",
      team: teams.gamma_with(`"depth_unit": "ft"`),
      tops: "NAME,MD\nChalk,50\nShale,90\nPinched,101.5\nLime,101.5\nBasement,200\n",
    }

    answer = inputs.run("--zones")
    expect answer.exit_code == 0 and answer.stderr.contains("survey ends")
    expect answer.stdout == """
      Well,Zone,Top TVD,Base TVD,Gross (ft),Logged (ft),Net (ft),N/G
      log.csv,Chalk,50.00,90.00,40.00,0.00,0.00,
      log.csv,Shale,90.00,101.50,11.50,1.50,1.00,0.667
      log.csv,Pinched,101.50,101.50,0.00,0.00,0.00,
      log.csv,Lime,101.50,200.00,98.50,1.50,0.00,0.000
      log.csv,Basement,200.00,200.00,0.00,0.00,0.00,
      log.csv,Total,50.00,200.00,150.00,3.00,1.00,0.333

      """
  })
}

test "N/G rounds a half up, and a cell is quoted only if it has to be" with scenarios {
  with_tool(() => {
    inputs = Inputs {
      log: "MD,GR\n0,30\n1,30\n16,90",
      team: teams.gamma_with(`"max_gap": 15`),
      tops: "NAME,TVD\n\"A \"\"1\"\"\",0\n-B; 'x',16\n\"C\nD\",16",
    }

    answer = inputs.run("--zones --title =7,b")
    expect answer.stdout.lines()[1..] == [
      `"=7,b","A ""1""",0.00,16.00,16.00,16.00,1.00,0.063`,
      `"=7,b",-B; 'x',16.00,16.00,0.00,0.00,0.00,`,
      `"=7,b","C`,
      `D",16.00,16.00,0.00,0.00,0.00,`,
      `"=7,b",Total,0.00,16.00,16.00,16.00,1.00,0.063`,
    ]
  })
}
