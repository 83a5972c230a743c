// The means in the summary, and the notes on them.
import server/scenarios { CommandResult }
import ../main { with_tool }
import ../teams
import ./tool { Inputs, refused }
import ./wells { phi_heading, slanted, two_sands }

test "means are weighted by vertical thickness, and headed as they're spelled" with scenarios {
  with_tool(() => {
    inputs = Inputs {
      log: "MD,GR,PHI\n200,30,0.10\n202,30,0.10\n204,30,0.30\n210,30,0.30\n212,90,0.02\n214,30,0.2\n216,30,0.2\n",
      survey: "MD,INC,AZI\n0,60,10\n215,60,10\n",
      team: teams.gamma_with(`"max_gap": 6, "averages": ["phi", "GR"]`),
      tops: "Name,TVD,MD,Picker\n\"Etive, lower\",1,206.01,x\n,,,\nRannoch,2,213,x\nEtive,3,200,x\n",
    }

    answer = inputs.run(`--zones --title "Tern 7"`)
    expect answer.exit_code == 0 and answer.stdout == """
      Well,Zone,Top TVD,Base TVD,Gross (m),Logged (m),Net (m),N/G,phi,GR
      Tern 7,Etive,100.00,103.01,3.01,3.01,3.01,1.000,0.2003,30.0000
      Tern 7,"Etive, lower",103.01,106.50,3.49,3.49,1.99,0.570,0.3000,30.0000
      Tern 7,Rannoch,106.50,108.00,1.50,1.50,1.00,0.667,0.2000,30.0000
      Tern 7,Total,100.00,108.00,8.00,8.00,6.00,0.750,0.2333,30.0000

      """
  })
}

test "an averaged curve must be in the readings" with scenarios {
  with_tool(() => {
    expect Inputs { ..two_sands, log: "MD,GR\n1,30" }.run(each("--zones", "--table"))
      == refused("log.csv", "no column is named PHI. The columns are: MD, GR")
  })
}

test "a mean of huge values is still a number" with scenarios {
  with_tool(() => {
    answer = Inputs { ..two_sands, log: "MD,GR,PHI\n1,30,1e308\n9,30,1e308" }.run("--zones")
    expect answer.stdout.trim().cut_last(',').1?.to_float() == 1e308
  })
}

fn skipped_note(curves: Str) -> Text {
  "welllog: note: Some net rock is left out of the means of {curves}, where values are missing.\n"
}

test "missing data isn't logged, and a step with an end missing stays in Net" with scenarios {
  with_tool(() => {
    inputs = Inputs {
      log: "MD,GR,PHI\n100,30,0.2\n101,30,0.3\n102,30,\n103,30,0.1\n104,,0.1\n105,90,0.1\n106,90,0.1\n110,30,\n111,30,-999.25\n112,90,0.1\n",
      team: teams.gamma_with(`"averages": ["PHI"]`),
      tops: "NAME,MD\nA,100\nB,108\n",
    }

    answer = inputs.run("--zones")
    expect answer.exit_code == 0 and answer.stderr.ends_with(skipped_note("PHI"))
    expect answer.stdout == """
      {phi_heading}
      log.csv,A,100.00,108.00,8.00,4.00,3.00,0.750,0.2500
      log.csv,B,108.00,112.00,4.00,2.00,1.00,0.500,
      log.csv,Total,100.00,112.00,12.00,6.00,4.00,0.667,0.2500

      """
  })
}

test "one note names all of the curves whose means skip net rock" with scenarios {
  with_tool(() => {
    log = "MD,GR,A,B,C\n1,30,,1,1\n2,30,1,1,1\n3,30,1,1,\n4,90,1,,1"
    team = teams.gamma_with(`"averages": ["c", "B", "A", "GR", "A"]`)
    expect Inputs { ..two_sands, log, team }.run("--zones").stderr == skipped_note("c, A")
  })
}

test "an averaged value that looks like a null gets a note, and stays in the mean" with scenarios {
  with_tool(() => {
    inputs = Inputs {
      log: "MD,GR,PHI\n100,30,0.2\n101,30,-1000\n102,30,0.2\n103,90,0.2\n",
      team: teams.gamma_with(`"averages": ["PHI"]`),
      tops: "NAME,TVD\nA,100\n",
    }

    answer = inputs.run("--zones")
    expect answer == CommandResult {
      stdout: """
        {phi_heading}
        log.csv,A,100.00,103.00,3.00,3.00,2.00,0.667,-499.9000
        log.csv,Total,100.00,103.00,3.00,3.00,2.00,0.667,-499.9000

        """,
      stderr: "welllog: note: PHI is -1000 in a layer, at MD 101 m. If that means missing, list it in null_values.\n",
    }
  })
}

test "an averaged curve gets its notes only where means are shown, and none on nulls if it has a min"
    with scenarios {
  with_tool(() => {
    log = "MD,GR,RT,PHI\n1,-1001,-1002,-1003\n2,30,20,0.2\n3,30,20,"
    team = teams.usual_with(`"averages": ["phi", "rt", "gr"]`).replace(`"min": 10`, `"min": -5000`)
    (has_tops, flags, is_shown) = each(
      (true, "--zones", true),
      (true, "", true),
      (true, "--table", false),
      (false, "--table", false),
      (false, "", false),
    )
    tops = if has_tops { two_sands.tops } else { none }
    notes = Inputs { ..slanted, log, team, tops }.run(flags).stderr
    expect notes.lines().size == if is_shown { 3 } else { 1 }
    expect notes.contains("GR is -1001")
    expect notes.contains("PHI is -1003") == is_shown
    expect notes.contains(skipped_note("phi")) == is_shown
  })
}
