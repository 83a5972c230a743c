// Surveys that don't say enough, and gaps between the readings.
import server/scenarios { CommandResult }
import ../main { with_tool }
import ../teams
import ./tool { Inputs }
import ./wells { azimuth_note, layer_from_50_to_51, sand_log, slanted, slanted_table }

test "says what it assumed and what it left out" with scenarios {
  with_tool(() => {
    survey = "MD,INC,AZI\n0,0,0\n106,90,0\n107,100,0"
    log = slanted.log.replace("102,40,30\n", "")
    expect Inputs { ..slanted, log, survey }.run("--table").stderr == """
      welllog: note: The survey ends at 107 m. Below that, the hole is taken to go straight on.
      welllog: note: The readings have 1 gap of over 1.5 m (max_gap), which no curve or layer crosses.
      welllog: note: The hole climbs, so the result leaves out 2 readings at depths that it had already passed.

      """
  })
}

test "max_gap lets a layer cross a long step" with scenarios {
  with_tool(() => {
    sparse = Inputs { ..slanted, log: "MD,GR,RT\n1,1,20\n2,1,20\n3,1,20\n9,1,20" }
    expect sparse.run("--table").stdout.ends_with(" 1.00\n")
    team = teams.usual_with(`"max_gap": 6`)
    expect Inputs { ..sparse, team }.run("--table").stdout.ends_with(" 4.00\n")
  })
}

fn surveyed_at(stations: [Str]) -> Inputs {
  Inputs { ..slanted, survey: "MD,INC,AZI\n{stations.join("\n")}" }
}

test "a survey that ends at the last reading needs no note" with scenarios {
  with_tool(() => {
    expect surveyed_at(["0,60,0", "108,60,0"]).run("--table")
      == CommandResult { stdout: slanted_table }
  })
}

test "a survey that starts below the surface gets a note" with scenarios {
  with_tool(() => {
    expect surveyed_at(["105,60,0", "200,60,0"]).run("--table").stderr
      == "welllog: note: The survey starts at 105 m. Above that, the hole is taken to bend evenly from vertical at depth zero.\n"
  })
}

test "the hole bends evenly to a late first station, under the survey's other column names"
    with scenarios {
  with_tool(() => {
    survey = "Depth,INCL,Azimuth\n200,90,45\n300,90,45\n"
    answer = Inputs { log: sand_log(100, 200, 50), survey, team: teams.gamma }.run("--table")
    expect answer.exit_code == 0 and answer.stderr.contains("starts at 200")
    expect answer.stdout == """
      Layer  Top MD  Base MD  Top TVD  Base TVD  Thickness (m)
          1  100.00   200.00    90.03    127.32          37.29
      Total                                              37.29

      """
  })
}

test "a survey that has lost stations from either end gives the same layers, or a note"
    with scenarios {
  with_tool(() => {
    stations = ["0,5,0", "50,40,0", "103,45,0", "106,70,0", "110,50,0", "200,60,0"]
    whole = surveyed_at(stations).run("--table")
    expect whole.exit_code == 0 and whole.stderr == ""
    for first in 0..stations.size {
      for last in first..stations.size {
        answer = surveyed_at(stations[first..last + 1]).run("--table")
        expect answer == whole or answer.stderr.starts_with("welllog: note: The survey ")
      }
    }
  })
}

test "a survey with no known azimuth column keeps one bearing, with a note" with scenarios {
  with_tool(() => {
    inputs = Inputs { log: sand_log(100, 102, 1), survey: "MD,INC,AZI_GRID\n0,60,10\n200,60,80\n" }
    expect inputs.run("--table")
      == CommandResult { stdout: layer_from_50_to_51, stderr: azimuth_note }
  })
}

test "whatever the azimuths are called, they're used, or don't matter, or there's a note"
    with scenarios {
  with_tool(() => {
    (name, is_known) = each(("azimuth", true), ("AZM", true), ("Bearing", false), ("", false))
    for tilts in [[0, 0, 0], [1, 0, 0], [0, 40, 0], [0, 0, 1], [60, 60, 60]] {
      rows = "0,{tilts[0]},10\n101,{tilts[1]},80\n200,{tilts[2]},170"
      known = Inputs { log: sand_log(100, 102, 1), survey: "MD,INC,AZI\n{rows}" }.run("--table")
      answer = Inputs { log: sand_log(100, 102, 1), survey: "MD,INC,{name}\n{rows}" }.run("--table")
      expect known.exit_code == 0 and known.stderr == ""
      if is_known or tilts.all(tilt => tilt == 0) {
        expect answer == known
      } else {
        expect answer.exit_code == 0 and answer.stderr == azimuth_note
      }
    }
  })
}
