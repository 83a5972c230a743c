// Runs the real main on a simulated machine. The other files in this folder test it a subject at a
// time, and each test does so inside main.tests' `with_tool`.
import server/scenarios { CommandResult, run_command, write_file }
import ../teams

// The text of each input. By default, the hole is vertical and the team wants half a meter of sand.
pub data Inputs {
  log: Text,
  survey: Text = "MD,INC,AZI\n0,0,0\n500,0,0\n",
  team: Text = teams.gamma_with(`"min_thickness": 0.5`),
  tops: Text? = none,
}

// Writes the files, and returns the arguments that name them. The tool tells LAS from CSV by what's
// in it, so the log has one name for both.
pub fn Inputs.write(self) -> Text {
  write_file("log.csv", @log)
  write_file("survey", @survey)
  write_file("team", @team)
  tops = @tops else return "log.csv -s survey -c team"
  write_file("tops", tops)
  "log.csv -s survey -c team --tops tops"
}

pub fn Inputs.run(self, flags: Str = "") -> CommandResult { run_command("{@write()} {flags}") }

// What the tool does for a mistake in an input.
pub fn refused(file: Str, message: Str) -> CommandResult {
  CommandResult { exit_code: 1, stderr: "welllog: {file}: {message}\n" }
}

// The lines of each section. If `version` has one line, then `well` begins at line 4.
pub data LasFile {
  version: Text = "VERS. 2.0 :",
  well: Text = "",
  curves: Text = "DEPT.M :\nGR.API :",
  rows: Text = "100 30\n101 30\n102 30\n",
}

pub fn LasFile.text(self) -> Text { "~V\n{@version}\n~W\n{@well}\n~C\n{@curves}\n~A\n{@rows}" }
