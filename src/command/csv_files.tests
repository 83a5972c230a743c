// The readings and the survey as CSV: other columns, blank rows and rows that are refused.
import server/scenarios { CommandResult, read_file, run_command, write_file }
import ../main { with_tool }
import ./tool { Inputs, refused }
import ./wells { azimuth_note, layer_from_50_to_51, slanted, slanted_table }

// Adds a column of text before the others, and one after.
fn with_other_columns(text: Str, first: Str, last: Str) -> Text {
  lines = text.lines()
  "{first},{lines[0]},{last}\n" + lines[1..].map(line => "sand,{line},\"a, b\"").join("\n")
}

test "other columns in the readings or the survey change nothing, whatever they're called"
    with scenarios {
  with_tool(() => {
    (arguments, file) = (slanted.write(), each("log.csv", "survey"))
    plain = read_file(file) else panic("it's one of the inputs")
    names = ["", " ", "Note", "NOTE", "GR2", "TVD"]
    for first in names {
      for last in names {
        write_file(file, with_other_columns(plain, first, last))
        expect run_command("{arguments} --table") == CommandResult { stdout: slanted_table }
      }
    }
  })
}

test "a spreadsheet's rows of only commas are skipped" with scenarios {
  with_tool(() => {
    log = "MD,GR\n100,30\n101,30\n,\n102,30\n,\n"
    inputs = Inputs { log, survey: "MD,INC,AZI_GRID\n0,60,10\n200,60,80\n,,\n" }
    expect inputs.run("--table")
      == CommandResult { stdout: layer_from_50_to_51, stderr: azimuth_note }
  })
}

test "a blank row changes nothing, anywhere in the readings or the survey" with scenarios {
  with_tool(() => {
    (arguments, file) = (slanted.write(), each("log.csv", "survey"))
    plain = read_file(file) else panic("it's one of the inputs")
    for blank in [",,", ",", ",,,,", " ,\t, ", `"",""," "`, " ", ",,\r"] {
      for at in 0..=plain.lines().size {
        var lines = plain.lines()
        lines.insert(at, blank)
        write_file(file, lines.join("\n") + "\n")
        expect run_command("{arguments} --table") == CommandResult { stdout: slanted_table }
      }
    }
  })
}

test "a row with a value but no depth is refused, even if that value isn't wanted" with scenarios {
  with_tool(() => {
    arguments = slanted.write()
    (file, header) = each(("log.csv", "MD,GR,RT,Note"), ("survey", "MD,INC,AZI,Note"))
    for row in [",1,,", ",,1,", " ,,,sand"] {
      write_file(file, "{header}\n1,1,1,\n{row}\n2,1,1,")
      expect run_command("{arguments} --table")
        == refused(file, `line 3: the depth is "", which isn't a number`)
    }
  })
}

test "a reading that's out of order is refused with its line" with scenarios {
  with_tool(() => {
    expect Inputs { log: "MD,GR\n100,30\n102,30\n101,30\n" }.run("--table")
      == refused("log.csv", "line 4: the depth is out of order")
  })
}
