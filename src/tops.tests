import ./survey

// In this hole, a vertical depth is half of the measured one.
fn read_slanted(text: Str) -> List<Top> { read(text, survey.read("MD,INC\n0,60")) }

test "MD is converted and rounded, and wins over TVD" {
  expect read_slanted("tvd, Name ,md,Picker\nx, Ness ,206.01,\n,,,\n,\"Etive, lower\",0,x") == [
    Top { name: "Ness", measured: 206.01, vertical: 103.01 },
    Top { name: "Etive, lower", measured: 0, vertical: 0 },
  ]
}

test "TVD is only rounded" {
  expect read_slanted("NAME,TVD,DEPTH\nA,10.005,1\nB,10.0049,1") == [
    Top { name: "A", measured: none, vertical: 10.01 },
    Top { name: "B", measured: none, vertical: 10 },
  ]
}

fn refusal(text: Str) -> Text {
  _ = read_slanted(text) catch e { return e.message }
  "accepted"
}

test refusal {
  "NAME,MD\n,\n"                   => "there are no tops"
  ""                               => "no column is named NAME. The columns are: "
  "NAME,DEPTH\nA,1"                => "no column is named MD or TVD. The columns are: NAME, DEPTH"
  "NAME,MD,md\nA,1,1"              => "more than one column is MD"
  "NAME,MD\nA,1\nB"                => "line 3: expected 2 values, but found 1"
  "NAME,MD,TVD\nA,,1"              => `line 2: the depth is "", which isn't a number`
  "NAME,TVD\nA,NaN"                => `line 2: the depth is "NaN", which isn't a number`
  "NAME,MD\nA,-999.25"             => "line 2: a top's depth can't be negative"
  "NAME,TVD\nA,-0.001"             => "line 2: a top's depth can't be negative"
  "NAME,MD\nA,100001"              => "line 2: the depth must be within 100,000 of the surface"
  "NAME,MD\n\n \u{a0},1"           => "line 3: the name is blank"
  "NAME,MD\nÅre,1\nB,2\n åRE,3"    => `line 4: the name "åRE" is repeated`
  "NAME,MD\n TOTAL,1"              => `line 2: a top can't be named "TOTAL", which is a row of the summary`
  "NAME,MD\n(Above),1"             => `line 2: a top can't be named "(Above)", which is a row of the summary`
  "NAME,MD\nabove,1\nTotal Sand,1" => "accepted"
}
