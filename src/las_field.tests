// las.tests has what these parts mean for a whole file.

test "a line with one colon has one value and one description" {
  expect read(" STRT .M  100.0 : First depth") == Field {
    name: "STRT",
    unit: "M",
    value: "100.0",
    description: "First depth",
    short_value: "100.0",
    long_description: "First depth",
    first_word: "STRT",
  }
}

test "what's between two colons is in the value, and in the long description" {
  expect read("STEP. 2 : once in FT : now metric") == Field {
    name: "STEP",
    unit: "",
    value: "2 : once in FT",
    description: "now metric",
    short_value: "2",
    long_description: "once in FT : now metric",
    first_word: "STEP.",
  }
}

expect read("NULL9999.25: Null")?.first_word == "NULL9999.25"
expect read("GR GAPI : Gamma ray") is none
