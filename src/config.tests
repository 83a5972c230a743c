test "cutoffs on one curve share its column" {
  config = read("""
    \{"cutoffs": [\{"curve": "RT", "min": 5}, \{"curve": "GR"}, \{"curve": "rt", "max": 9}]}
    """)
  expect config.curves() == ["RT", "GR"]
  expect config.cutoffs_by_column() == [
    Cutoff { column: 0, min: 5.0, max: none },
    Cutoff { column: 1, min: none, max: none },
    Cutoff { column: 0, min: none, max: 9.0 },
  ]
}

fn refusal(text: Str) -> Text {
  _ = read(text) catch e { return e.message }
  "accepted"
}

test refusal {
  `{"cutoffs": []}`                                        => `"cutoffs": must have at least one cutoff`
  `{"cutoffs": [{"curve": "GR", "mx": 1}]}`                => `"cutoffs[0]": line 1: mx isn't allowed here. Did you mean max?`
  `{"cutoffs": [{"curve": "GR", "max": "NaN"}]}`           => `"cutoffs[0].max": must be a finite number`
  `{"cutoffs": [{"curve": "GR", "min": 2, "max": 1}]}`     => `"cutoffs[0]": has a min above its max`
  `{"cutoffs": [{"curve": "GR"}], "min_thickness": -1}`    => `"min_thickness": can't be negative`
  `{"cutoffs": [{"curve": "GR"}], "min_thickness": 0.125}` => `"min_thickness": must have at most 2 digits after the point`
  `{"cutoffs": [{"curve": "GR"}], "max_gap": 0}`           => `"max_gap": must be above zero`
  `{"cutoffs": [{"curve": "GR"}], "depth_unit": "yd"}`     => `"depth_unit": must be m or ft`
}

fn with_track(track: Str) -> Text { `{"cutoffs": [{"curve": "GR"}], "tracks": [` + track + "]}" }

expect read(with_track(`{"curves": [{"curve": "rt", "left": 0, "right": 1}]}`)).curves()
  == ["GR", "RT"]

fn track_refusal(track: Str) -> Text { refusal(with_track(track)) }

test track_refusal {
  `{"curves": []}` => `"tracks[0].curves": must have at least one curve`
  `{"scale": "log", "curves": [{"curve": "RT", "left": 0, "right": 1}]}` => "track 1: RT: both ends of a log scale must be above zero"
  `{"curves": [{"curve": "RT", "left": 0, "right": 1, "color": "url(#a)"}]}` => `"tracks[0].curves[0].color": must be a color such as #1b7f3b`
}

fn shading_refusal(left_of: Str) -> Text {
  curves = `[{"curve": "A", "left": 0, "right": 1}, {"curve": "B", "left": 0, "right": 1}]`
  track_refusal(
    `{"curves": ` + curves + `, "shading": [{"curve": "A", "left_of": "` + left_of + `"}]}`
  )
}

test shading_refusal {
  "b"  => "accepted"
  "a"  => "track 1: A can't cross itself"
  "GR" => "track 1: to be shaded, GR must be in the track once"
}
