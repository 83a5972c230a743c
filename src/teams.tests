// The configs that tests share.

// It wants half a meter with a GR of 60 or less and an RT of 10 or more, and has a track for each.
pub const usual: Str = embed "../test/team.json"

pub const gamma = `{"cutoffs": [{"curve": "GR", "max": 60}]}`

// Adds some settings, such as `"max_gap": 6`, at the end of a config that doesn't have them.
pub fn extended(team: Str, settings: Str) -> Text {
  unclosed = team.trim().strip_suffix("}") else panic("a config is a JSON object")
  "{unclosed}, {settings}}"
}

pub fn usual_with(settings: Str) -> Text { extended(usual, settings) }
pub fn gamma_with(settings: Str) -> Text { extended(gamma, settings) }

// It has each kind of cutoff, both kinds of scale, some shading, and a color and a unit of its own.
pub const detailed = """
  \{"cutoffs": [
    \{"curve": "GR", "max": 60}, \{"curve": "gr", "min": -5}, \{"curve": "NPHI", "min": 0.1, "max": 0.3},
    \{"curve": "RT", "min": 10, "max": 5000}
  ], "tracks": [
    \{"curves": [
      \{"curve": "NPHI", "left": 0.45, "right": -0.15, "color": "#123456", "unit": "v/v"},
      \{"curve": "GR", "left": 0, "right": 150}
    ], "shading": [\{"curve": "GR", "left_of": "NPHI", "color": "#abcdef"}]},
    \{"scale": "log", "curves": [\{"curve": "RT", "left": 0.2, "right": 2000}]}
  ]}
  """
