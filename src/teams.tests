// The configs that tests share.

// It wants half a meter with a GR of 60 or less and an RT of 10 or more, and has a track for each.
pub const usual: Str = embed "../test/team.json"

pub const gamma = `{"cutoffs": [{"curve": "GR", "max": 60}]}`

// Adds some settings, such as `"max_gap": 6`, at the end of a config that doesn't have them.
pub fn extended(team: Str, settings: Str) -> Text {
  unclosed = team.trim().strip_suffix("}") else panic("a config is a JSON object")
  "{unclosed}, {settings}}"
}

pub fn usual_with(settings: Str) -> Text { extended(usual, settings) }
pub fn gamma_with(settings: Str) -> Text { extended(gamma, settings) }
