{
  "cutoffs": [{ "curve": "GR", "max": 60 }, { "curve": "RT", "min": 10 }],
  "min_thickness": 0.5,
  "tracks": [
    { "curves": [{ "curve": "GR", "left": 0, "right": 150 }] },
    { "scale": "log", "curves": [{ "curve": "RT", "left": 0.2, "right": 2000 }] }
  ]
}
