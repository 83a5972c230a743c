{
  "cutoffs": [
    { "curve": "GR", "max": 60 },
    { "curve": "RT", "min": 10 },
    { "curve": "RHOB", "min": 2.0, "max": 2.4 }
  ],
  "min_thickness": 0.5,
  "averages": ["NPHI", "GR"],
  "tracks": [
    {
      "curves": [
        { "curve": "GR", "left": 0, "right": 150 },
        { "curve": "CALI", "left": 6, "right": 16, "color": "#777777" }
      ]
    },
    {
      "scale": "log",
      "curves": [
        { "curve": "RT", "left": 0.2, "right": 2000, "color": "#222222" },
        { "curve": "RXO", "left": 0.2, "right": 2000, "color": "#8a3fa0" }
      ],
      "shading": [{ "curve": "RXO", "left_of": "RT", "color": "#f6c5b8" }]
    },
    {
      "curves": [
        { "curve": "RHOB", "left": 1.95, "right": 2.95, "color": "#c0272d" },
        { "curve": "NPHI", "left": 0.45, "right": -0.15, "color": "#1f5fbf" }
      ],
      "shading": [
        { "curve": "RHOB", "left_of": "NPHI" },
        { "curve": "NPHI", "left_of": "RHOB", "color": "#c9ccc4" }
      ]
    }
  ]
}
