// The wells that the tests of several subjects use, and what the tool prints for them.
import ../teams
import ./tool { Inputs, LasFile }

const slanted_log = """
  MD,GR,RT
  100,90,2
  101,40,20
  102,40,30
  103,160,30
  104,40,30
  104.6,40,30
  105,-999.25,30
  106,60,10
  107,50,3000
  108,50,40
  """

// At 60 degrees, each vertical depth is half of the measured one.
pub const slanted = Inputs {
  log: slanted_log,
  survey: "MD,INC,AZI\n0,60,0\n200,60,0\n",
  team: teams.usual,
}

pub const slanted_table = """
  Layer  Top MD  Base MD  Top TVD  Base TVD  Thickness (m)
      1  101.00   102.00    50.50     51.00           0.50
      2  106.00   108.00    53.00     54.00           1.00
  Total                                               1.50

  """

// Sand from 1 to 3, with the curves that `slanted`'s team needs, and a null of the file's own.
pub const sand_las = LasFile {
  well: "NULL. -1.5 :",
  curves: "DEPT.M :\nGR. :\nRT. :",
  rows: "1 30 20\n2 30 20\n3 30 20\n",
}

// Each of these tables has one layer, and is named by its vertical depths.
pub const layer_from_100_to_101 = """
  Layer  Top MD  Base MD  Top TVD  Base TVD  Thickness (m)
      1  100.00   101.00   100.00    101.00           1.00
  Total                                               1.00

  """

pub const layer_from_50_to_51 = """
  Layer  Top MD  Base MD  Top TVD  Base TVD  Thickness (m)
      1  100.00   102.00    50.00     51.00           1.00
  Total                                               1.00

  """

// Even readings, which are of sand apart from those at the depths in `shale`.
pub fn sand_log(from: Int, to: Int, step: Int, shale: [Int] = []) -> Text {
  var log = "MD,GR\n"
  for depth in from..=to by step {
    log.add("{depth},{if shale.has(depth) { 90 } else { 30 }}\n")
  }

  log
}

pub const azimuth_note = "welllog: note: The survey has no azimuth column (AZI), so the hole is taken to keep one bearing.\n"

pub const at_60_degrees = "MD,INC,AZI\n0,60,10\n500,60,10\n"

pub const kickoff = "MD,INC,AZI\n0,0,0\n1000,0,0\n"

// The hole is deepest at MD 1075, and then climbs.
pub const rising = "{kickoff}1100,120,0\n1200,120,0\n"

pub const phi_heading = "Well,Zone,Top TVD,Base TVD,Gross (m),Logged (m),Net (m),N/G,PHI"

const two_sands_log = """
  MD,GR,PHI
  100,30,0.10
  101,30,0.20
  102,90,0.05
  103,30,0.20
  104,30,0.24
  105,30,0.30
  106,30,0.10
  107,90,0.05
  108,30,0.3
  108.5,30,0.3
  109,90,0.05
  110,90,0.05
  """

// Ness begins inside the second sand, and between two of its readings.
pub const two_sands = Inputs {
  log: two_sands_log,
  team: teams.gamma_with(`"min_thickness": 1, "averages": ["PHI"]`),
  tops: "NAME,MD\nTarbert,102\nNess,105.75\n",
}
