// Converts distance along the hole to vertical depth by the minimum curvature method, in which the
// hole follows a circular arc from each survey station to the next.
import math { pi }
import ./depth { Depth }
import ./input { Invalid, at_line }

// Both angles are in radians, and an inclination of zero points straight down.
data Direction { inclination: F64, azimuth: F64 }
data Station { measured: Depth, direction: Direction, vertical: F64 }

// The first station is at depth zero, and each of the others is further along than the one before.
// `start` is the measured depth of the first one that was surveyed.
pub type Survey {
  stations: List<Station>,
  pub readonly start: Depth,
  pub readonly assumes_bearing: Bool,  // the hole slants, but there's no azimuth to say which way
}

const straight_down = Direction { inclination: 0.0, azimuth: 0.0 }

// The angle between two directions. Unlike an arc cosine, this form is accurate for small angles.
fn dogleg(from: Direction, to: Direction) -> F64 {
  haversine = ((to.inclination - from.inclination) / 2.0).sin().powi(2)
    + from.inclination.sin() * to.inclination.sin()
      * ((to.azimuth - from.azimuth) / 2.0).sin().powi(2)
  2.0 * haversine.clamp(0.0, 1.0).sqrt().asin()
}

// How far the hole descends in the first `distance` of an arc that is `length` long.
fn descent(from: Direction, to: Direction, length: F64, distance: F64) -> F64 {
  turn = dogleg(from, to)
  if turn < 1e-9 or distance == 0.0 { return distance * from.inclination.cos() }

  // The chord of an arc points the way that the hole does halfway along it.
  half_turn = turn * distance / length / 2.0
  chord = distance * half_turn.sin() / half_turn
  slope = (turn - half_turn).sin() * from.inclination.cos() + half_turn.sin() * to.inclination.cos()
  chord * slope / turn.sin()
}

fn read_angle(cell: Str, what: Str, limit: F64, line: Int) -> F64 {
  degrees = input.read_number(cell, what, line)
  if not (0.0 <= degrees <= limit) { fail at_line(line, "{what} must be 0 to {limit} degrees") }
  degrees.to_radians()
}

fn add_station(edit stations: List<Station>, measured: Depth, direction: Direction, line: Int) {
  if measured < 0 { fail at_line(line, "a station's depth can't be negative") }
  if stations.is_empty() {
    start = if measured == 0 { direction } else { straight_down }
    stations.push(Station { measured: 0, direction: start, vertical: 0.0 })
    if measured == 0 { return }
  }

  above = stations[stations.size - 1]
  if measured <= above.measured {
    fail at_line(line, "each station must be further down the hole")
  }

  // No one arc joins two opposite directions.
  if dogleg(above.direction, direction) > pi - 1e-4 {
    fail at_line(line, "the hole can't reverse between two stations")
  }

  length = F64(measured - above.measured)
  vertical = above.vertical + descent(above.direction, direction, length, length)
  stations.push(Station { measured, direction, vertical })
}

pub fn read(text: Str) -> Survey {
  var (header, reader) = input.open_csv(text)
  depth_column = input.require_column(header, input.depth_names)
  inclination_column = input.require_column(header, ["INC", "INCL", "INCLINATION"])
  azimuth_column = input.find_column(header, ["AZI", "AZIM", "AZ", "AZM", "AZIMUTH"])

  var stations = List<Station>(), start: Depth = 0
  while input.next_row(edit reader, header) {
    line = reader.line
    measured = input.read_depth(reader.row[depth_column], line)
    inclination = read_angle(reader.row[inclination_column], "the inclination", 180.0, line)

    // A vertical hole has no azimuth, so surveys often leave it blank there.
    azimuth = if azimuth_column is some(column) and inclination > 0.0 {
      read_angle(reader.row[column], "the azimuth", 360.0, line)
    } else {
      0.0
    }

    if stations.is_empty() { start = measured }
    add_station(edit stations, measured, Direction { inclination, azimuth }, line)
  }

  if stations.is_empty() { fail Invalid { message: "the survey has no stations" } }
  is_slanted = stations.any(station => station.direction.inclination > 0.0)
  Survey { stations, start, assumes_bearing: is_slanted and azimuth_column is none }
}

// The measured depth of the last station.
pub fn Survey.end(self) -> Depth { @stations[@stations.size - 1].measured }

// Beyond either end of the survey, the hole is taken to go straight on.
pub fn Survey.vertical_depth(self, measured: Depth) -> Depth {
  passed = @stations.partition_point(station => station.measured <= measured)
  from = @stations[max(passed - 1, 0)]
  distance = F64(measured - from.measured)
  drop = if 0 < passed < @stations.size {
    to = @stations[passed]
    descent(from.direction, to.direction, F64(to.measured - from.measured), distance)
  } else {
    distance * from.direction.inclination.cos()
  }

  depth.from_float(from.vertical + drop) else panic("a hole is never deeper than it is long")
}
