import ./depth { Depth, Distance }
import ./listing
import ./readings { Row }
import ./survey

const cutoffs: List<Cutoff> = [
  Cutoff { column: 0, min: none, max: 60.0 },
  Cutoff { column: 1, min: 0.1, max: 0.4 },
]

table Rock    | gamma: F64? | porosity: F64? | is_reservoir: Bool {
  sand        | 30.0        | 0.2            | true
  borderline  | 60.0        | 0.1            | true
  loose       | 0.0         | 0.4            | true
  shale       | 60.001      | 0.2            | false
  tight       | 30.0        | 0.099          | false
  washed_out  | 30.0        | 0.41           | false
  no_gamma    | none        | 0.2            | false
  no_porosity | 30.0        | none           | false
}

// The steps are at most 1 long, apart from those over a gap.
fn well_of(rocks: [(Depth, Rock)], inclination: Int = 0) -> Well {
  rows = rocks.map(((measured, rock)) => Row { measured, values: [rock.gamma, rock.porosity] })
  Well(rows, survey.read("MD,INC\n0,{inclination}"), 1)
}

fn picked(rocks: [(Depth, Rock)], minimum: Length, inclination: Int = 0) -> List<(Length, Length)> {
  pick(well_of(rocks, inclination), cutoffs, minimum).map(layer => (layer.top, layer.base))
}

test "one reading that fails or is missing splits a layer" {
  rock = each(Rock.all)
  expect picked([(1, :sand), (2, :sand), (3, rock), (4, :sand), (5, :sand)], 0)
    == if rock.is_reservoir { [(1, 5)] } else { [(1, 2), (4, 5)] }
}

test "a gap in the depths splits a layer" {
  expect picked([(1, :sand), (2, :sand), (9, :sand), (10, :sand)], 0) == [(1, 2), (9, 10)]
}

test "a layer of exactly the minimum counts, measured vertically" {
  rocks: List<(Depth, Rock)> = [(10, :sand), (11, :sand)]
  expect picked(rocks, 0.5, inclination: 60) == [(5, 5.5)]
  expect picked(rocks, 0.51, inclination: 60) == []
}

test "a lone reading or a level hole has no thickness" {
  expect picked([(1, :sand)], 0) == []
  expect picked([(1, :sand), (2, :sand)], 0, inclination: 90) == []
  expect picked([], 0) == []
}

type Step = Int where 1 <= it <= 11_000
type Minimum = Length where 0 <= it <= 2

// The model marks each hundredth of depth that lies between two good readings.
test "matches a model that counts hundredths" (steps: List<(Step, Rock)>, minimum: Minimum) {
  var rocks = List<(Depth, Rock)>(), position = 0, runs: List<List<Int>> = [[]]
  for (step, rock) in steps {
    if rocks.last() is some((_, above))
        and above.is_reservoir
        and rock.is_reservoir
        and step <= 10_000 {
      for mark in (position + 50) / 100..(position + step + 50) / 100 {
        runs[runs.size - 1].push(mark)
      }
    } else {
      runs.push([])
    }

    position += step
    rocks.push((Distance.units(position), rock))
  }

  runs.retain(run => run.size >= max(minimum.units, 1))
  layers = pick(well_of(rocks), cutoffs, minimum)
  expect layers.map(layer => (layer.top.units, layer.base.units - layer.top.units))
    == runs.map(run => (run[0], run.size))
  expect listing.total(listing.whole(layers)).units == runs.sum(run => run.size)
}
