// The figures for each zone, and for all of them as one.
part proofs/summary

import ./config { Config }
import ./depth { Length, rounded }
import ./layers { Layer }
import ./logged { Stretch }
import ./means { Mean }
import ./tops { Top, total_name }
import ./well { Well }
import ./zones { Zone, covered, is_nested, is_stacked }

// There's a mean for each of the config's `averages`.
pub data Figures { zone: Zone, logged: Length, net: Length, means: List<Mean> }
pub data Summary { zones: List<Figures>, total: Figures }

pub type Ratio = Decimal(3)

pub spec fn is_in_proportion(figures: Figures) -> Bool {
  0 <= figures.net <= figures.logged <= figures.zone.base - figures.zone.top
}

// The zones' Net comes to the layers' total, and no row has more Net than Logged, or Logged than
// Gross.
pub spec fn adds_up(summary: Summary, picked: [Layer]) -> Bool {
  summary.zones.sum(figures => figures.net.units) == summary.total.net.units
    and summary.total.net.units == picked.sum(layer => layer.base.units - layer.top.units)
    and is_in_proportion(summary.total)
    and every figures in summary.zones { is_in_proportion(figures) }
}

// Each zone's Net is just its own part of the layers.
pub spec fn has_true_nets(summary: Summary, picked: [Layer]) -> Bool {
  every figures in summary.zones {
    figures.net.units == covered(picked, figures.zone.top.units, figures.zone.base.units)
  }
}

// This is none if nothing was logged.
pub fn Figures.net_to_gross(self) -> Ratio? {
  Ratio.from_ratio(@net.units, @logged.units, :half_up)
}

fn measure(
  zone: Zone,
  well: Well,
  stretches: [Stretch],
  picked: [Layer],
  steps: [means.Step],
  config: Config,
) -> Figures {
  proved require is_stacked(stretches), is_stacked(picked), is_nested(picked, stretches)
  proved require zone.top <= zone.base
  claim result.zone == zone and is_in_proportion(result)
  claim result.net.units == covered(picked, zone.top.units, zone.base.units)
  claim result.logged.units == covered(stretches, zone.top.units, zone.base.units)

  proof zones.covered_fits(stretches, zone.top.units, zone.base.units)
  proof zones.nested_covers_less(picked, stretches, zone.top.units, zone.base.units)
  Figures {
    zone,
    logged: zone.thickness_of(stretches),
    net: zone.thickness_of(picked),
    means: config.averages.map(curve => Mean(well, steps, zone, config.column(curve))),
  }
}

pub fn Summary.new(well: Well, picked: [Layer], tops: [Top], config: Config) -> Summary {
  proved require is_stacked(picked), are_good(picked, well, config.cutoffs_by_column())
  claim adds_up(result, picked) and has_true_nets(result, picked)

  parts = zones.of_well(well, tops)
  whole = Zone { name: total_name, top: parts[0].top, base: parts[parts.size - 1].base }
  stretches = logged.stretches(well, config.cutoffs_by_column())
  steps = means.steps(well, picked)
  rows = parts.map(zone => measure(zone, well, stretches, picked, steps, config))
  proof nets_join_up(rows, picked)
  proof all_is_covered(picked, whole.top.units, whole.base.units)
  Summary { zones: rows, total: measure(whole, well, stretches, picked, steps, config) }
}

// `part` has the zone's row just as it is in `whole`, and a total with the same figures.
pub spec fn is_one_row_of(part: Summary, whole: Summary, zone: Zone) -> Bool {
  part.zones.size == 1
    and part.zones[0].zone == zone
    and (any row in whole.zones { identical(row, part.zones[0]) })
    and (part.total.zone.top, part.total.zone.base) == (zone.top, zone.base)
    and identical(Figures { ..part.total, zone }, part.zones[0])
}

pub fn Summary.only(self, zone: Zone) -> Summary {
  claim is_one_row_of(result, self, zone)

  row = @zones.first_where(figures => figures.zone == zone)
    else panic("it's one of the well's zones")
  Summary { zones: [row], total: Figures { ..row, zone: Zone { ..zone, name: total_name } } }
}
