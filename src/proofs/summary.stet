// Why the summary adds up.
part of summary

import ../layers { is_good_stretch, misses_none }

// Each layer is good rock throughout, and lies at its samples' depths.
pub spec fn are_good(picked: [Layer], well: Well, cutoffs: [Cutoff]) -> Bool {
  every layer in picked {
    is_good_stretch(well, cutoffs, layer.first, layer.last)
      and layer.top == rounded(well.samples[layer.first].vertical)
      and layer.base == rounded(well.samples[layer.last].vertical)
  }
}

// Rock that passes the cutoffs passes them without their limits too.
proof fn good_rock_is_logged(
  well: Well,
  cutoffs: [Cutoff],
  unlimited: [Cutoff],
  picked: [Layer],
  logged: [Layer],
) {
  require unlimited.size == cutoffs.size
  require every i, cutoff in unlimited {
    cutoff.column == cutoffs[i].column and cutoff.min is none and cutoff.max is none
  }

  require is_stacked(picked), are_good(picked, well, cutoffs)
  require are_good(logged, well, unlimited), misses_none(logged, well, unlimited, 0)
  claim is_nested(picked, logged)

  prove every layer in picked { is_good_stretch(well, unlimited, layer.first, layer.last) }
  prove every layer in picked {
    any other in logged { other.first <= layer.first and layer.last <= other.last }
  }
}

// Zones that follow on from each other have the Net of one zone from the first top to the last
// base.
proof fn nets_join_up(rows: [Figures], picked: [Layer]) {
  spec (top, base) = (rows[0].zone.top.units, rows[rows.size - 1].zone.base.units)

  require rows.size > 0, every i in 1..rows.size { rows[i - 1].zone.base == rows[i].zone.top }
  require every row in rows {
    row.zone.top <= row.zone.base
      and row.net.units == covered(picked, row.zone.top.units, row.zone.base.units)
  }

  claim top <= base and rows.sum(row => row.net.units) == covered(picked, top, base)

  decreases rows.size

  if rows.size > 1 {
    nets_join_up(rows[..rows.size - 1], picked)
    zones.cut_loses_nothing(picked, top, rows[rows.size - 1].zone.top.units, base)
  }
}
