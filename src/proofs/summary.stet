// Why the summary adds up.
part of summary

import ../layers { Cutoff, is_good_stretch }

// Each layer is good rock throughout, and lies at its samples' depths.
pub spec fn are_good(picked: [Layer], well: Well, cutoffs: [Cutoff]) -> Bool {
  every layer in picked {
    is_good_stretch(well, cutoffs, layer.first, layer.last)
      and layer.top == rounded(well.samples[layer.first].vertical)
      and layer.base == rounded(well.samples[layer.last].vertical)
  }
}

// Zones that follow on from each other have the Net of one zone from the first top to the last
// base.
proof fn nets_join_up(rows: [Figures], picked: [Layer]) {
  spec (top, base) = (rows[0].zone.top.units, rows[rows.size - 1].zone.base.units)

  require rows.size > 0, every i in 1..rows.size { rows[i - 1].zone.base == rows[i].zone.top }
  require every row in rows {
    row.zone.top <= row.zone.base
      and row.net.units == covered(picked, row.zone.top.units, row.zone.base.units)
  }

  claim top <= base and rows.sum(row => row.net.units) == covered(picked, top, base)

  decreases rows.size

  if rows.size > 1 {
    nets_join_up(rows[..rows.size - 1], picked)
    zones.cut_loses_nothing(picked, top, rows[rows.size - 1].zone.top.units, base)
  }
}

// A zone that has all of the layers has all of their rock.
proof fn all_is_covered(picked: [Layer], top: Int, base: Int) {
  require every layer in picked { top <= layer.top.units <= layer.base.units <= base }
  claim covered(picked, top, base) == picked.sum(layer => layer.base.units - layer.top.units)
  decreases picked.size

  if picked.size > 0 { all_is_covered(picked[..picked.size - 1], top, base) }
}
