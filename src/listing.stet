// The layers as they're listed in the table and flagged on the chart.
import ./depth { Length }
import ./layers { Layer }
import ./zones { Zone, covered, overlap }

// What's shown of a layer runs from `top` to `base`. `number` is its place in the whole well.
pub data Entry { number: Size, layer: Layer, top: Length, base: Length }

pub fn Entry.thickness(self) -> Length { @base - @top }

// An entry ends where its layer does, at the sample in this position, unless it's cut at a depth.
pub type End = sample(Size) | cut(Length)

pub fn Entry.top_end(self) -> End {
  if @top == @layer.top { :sample(@layer.first) } else { :cut(@top) }
}

pub fn Entry.base_end(self) -> End {
  if @base == @layer.base { :sample(@layer.last) } else { :cut(@base) }
}

pub fn Entry.is_cut(self) -> Bool { @top_end() is :cut(_) or @base_end() is :cut(_) }

// There's an entry for each layer, in order, with all of it.
pub spec fn lists_all(entries: [Entry], picked: [Layer]) -> Bool {
  entries.size == picked.size and every at, entry in entries {
    entry.number == at + 1
      and entry.layer == picked[at]
      and entry.top == picked[at].top
      and entry.base == picked[at].base
  }
}

// The entry has a layer's number, and just that layer's rock in the zone, of which there's some.
spec fn is_part_in(entry: Entry, picked: [Layer], zone: Zone) -> Bool {
  1 <= entry.number <= picked.size
    and entry.layer == picked[entry.number - 1]
    and entry.layer.top <= entry.top < entry.base <= entry.layer.base
    and zone.top <= entry.top
    and entry.base <= zone.base
    and entry.base.units - entry.top.units == overlap(entry.layer, zone.top.units, zone.base.units)
}

// Each layer with rock in the zone has one entry, in order, and together they're the zone's Net.
pub spec fn lists_zone(entries: [Entry], picked: [Layer], zone: Zone) -> Bool {
  (every entry in entries { is_part_in(entry, picked, zone) })
    and (every i in 1..entries.size { entries[i - 1].number < entries[i].number })
    and (every at, layer in picked {
      if overlap(layer, zone.top.units, zone.base.units) > 0 {
        any entry in entries { entry.number == at + 1 }
      }
    })
    and entries.sum(entry => entry.base.units - entry.top.units)
      == covered(picked, zone.top.units, zone.base.units)
}

pub fn whole(picked: [Layer]) -> List<Entry> {
  claim lists_all(result, picked)

  List.filled_by(picked.size, at => {
    Entry { number: at + 1, layer: picked[at], top: picked[at].top, base: picked[at].base }
  })
}

// A layer that crosses the zone's top or base is cut there, so that the entries add up to its Net.
pub fn in_zone(picked: [Layer], zone: Zone) -> List<Entry> {
  claim lists_zone(result, picked, zone)

  var entries = List<Entry>()
  for at, layer in picked {
    (top, base) = (max(layer.top, zone.top), min(layer.base, zone.base))
    if top < base { entries.push(Entry { number: at + 1, layer, top, base }) }
  }

  entries
}

pub fn total(entries: [Entry]) -> Length {
  claim result == entries.sum(entry => entry.base - entry.top)

  entries.sum(entry => entry.thickness())
}
