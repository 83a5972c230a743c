// The layers as they're listed in the table and flagged on the chart.
import ./layers { Layer, Length }
import ./zones { Zone }

// What's shown of a layer runs from `top` to `base`. `number` is its place in the whole well.
pub data Entry { number: Size, layer: Layer, top: Length, base: Length }

pub fn Entry.thickness(self) -> Length { @base - @top }

pub fn whole(picked: [Layer]) -> List<Entry> {
  List.filled_by(picked.size, at => {
    Entry { number: at + 1, layer: picked[at], top: picked[at].top, base: picked[at].base }
  })
}

// A layer that crosses the zone's top or base is cut there, so that the entries add up to its Net.
pub fn in_zone(picked: [Layer], zone: Zone) -> List<Entry> {
  var entries = List<Entry>()
  for at, layer in picked {
    (top, base) = (max(layer.top, zone.top), min(layer.base, zone.base))
    if top < base { entries.push(Entry { number: at + 1, layer, top, base }) }
  }

  entries
}

pub fn total(entries: [Entry]) -> Length {
  claim result == entries.sum(entry => entry.base - entry.top)

  entries.sum(entry => entry.thickness())
}
