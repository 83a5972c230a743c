// The figures for each zone, and for all of them as one.
import ./config { Config }
import ./layers { Cutoff, Layer, Length, rounded }
import ./tops { Top, total_name }
import ./well { Well }
import ./zones { Zone }

pub data Figures { zone: Zone, logged: Length, net: Length }
pub data Summary { zones: List<Figures>, total: Figures }

pub type Ratio = Decimal(3)

// This is none if nothing was logged.
pub fn Figures.net_to_gross(self) -> Ratio? {
  Ratio.from_ratio(@net.units, @logged.units, :half_up)
}

fn measure(zone: Zone, logged: [Layer], picked: [Layer]) -> Figures {
  Figures { zone, logged: zone.thickness_of(logged), net: zone.thickness_of(picked) }
}

pub fn Summary.new(well: Well, picked: [Layer], tops: [Top], config: Config) -> Summary {
  samples = well.samples
  parts =
    zones.divide(tops, rounded(samples[0].vertical), rounded(samples[samples.size - 1].vertical))
  whole = Zone { name: total_name, top: parts[0].top, base: parts[parts.size - 1].base }
  unlimited = config.cutoffs_by_column().map(cutoff => Cutoff { ..cutoff, min: none, max: none })
  logged = layers.pick(well, unlimited, 0)
  Summary {
    zones: parts.map(zone => measure(zone, logged, picked)),
    total: measure(whole, logged, picked),
  }
}
