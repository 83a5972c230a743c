// The figures for each zone, and for all of them as one.
import ./config { Config }
import ./layers { Cutoff, Layer, Length, rounded }
import ./means { Mean }
import ./tops { Top, total_name }
import ./well { Well }
import ./zones { Zone }

// There's a mean for each of the config's `averages`.
pub data Figures { zone: Zone, logged: Length, net: Length, means: List<Mean> }
pub data Summary { zones: List<Figures>, total: Figures }

pub type Ratio = Decimal(3)

// This is none if nothing was logged.
pub fn Figures.net_to_gross(self) -> Ratio? {
  Ratio.from_ratio(@net.units, @logged.units, :half_up)
}

fn measure(
  zone: Zone,
  well: Well,
  logged: [Layer],
  picked: [Layer],
  steps: [Layer],
  config: Config,
) -> Figures {
  Figures {
    zone,
    logged: zone.thickness_of(logged),
    net: zone.thickness_of(picked),
    means: config.averages.map(curve => Mean(well, steps, zone, config.column(curve))),
  }
}

pub fn Summary.new(well: Well, picked: [Layer], tops: [Top], config: Config) -> Summary {
  samples = well.samples
  parts =
    zones.divide(tops, rounded(samples[0].vertical), rounded(samples[samples.size - 1].vertical))
  whole = Zone { name: total_name, top: parts[0].top, base: parts[parts.size - 1].base }
  unlimited = config.cutoffs_by_column().map(cutoff => Cutoff { ..cutoff, min: none, max: none })
  logged = layers.pick(well, unlimited, 0)
  steps = means.steps(well, picked)
  Summary {
    zones: parts.map(zone => measure(zone, well, logged, picked, steps, config)),
    total: measure(whole, well, logged, picked, steps, config),
  }
}
