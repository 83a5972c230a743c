// All that's known about one well, ready to print or draw.
import ./config { Config }
import ./layers { Layer }
import ./listing { Entry, lists_all, lists_zone }
import ./notes
import ./readings { Readings }
import ./rules
import ./summary { Summary, adds_up, has_true_nets, is_one_row_of }
import ./survey { Survey }
import ./tops { Top }
import ./well { Sample, Well }
import ./zones { Zone }

pub data Study {
  title: Text,
  config: Config,
  units: List<Text>,  // for each of the config's curves
  well: Well,
  layers: List<Layer>,
  listed: List<Entry>,  // what the table and the flags show of the layers
  only: Zone?,          // if one zone is shown by itself
  tops: List<Top>,
  summary: Summary?,  // if there are tops, and it's to be shown
  notes: List<Text>,  // what a reader should know before trusting the result
}

pub fn Study.new(
  title: Str,
  take found: Readings,
  survey: Survey,
  config: Config,
  tops: [Top] = [],
  wants_summary: Bool = true,
) -> Study {
  spec rows = (old found).rows
  spec depths = well.vertical_depths(rows, survey)

  claim if config.max_gap is some(limit) { result.well.max_gap == limit }

  // The main rules, which rules.stet spells out.
  claim rules.flags_only_good_rock(result.layers, result.well, rows, config)
  claim rules.flags_nothing_too_thin(result.layers, result.well, rows, survey, config)
  claim rules.counts_no_rock_twice(result.layers)
  claim rules.flags_all_good_rock(result.layers, result.well, rows, depths, config)

  // Wherever the tops fall, the zones' Net is all of the layers' rock, and only what was logged.
  claim (result.summary is not none) == (wants_summary and tops.size > 0)
  claim if result.summary is some(shown) {
    adds_up(shown, result.layers) and has_true_nets(shown, result.layers)
  }

  // Until it's narrowed, it shows all of the layers, whole.
  claim result.only is none and lists_all(result.listed, result.layers)

  max_gap = config.max_gap else readings.usual_max_gap(found.rows)
  logged = Well(take found.rows, survey, max_gap)
  cutoffs = config.cutoffs_by_column()
  picked = layers.pick(logged, cutoffs, config.min_thickness)
  prove rules.agree(rows, config, cutoffs)
  proof rules.picked_rock_is_good(logged, config, cutoffs, picked)
  proof rules.good_rock_is_picked(logged, depths, config, cutoffs, picked)

  summary: Summary? = if wants_summary and not tops.is_empty() {
    Summary(logged, picked, tops, config)
  } else {
    none
  }

  Study {
    title,
    config,
    units: found.units,
    listed: listing.whole(picked),
    layers: picked,
    only: none,
    tops,
    summary,
    notes: notes.collect(logged, found.stated_ends, survey, tops, picked, summary, config),
    well: logged,
  }
}

// Shows just the zone with this name. The layers and the notes are still those of the whole well.
pub fn Study.narrow(edit self, name: Str) {
  proved require if @summary is some(whole) { has_true_nets(whole, @layers) }

  // Choosing a zone never changes which rock qualifies, or the notes.
  claim @layers == old @layers and identical(@well, old @well) and @notes == old @notes
  claim if succeeds {
    @only is some(chosen) and lists_zone(@listed, @layers, chosen)
  }

  // The summary keeps the zone's row, whose Net is what the table's rows add up to.
  claim if succeeds and (old @summary) is some(whole) {
    @only is some(chosen)
      and @summary is some(shown)
      and is_one_row_of(shown, whole, chosen)
      and shown.total.net.units == @listed.sum(entry => entry.base.units - entry.top.units)
  }

  zone = zones.named(zones.of_well(@well, @tops), name)
  @listed = listing.in_zone(@layers, zone)
  @summary = @summary?.only(zone)
  @tops.retain(top => top.vertical == zone.top or top.vertical == zone.base)
  @only = zone
}

// The readings that the chart draws.
pub fn Study.drawn(self) -> [Sample] {
  if @only is some(zone) { zone.samples_of(@well) } else { @well.samples }
}
