// The command itself. Only this module reads or writes files.
import cli
import io
import system
import ./chart
import ./config
import ./input
import ./log_file
import ./report
import ./study { Study }
import ./survey
import ./tops { Top }

// Charts a well's measurements against vertical depth as SVG, and flags the layers that meet the
// cutoffs.
data Options {
  readings: cli.File,  // the measurements, as LAS or CSV
  survey: cli.File,    // CSV with the columns MD, INC and AZI
  config: cli.File,    // JSON with the cutoffs and tracks
  tops: cli.File?,     // CSV with each formation's NAME, and its MD or TVD
  only: Text?,         // show just the zone with this name
  out: cli.File?,      // save to this file instead of printing
  title: Text?,        // the chart's title, instead of the well's or the file's name
  table: Bool,         // write the table of layers as text, instead of the chart
  zones: Bool,         // write the summary of zones as CSV, instead of the chart
}
  where not zones or tops is not none, "--zones needs --tops",
    only is none or tops is not none, "--only needs --tops",
    not (zones and table), "--zones can't be used with --table"

Options is cli.Cli {
  readings as "READINGS",
  survey as "-s --survey",
  config as "-c --config",
  only as "--only NAME",
  out as "-o --out"
}

data Failure { exit_code: u8, message: Text }

const invalid_input: u8 = 1
const bad_usage: u8 = 2
const write_failed: u8 = 3

fn invalid(file: cli.File, problem: input.Invalid) -> Failure {
  Failure { exit_code: invalid_input, message: "{file.text()}: {problem.message}" }
}

fn file_name(file: cli.File) -> Text {
  (whole, after_slash) = file.text().cut_last('/')
  after_slash else whole
}

fn load<T: Owned>(file: cli.File, parse: fn(Str) -> T fails input.Invalid) -> T {
  bytes = io.read(file.path()) catch e {
    fail Failure { exit_code: bad_usage, message: e.unquoted() }
  }

  parse(input.decode(bytes)) catch e { fail invalid(file, e) }
}

fn save(options: Options, text: Str) {
  if options.out is some(out) {
    sources: List<cli.File?> = [options.readings, options.survey, options.config, options.tops]
    for source in sources {
      if source is some(file) and io.is_same_file(file.path(), out.path()) {
        fail Failure { exit_code: bad_usage, message: "--out is one of the inputs" }
      }
    }
  }

  io.save_or_print(options.out?.path(), add => add(text))
}

fn print_message(message: Str) { Log.line("welllog: {system.unquoted_line(message)}") }

fn run(options: Options) {
  settings = load(options.config, text => config.read(text))
  path = load(options.survey, text => survey.read(text))
  found = load(options.readings, text => log_file.read(text, settings))
  formations: List<Top> = if options.tops is some(file) {
    load(file, text => tops.read(text, path))
  } else {
    []
  }

  title = options.title
    else if found.well_name.is_empty() { file_name(options.readings) } else { found.well_name }
  var result = Study(title, found, path, settings, formations, wants_summary: not options.table)
  if options.only is some(name) and options.tops is some(file) {
    result.narrow(name) catch e { fail invalid(file, e) }
  }

  output = if options.table {
    report.as_text(result)
  } else if options.zones {
    report.summary_as_csv(result)
  } else {
    if result.only is some(zone) and result.drawn().is_empty() {
      message = "there are no readings to chart in the zone \"{zone.name}\""
      fail invalid(options.readings, input.Invalid { message })
    }

    chart.draw(result) catch e { fail invalid(options.config, e) }
  }

  for note in result.notes { print_message("note: {note}") }
  save(options, output) catch io.Error(e) {
    fail Failure { exit_code: write_failed, message: e.unquoted() }
  }
}

fn main() -> u8 {
  options = cli.read<Options>("welllog") catch e { return cli.report(e) }
  run(options) catch failure {
    print_message(failure.message)
    return failure.exit_code
  }

  0
}
