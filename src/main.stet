// vowelspace SAMPLES --targets FILE --min-samples N --out FOLDER
import cli
import io
import system
import ./ages { BandWidth }
import ./charts
import ./corpus { Corpus }
import ./normalize { Minimum, Screening }
import ./study { Study }
import ./summary
import ./tables
import ./targets { Target, Targets }

type Barks = F32 where it > 0.0, "must be above 0"
type Fraction = F64 where 0.0 < it < 1.0, "must be between 0 and 1"

// Puts vowels from speakers of any size on one scale, and reports how much they overlap by age.
data Options {
  samples: cli.File,  // a CSV of speaker, age_months, language, vowel, f1, f2 and maybe session
  targets: cli.File,  // the adult targets: a CSV of language, vowel, f1 and f2
  min_samples: Minimum,  // the fewest samples that a comparison may rest on
  out: cli.File,  // where to write the reports
  band_months: BandWidth = 12,  // the width of an age band
  apart_below: Fraction = 0.5,  // two vowels are apart if their overlap is below this
  // reject a sample that's further than this from its speaker's usual vowel
  max_stray: Barks = 2.5,
}

Options is cli.Cli {
  samples as "SAMPLES",
  targets as "--targets FILE",
  min_samples as "--min-samples N",
  out as "--out FOLDER",
  band_months as "--band-months N",
  apart_below as "--apart-below X",
  max_stray as "--max-stray BARK"
}

// The files that a run writes, in order. The summary is last, so it marks a finished run.
table Report | file: Str {
  kept       | "kept.csv"
  rejected   | "rejected.csv"
  sessions   | "sessions.csv"
  vowels     | "vowels.csv"
  overlap    | "overlap.csv"
  bilingual  | "bilingual.csv"
  charts     | "charts.svg"
  summary    | "summary.txt"
}

fn Report.path(self, folder: Path) -> Path { "{folder}/{@file}" }

// Each case holds the message for the user.
type Failure = bad_input(Text) | write_failed(Text)

fn would_overwrite(input: Path, folder: Path) -> Bool {
  Report.all.any(report => io.is_same_file(input, report.path(folder)))
}

// Returns the summary.
fn write_reports(options: Options, results: Study, adults: [Target]) -> Text {
  folder = options.out.path()
  minimum = options.min_samples
  bands = ages.bands(results.sessions, options.band_months)
  comparisons = summary.comparisons(bands, adults, minimum, options.apart_below)
  text = "{summary.accounting(results)}\n{comparisons}"

  io.make_folders(folder)
  _lock = io.lock("{folder}/")

  // If this run is cut short, nothing that an earlier one wrote can be taken for its work.
  for report in reverse Report.all { io.remove(report.path(folder)) }

  for report in Report.all {
    io.save_with(report.path(folder), add => match report {
      :kept => tables.write_kept(results, adults, add)
      :rejected => add(tables.rejected(results))
      :sessions => add(tables.sessions(results))
      :vowels => add(tables.vowels(bands, adults, minimum))
      :overlap => add(tables.overlap(bands, adults, minimum))
      :bilingual => add(tables.contrasts(results, adults, minimum))
      :charts => add(charts.draw(bands, adults, minimum).text())
      :summary => add(text)
    })
  }

  text
}

fn run(options: Options) -> Text {
  adults = Targets.read(io.read_text(options.targets.path())) catch e {
    fail Failure.bad_input("can't read the targets: {e}")
  }

  screening = Screening { minimum: options.min_samples, max_stray: options.max_stray }
  results = {
    Study.of(Corpus.read(io.reader(options.samples.path()), adults), adults.all, screening)
  } catch e {
    fail Failure.bad_input("can't read the samples: {e}")
  }

  folder = options.out.path()
  {
    if would_overwrite(options.samples.path(), folder)
        or would_overwrite(options.targets.path(), folder) {
      fail Failure.bad_input("a report would overwrite an input, so choose another --out")
    }

    write_reports(options, results, adults.all)
  } catch io.Error(e) {
    fail Failure.write_failed("can't write the reports: {e}")
  }
}

fn report_error(exit_code: u8, message: Str) -> u8 {
  io.report(exit_code, "vowelspace: {system.unquoted_line(message)}")
}

fn main() -> u8 {
  options = cli.read<Options>("vowelspace") catch e { return cli.report(e) }
  text = run(options) catch failure {
    return match failure {
      :bad_input(message) => report_error(2, message)
      :write_failed(message) => report_error(3, message)
    }
  }

  Console.print(text.trim_end())
  0
}
