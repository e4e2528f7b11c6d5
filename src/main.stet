// vowelspace SAMPLES --targets FILE --min-samples N --out FOLDER
import cli
import cores
import io
import system
import tasks
import ./ages { BandWidth }
import ./bilingual { Thresholds }
import ./charts
import ./clouds
import ./corpus
import ./courses
import ./following
import ./minimums { MinSamples, MinSpeakers }
import ./normalize { Screening }
import ./pipeline { Input, Unreadable }
import ./reports { Destination, Drafts, NotAReport, WouldOverwrite }
import ./stitching { Scattered }
import ./study { Settings, Study }
import ./summary
import ./tables
import ./tallies
import ./targets { Targets }
import ./visits
import ./warnings

// Every statistic comes from a Shape, and every Shape is held to the minimum that the lab gave.
claim before clouds.Cloud.shape(_, minimum) {
  any cli.read<Options>(_, _, _, _, _) returned options { minimum == options.min_samples }
}

// Only a session's own pairs and a band's vowels have a Shape. Those vowels, and every tally of
// verdicts or courses, are also held to the fewest speakers that the lab gave.
claim never uses clouds.Cloud.shape except [bilingual.contrasts, ages.Group.shape]

claim before ages.Group.shape(_, minimums) {
  any cli.read<Options>(_, _, _, _, _) returned options {
    minimums.speakers == options.min_speakers
  }
}

claim before tallies.Counted.tally(_, fewest) {
  any cli.read<Options>(_, _, _, _, _) returned options { fewest == options.min_speakers }
}

claim before courses.Known.tally(_, _, fewest) {
  any cli.read<Options>(_, _, _, _, _) returned options { fewest == options.min_speakers }
}

type Barks = F32 where it > 0.0, "must be above 0"
type Fraction = F64 where 0.0 < it < 1.0, "must be between 0 and 1"

// Puts vowels from speakers of any size on one scale, and reports how much they overlap by age.
data Options {
  // a CSV of speaker, age_months, language, vowel, f1, f2 and maybe session and scale
  samples: cli.File,
  targets: cli.File,              // the adult targets: a CSV of language, vowel, f1 and f2
  min_samples: MinSamples,        // the fewest samples that a comparison may rest on
  min_speakers: MinSpeakers = 1,  // the fewest speakers that a group's statistic may rest on
  out: cli.File,                  // where to write the reports
  band_months: BandWidth = 12,    // the width of an age band
  apart_below: Fraction = 0.5,    // two vowels are apart if their overlap is below this
  significance: Fraction = 0.05,  // for one speaker, p also has to be below this
  // reject a sample that's further than this from its speaker's usual vowel
  max_stray: Barks = 2.5,
}

Options is cli.Cli {
  samples as "SAMPLES",
  targets as "--targets FILE",
  min_samples as "--min-samples N",
  min_speakers as "--min-speakers N",
  out as "--out FOLDER",
  band_months as "--band-months N",
  apart_below as "--apart-below X",
  significance as "--significance P",
  max_stray as "--max-stray BARK"
}

fn Options.settings(self, adults: Targets) -> Settings {
  Settings {
    targets: adults.all,
    vowel_labels: tables.vowel_labels(adults.all),
    screening: Screening { minimum: @min_samples, max_stray: @max_stray },
    band_months: @band_months,
    thresholds: Thresholds { apart_below: @apart_below, significance: @significance },
    min_speakers: @min_speakers,
  }
}

// Writes the reports that are about the whole study, and returns the summary.
fn conclude(results: Study, settings: Settings, drafts: Drafts) -> Text {
  // Whichever way the samples were read, no line is lost or repeated, and no session is scaled
  // twice.
  proved require results.lists_each_line_once(corpus.line_after_header),
    study.are_distinct(results.session_keys)
  claim before clouds.Cloud.shape(_, minimum) { minimum == settings.screening.minimum }

  (adults, minimums) = (settings.targets, settings.minimums())
  ordered = visits.in_order(results.visits)
  bands = ages.bands(ordered, settings.band_months)
  tallied = cores.map(bands, band => {
    // Yielding lets the drafts be synced, and stops the work if that has failed.
    if not tasks.yield_now() { fail drafts.canceled() }
    tallies.of_band(band, settings)
  })

  cohort = following.follow_children(ordered, settings, drafts)
  comparisons = summary.comparisons(bands, tallied, cohort, adults, minimums, settings.thresholds)
  text = "{summary.accounting(results)}{warnings.of(results.visits, adults)}\n{comparisons}"
  drafts.add(:vowels, tables.vowels(bands, adults, minimums))
  drafts.add(:overlap, tables.overlap(bands, adults, minimums))
  drafts.add(:speakers_by_age, tables.speakers_by_age(bands, tallied, adults))
  drafts.add(:charts, charts.draw(bands, adults, minimums).xml())
  drafts.add(:summary, text)
  text
}

// Reports each session as it's read, and returns the summary. Returns none if the samples have to
// be held in memory instead.
fn try_streamed(input: Input, settings: Settings, out: Destination) -> Text? {
  if not input.can_stream() { return none }
  out.replace_all(
    drafts => conclude(input.study_streamed(settings, drafts), settings, drafts)
  ) catch e {
    match e {
      // A session's rows aren't all together, so it can't be scaled until they've all been read.
      Scattered(_) => return none
      // `write_whole` may find room, since it removes the old reports first and reserves no space.
      io.Error { reason: :full, .. } => return none
      io.Error(other) => fail other
      NotAReport(other) => fail other
      Unreadable(other) => fail other
    }
  }
}

// Reads all the samples before it reports any, and returns the summary.
fn write_whole(take input: Input, settings: Settings, out: Destination) -> Text {
  whole = input.read_whole()
  out.replace_all(
    drafts => conclude(pipeline.study_whole(whole, settings, drafts), settings, drafts)
  )
}

data UnreadableTargets { cause: Text }

// Writes the reports, and returns the summary.
fn run(options: Options) -> Text {
  (samples_path, targets_path) = (options.samples.path(), options.targets.path())
  adults = Targets.read(io.read_text(targets_path)) catch e {
    fail UnreadableTargets { cause: "{e}" }
  }

  input = Input.open(samples_path, adults) catch e { fail Unreadable { cause: "{e}" } }
  out = Destination(options.out.path(), inputs: [samples_path, targets_path])
  settings = options.settings(adults)
  try_streamed(input, settings, out) else write_whole(input, settings, out)
}

fn report_error(exit_code: u8, message: Str) -> u8 {
  io.report(exit_code, "vowelspace: {system.unquoted_line(message)}")
}

fn main() -> u8 {
  options = cli.read<Options>("vowelspace") catch e { return cli.report(e) }
  text = run(options) catch failure {
    return match failure {
      UnreadableTargets { cause } => report_error(2, "can't read the targets: {cause}")
      Unreadable { cause } => report_error(2, "can't read the samples: {cause}")
      WouldOverwrite(_) =>
        report_error(2, "a report would overwrite an input, so choose another --out")
      NotAReport { file } => report_error(
        2,
        "{file} may be the piped input, since that report's header wasn't found in it. "
          + "Move it, or choose another --out",
      )
      io.Error(e) => report_error(3, "can't write the reports: {e}")
    }
  }

  io.write_stdout(text) catch e {
    if e.reason is :closed { return 141 }  // This is how any command ends under `| head`.
    return report_error(3, "can't print the summary: {e}")
  }

  0
}
