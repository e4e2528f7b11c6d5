// Writes the report that's printed on the terminal.
import unicode
import ./ages { Band }
import ./bilingual { Thresholds }
import ./clouds
import ./courses { Cohort }
import ./minimums { Minimums }
import ./reasons { Reason }
import ./study { Study }
import ./tallies
import ./targets { Target, VowelPair }

pub fn accounting(results: Study) -> Text {
  rejected = results.rejected_count.with_commas()
  var out = "{results.row_count.with_noun("sample", "samples")}: "
  out.add("{results.kept_count().with_commas()} kept, {rejected} rejected\n")
  for reason in Reason.all {
    count = results.by_reason[Int(reason)]
    if count == 0 { continue }
    out.add("  {count.with_commas().pad_start(rejected.size)} {reason.name}: {reason.meaning}\n")
  }

  out
}

fn pair_label(vowels: VowelPair, targets: [Target]) -> Text {
  "{targets[vowels.0].label()} ~ {targets[vowels.1].label()}"
}

// The first row is the headings, which aren't shown alone.
fn listing(rows: [List<Text>], always_apart: Int) -> Text {
  shown = if rows.size > 1 { unicode.format_table(rows, []) } else { "" }
  "{shown}Apart wherever compared, and not listed: {always_apart.with_noun("pair", "pairs")}\n"
}

// What a table says about one pair of vowels in one band.
data Cell { vowels: VowelPair, band: Size, text: Text, is_apart: Bool }

// Has a column for each band, and a row for each pair that isn't always apart.
fn layout(cells: [Cell], bands: [Band], targets: [Target]) -> Text {
  if cells.is_empty() {
    return "No pair has enough samples and speakers to be compared.\n"
  }

  var rows: List<List<Text>> = [[""] + bands.map(band => band.label)], always_apart = 0
  by_pair = cells.sorted_by(cell => cell.vowels)
  for run in by_pair.chunks_by(cell => cell.vowels) {
    if run.all(cell => cell.is_apart) {
      always_apart += 1
      continue
    }

    var row: List<Text> = [pair_label(run[0].vowels, targets)]
    row.grow_by(bands.size, "-")
    for cell in run { row[cell.band + 1] = cell.text }
    rows.push(row)
  }

  listing(rows, always_apart)
}

// Returns the table with a blank line after it, or nothing if no pair has enough known courses.
fn over_time(by_pair: [courses.Tally], targets: [Target]) -> Text {
  if by_pair.is_empty() { return "" }

  var rows: List<List<Text>> = [
    ["", "always apart", "separated", "merged", "never apart", "median age at separation"],
  ]
  listed = by_pair.filter(tally => tally.separated + tally.merged + tally.never_apart > 0)
  for tally in listed {
    rows.push([
      pair_label(tally.vowels, targets),
      "{tally.always_apart}",
      "{tally.separated}",
      "{tally.merged}",
      "{tally.never_apart}",
      tally.median_age.map(age => "{age.to_fixed(1)}mo") else "-",
    ])
  }

  "Children followed over time\n{listing(rows, by_pair.size - listed.size)}\n"
}

pub fn comparisons(
  bands: [Band],
  tallied: [List<tallies.Row>],
  cohort: Cohort,
  targets: [Target],
  minimums: Minimums,
  thresholds: Thresholds,
) -> Text {
  var pooled = List<Cell>(), by_speaker = List<Cell>()
  for i, band in bands {
    for pair in ages.pairs(band.groups, minimums) {
      overlap = pair.overlap else continue
      vowels = (pair.a.vowel, pair.b.vowel)
      is_apart = clouds.is_apart(overlap, thresholds.apart_below)
      pooled.push(Cell { vowels, band: i, text: overlap.to_fixed(2), is_apart })
    }

    for row in tallied[i] {
      tally = row.tally else continue
      unclear = if tally.unclear > 0 { " ({tally.unclear} unclear)" } else { "" }
      text = "{tally.apart}/{row.speakers}{unclear}"
      is_apart = tally.apart == row.speakers
      by_speaker.push(Cell { vowels: row.vowels, band: i, text, is_apart })
    }
  }

  Thresholds { apart_below, significance } = thresholds
  Minimums { samples, speakers } = minimums
  key = """
    Apart means an overlap below {apart_below}, and for one speaker also p below {significance}.
    A - means too few samples or speakers. The minimums are {samples} and {speakers}.
    """

  """
    Overlap by age, over all speakers (0 is separate, and 1 is the same)
    {layout(pooled, bands, targets)}
    Speakers who keep two languages' vowels apart, of those compared
    {layout(by_speaker, bands, targets)}
    {over_time(cohort.tallies(speakers), targets)}{key}

    """
}
