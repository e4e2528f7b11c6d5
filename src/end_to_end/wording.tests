// The text that the summary should have. It's written out here, and takes nothing from the code
// that writes it.

// Returns a whole summary. Each part is given without its heading or its last line feed.
pub fn summary_of(
  totals: Str,
  overlaps: Str,
  speakers: Str,
  children: Str? = none,
  apart_below: Str = "0.5",
  min_speakers: Int = 1,
) -> Text {
  over_time = if children is some(rows) { "\nChildren followed over time\n{rows}\n" } else { "" }
  """
    {totals}

    Overlap by age, over all speakers (0 is separate, and 1 is the same)
    {overlaps}

    Speakers who keep two languages' vowels apart, of those compared
    {speakers}
    {over_time}
    Apart means an overlap below {apart_below}, and for one speaker also p below 0.05.
    A - means too few samples or speakers. The minimums are 3 and {min_speakers}.

    """
}

const unlisted_label = "Apart wherever compared, and not listed:"

// Returns one of the summary's tables, with its last line.
pub fn listing(rows: Str, unlisted: Str = "0 pairs") -> Text {
  "{rows}\n{unlisted_label} {unlisted}"
}

// These stand in place of a table that has no rows.
pub const one_pair_apart = "{unlisted_label} 1 pair"
pub const no_pair = "No pair has enough samples and speakers to be compared."

pub fn split_warning(speakers: Str) -> Text {
  "Warning: languages at one age are in separate sessions for {speakers}. "
    + "Give them one session label."
}

pub fn scales_warning(sessions: Str) -> Text {
  "Warning: rows give different scales in {sessions}. See scale_from in sessions.csv."
}
