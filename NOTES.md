# Notes

## Rules that must always hold
1. One speaker's two languages always get the same scaling within a session.
2. No comparison is reported from fewer samples than the lab's minimum, and no group's mean, overlap, median or tally from fewer speakers than `--min-speakers`.
3. Kept and rejected samples add up exactly to the input, with a reason for every rejection.
4. The size of a voice doesn't change its results: the same vowels, spoken higher but within the plausible range, land in the same place.
5. A vowel isn't thrown out as a tracking error for being unlike the adult's.
6. An estimate is never put in place of a scale that the lab gave. An empty cell gives no scale, so a column of them changes no report.
7. In speakers_by_age.csv, everyone compared counts exactly once in a row, however many samples or sessions they gave, and the three counts, where shown, add up to `speakers`.
8. The order of the rows changes no verdict, count or course, and no label has a speaker's sessions followed against their exact ages.
9. A run never overwrites its own inputs. On a pipe, it never replaces a CSV file that has anything in it and lacks that report's header, even a sessions.csv from before `scale_from`.
10. A run never leaves an earlier run's reports among its own.
11. A run that fails or is killed never makes a later run's reports readable by more people.

## Other rules

### Reading
- Every line after the header is a sample, so a blank one is rejected and counted. Blank rows among the targets are skipped.
- A quoted cell of a sample can't hold a line break.
- Spaces around a label are ignored.
- An age may have decimals, and is rounded down to completed months, except to order sessions. Ages that agree to 15 digits may tie there.
- A row is readable unless it's rejected for its line or one of its cells, as with `bad_formant`, `no_target` or `bad_scale`. One that's screened out is still readable.
- A file of samples whose size or modification time changes while it's read is refused.
- Any input that isn't a regular file, such as a terminal, counts as a pipe.

### Sessions and scales
- A labeled session's age is the one that most of its readable rows give, or the youngest in a tie. Rows within a month of it stay in the session, and others are rejected.
- With no session label, two visits in the same month are one session, and languages recorded either side of a month's end are two.
- A session with no scale from the lab, and fewer plausible samples than the minimum, gets no scale, and they're all rejected.
- A `bad_scale` cell gives no scale, so a session whose other cells are empty is estimated. No row is rejected for giving a different scale from the others, or none.
- A vowel's only sample in a session is never a stray.
- The targets aren't worked out from any adults among the samples. Both languages' targets have to be for adults of the same size.

### Comparisons
- The minimum of samples counts kept samples, on each side of a comparison. One sample's distance from its target isn't a comparison, so kept.csv gives it even for a vowel that's below the minimum.
- A vowel's speakers in a band are all those with a kept sample of it. A pooled overlap needs `--min-speakers` of each vowel, who needn't be the same people.
- Verdicts go by unrounded values. Every median of an even number is the mean of the middle two, except that of the lab's scales.
- Speakers of 18 and over share one band, `adult`.

### Reports
- A band or a vowel with no kept sample isn't listed. A vowel with too few speakers still shows its numbers of speakers and samples, but doesn't stretch the charts' axes.
- sessions.csv lists each session that has a readable row, and shows the lab's scale even if every sample was screened out. Its `screened_out` leaves out rows that couldn't be read, or whose age conflicts.
- speakers_by_age.csv is in overlap.csv's order. children.csv goes by the names' bytes, before any `'` is added, and then by the targets.
- In the CSV reports, a label that a spreadsheet would run gets a `'` in front, so SAMPA's `@` is written `'@`.
- A scale near 4 or more can put a low F1 below 0 Bark. Such a sample is listed like any other.
- The summary's table of speakers lists a pair if anyone it counts is unclear, even if all the others are apart. It treats a row with too few speakers as not compared.
- The summary's table of children neither lists nor counts a pair with too few known courses, and is left out if no pair has enough. Its median age is `-` if too few children separated.

### The folder
- Reports are first written as hidden files, such as `.kept.csv.draft`. A run that's killed may leave those, and the next one removes them.
- An earlier run's reports stay until all the samples have been read, so a file that can't be read doesn't cost them.
- On a pipe, a report's header may end in LF, CR LF or the end of the file. A byte-order mark makes it differ, and a file that can't be read lacks it.
- A run takes the reports' permissions when it starts to write, so it undoes a `chmod` that's made while it writes. A report that the folder never had, or that was removed by hand, gets the usual permissions for a new file, even if the others are private.
