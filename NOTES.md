# Notes

## Open questions
- **What is a session?** The spec's labels don't include one. A `session` column is used if the file has it. Otherwise a session is one speaker at one age in months, so two visits in the same month count as one, and languages recorded either side of a month's end count as two.
- **Where do the adult targets come from?** The lab supplies them in a second file. They aren't worked out from any adults among the samples. Both languages' targets have to be for adults of the same size, since a child's one scale can't make up for a difference between them.
- **What is the lab's minimum?** It has no default. It applies to each side of a comparison, and counts kept samples, not speakers. So one talkative child can fill an age band, and the reports give the number of speakers.
- **Is one sample's distance from its target a comparison?** It's taken to be a measurement, so kept.csv gives it even for a vowel that's below the minimum.
- **When are two vowels apart?** When their overlap is below 0.5, unless the lab chooses another limit.

## Rules that must always hold
1. One speaker's two languages always get the same scaling within a session.
2. No comparison is reported from fewer samples than the lab's minimum.
3. Kept and rejected samples add up exactly to the input, with a reason for every rejection.
4. The size of a voice doesn't change its results: the same vowels, spoken higher but within the plausible range, land in the same place.
5. A vowel isn't thrown out as a tracking error for being unlike the adult's.
6. A run never overwrites its own inputs, or leaves an earlier run's reports among its own.

## Other rules
- Every line after the header is a sample, so a blank one is rejected and counted. A quoted cell can't hold a line break.
- Labels are compared exactly, apart from the spaces around them.
- An age may have decimals, and is rounded down to completed months.
- A labeled session's age is the one that most of its rows give, or the youngest in a tie. Rows within a month of it stay in the session, and others are rejected.
- A session with fewer plausible samples than the minimum gets no scale, and they're all rejected. One with only a vowel or two does get a scale, which then absorbs part of their distance from the targets.
- A rare pronunciation that's far from the speaker's usual one can't be told from a tracking error, and is rejected as a stray.
- The minimum is at least 3.
- Speakers of 18 and over share one band, `adult`. A band or a vowel with no kept sample isn't listed.
- `screened_out` in sessions.csv leaves out rows that couldn't be read, or whose age conflicts.
- Reports are first written as hidden files, such as `.kept.csv.draft`. A run that's killed may leave those, and the next one removes them.
- An earlier run's reports stay until all the samples have been read, so a file that can't be read doesn't cost them.
- A file of samples whose size or modification time changes while it's read is refused. A pipe is read to its end.
- A scale near 4 or more can put a low F1 below 0 Bark. Such a sample is listed like any other.
