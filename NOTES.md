# Notes

## Open questions
- **What is a session?** The spec's labels don't include one. A `session` column is used if the file has it. Otherwise a session is one speaker at one age in months, so two visits in the same month count as one, and languages recorded either side of a month's end count as two.
- **Where do the adult targets come from?** The lab supplies them in a second file. They aren't worked out from any adults among the samples. Both languages' targets have to be for adults of the same size, since a child's one scale can't make up for a difference between them.
- **What is the lab's minimum?** It has no default. It applies to each side of a comparison, and counts kept samples, not speakers. So one talkative child can fill an age band, and vowels.csv gives the number of speakers.
- **Is one sample's distance from its target a comparison?** It's taken to be a measurement, so kept.csv gives it even for a vowel that's below the minimum.
- **When are two vowels apart?** When their overlap is below 0.5, unless the lab chooses another limit.
- **Should a minimum below 10 be refused?** Any from 3 is accepted. But of 1,000 simulated children who said two vowels in just the same way, 673 were said to keep them apart at 3 samples a vowel, 140 at 5, one at 10 and none at 20. The alternatives are a higher floor, or correcting the overlap for the sample's size.
- **What if a child says one vowel in two distant ways?** Strays are measured from one median, so the rarer way is rejected. In an even split the median lies between the two, and both can go: 38 of 40 samples did in a trial. `--max-stray` widens the limit. The alternative is to look for clusters, which would also keep a tracker's systematic errors.
- **Should a session with only a vowel or two get a scale?** It does, and the scale then absorbs part of their distance from the targets. The alternative is a least number of vowels.
- **Should labels that look alike match, and does the lab use codes for missing values?** Neither is assumed. `José` with its accent encoded in two ways is two speakers, with two scales, as are `ana` and `Ana`. A speaker called `NA` is a speaker, and an age of 999 is an adult's.

## Rules that must always hold
1. One speaker's two languages always get the same scaling within a session.
2. No comparison is reported from fewer samples than the lab's minimum.
3. Kept and rejected samples add up exactly to the input, with a reason for every rejection.
4. The size of a voice doesn't change its results: the same vowels, spoken higher but within the plausible range, land in the same place.
5. A vowel isn't thrown out as a tracking error for being unlike the adult's.
6. A run never overwrites its own inputs, or leaves an earlier run's reports among its own.

## Other rules
- Every line after the header is a sample, so a blank one is rejected and counted. A quoted cell can't hold a line break.
- Labels are compared exactly, apart from the spaces around them.
- An age may have decimals, and is rounded down to completed months.
- A labeled session's age is the one that most of its readable rows give, or the youngest in a tie. Rows within a month of it stay in the session, and others are rejected.
- A session with fewer plausible samples than the minimum gets no scale, and they're all rejected.
- A rare pronunciation that's far from the speaker's usual one can't be told from a tracking error, and is rejected as a stray. A vowel's only sample in a session is never a stray.
- The minimum is at least 3.
- Speakers of 18 and over share one band, `adult`. A band or a vowel with no kept sample isn't listed.
- `screened_out` in sessions.csv leaves out rows that couldn't be read, or whose age conflicts.
- Reports are first written as hidden files, such as `.kept.csv.draft`. A run that's killed may leave those, and the next one removes them.
- An earlier run's reports stay until all the samples have been read, so a file that can't be read doesn't cost them.
- A file of samples whose size or modification time changes while it's read is refused. A pipe is read to its end.
- In the CSV reports, a label that a spreadsheet would run gets a `'` in front, so SAMPA's `@` is written `'@`.
- Blank rows among the targets are skipped.
- A scale near 4 or more can put a low F1 below 0 Bark. Such a sample is listed like any other.
