# Notes

## Open questions
- **What is a session?** The spec's labels don't include one. A `session` column is used if the file has it. Otherwise a session is one speaker at one age in months, so two visits in the same month count as one.
- **Where do the adult targets come from?** The lab supplies them in a second file. They aren't worked out from any adults among the samples. Both languages' targets have to be for adults of the same size, since a child's one scale can't make up for a difference between them.
- **What is the lab's minimum?** It has no default. It applies to each side of a comparison, and counts kept samples, not speakers. So one talkative child can fill an age band, and the reports give the number of speakers.
- **When are two vowels apart?** When their overlap is below 0.5, unless the lab chooses another limit.

## Rules that must always hold
1. One speaker's two languages always get the same scaling within a session.
2. No comparison is reported from fewer samples than the lab's minimum.
3. Kept and rejected samples add up exactly to the input, with a reason for every rejection.
4. The size of a voice doesn't change its results: the same vowels, spoken higher, land in the same place.
5. A vowel isn't thrown out as a tracking error for being unlike the adult's.
6. A run never overwrites the lab's data, or leaves an earlier run's reports among its own.
