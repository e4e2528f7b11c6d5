# Reviews

## 2027-01-08, at 01e86ce
**No bug found.**

### Tried
- 400 random files with a `scale` column (4.7 million rows), against a model written for this review. They varied the order of columns and rows, quotes, CRLF, a BOM, long labels, age typos, and scales given on every row, one row or only a rejected row. Every rejection, scale and kept sample matched, and a pipe gave the same reports as a file.
- 30 spellings of a scale, on plain and quoted lines, beside the same spelling of F1. Both ends of the range. An empty file, UTF-16, CR line ends, a 600 KB line, and labels such as `@`, `=s` and `e<n`.
- Samples reached through a link or a FIFO, cut short, and replaced or truncated during a run. A report that's a link, a folder or the input. Two runs into one folder, and a run that's killed.
- 20 million samples with six kinds of scale column, 5 million in one session with tied or rising and falling scales, and 2 million sessions of one sample.

### For the owner to decide
Each of these follows README.md or NOTES.md, or is left open by them, but could mislead a user. All use example/targets.csv and `--min-samples 3`.

1. **Scales that disagree give no warning.** In one session, 20 rows of en /i/ give 1.2, and 20 of es /i/ give 1.5, each spoken at its target times its scale. All get 1.2, so es /i/ is reported 1.65 Bark from its target. With no `session` column, two visits in one month are joined in the same way. Rejected rows vote too: three good rows that give 1.3, and four with `NA` formants that give 2.9, get 2.9.
2. **A lab's scale can still give way to an estimate.** With the header `speaker,session,age_months,language,vowel,f1,f2,scale`, take three good rows of `ana,v1,40` with empty scales, and `ana,v1,NA,en,i,405,3320,1.1`. That row names its session, but is rejected as `bad_age`, and the session gets the estimate 1.3054. So it does if that row's age is 42, or it has a comma too many. The ticket says "never", and NOTES.md makes this exception.
3. **No report says whether a scale was measured.** So case 2 can't be seen in sessions.csv, and nor can a column that's misnamed `scale_f3`, which leaves every session estimated. The ticket forbids a new column, but the summary could count the measured sessions.
4. **The same rows twice count twice.** Two samples each of en /i/ and es /i/ are rightly not compared. Join that file to itself, and the pair is `apart`, with p 0.0000. The only sign is one `bad_age`, for the second header.
5. **A file that's cut inside its last cell reads as whole.** If the last line has the session's only scale, and `1.35` is cut to `1`, the session is scaled by 1.
6. **Labels that only look alike,** as README.md warns: `ana` and `Ana` count as two speakers toward `--min-speakers`, and `NA` aged 999 is an adult.

Two kinds of column cost more than the ticket's "about the time and memory", though their results are right. Without one, 20 million samples took 0.5 s and 33 MB.
- If the last 10 million rows have `NA`, as R writes for unmeasured children, it takes 1.9 s and 576 MB. If all do, it takes 2.2 s and 1.1 GB. README.md says that the column adds little.
- Full-length decimals that differ on every row take 0.7 to 0.9 s, and twice the CPU time.

## 2027-01-08, at a2e61a0
**No bug found.** The last review was mostly of the `scale` column, so this one is of the rest.

### Tried
- 1,000 random studies (4.2 million rows), against a model written for this review. They varied every numeric option, with one to four languages in shuffled targets, ages at the bands' edges, several sessions at one age, and labels such as `{`, `"a`, `a,b` and `中文`. Every mean, overlap, p, verdict, tally and course matched, as did the rows of the summary's three tables. Every chart was valid XML, with an ellipse for each vowel that has a mean.
- 10,000 children whose two vowels are really one. Under 5% were called `apart`, at 3, 5 and 20 samples a vowel.
- The example's chart, by its coordinates: each dot and ring is in its place, and the ellipses hold 64% to 69% of their samples. I had nothing to render it with.
- Each numeric option at 0, `nan`, and tiny and huge values. Damaged targets, and odd ages, formants and quotes.
- `--out` through a link or `..`, an input that's a report by another path, a closed standard output, and writes that fail. One core, Valgrind's processor (which has no AVX-512), and 240 runs, four at a time, gave the same bytes for the same input.
- 101 million rows, checking each line number of kept.csv. Also 20,000 targets, 300 vowels in a session, 40,000 columns, a session with a million ages, and a child with 200,000 sessions, each of which took under a second.

### For the owner to decide
Each of these follows README.md or NOTES.md, or is left open by them, but could hurt a user. From 3 on, they use example/targets.csv and `--min-samples 3`. A is the four samples (400, 3300), (420, 3380), (390, 3400) and (410, 3250). B is A with F1 150 Hz higher and F2 500 Hz lower.

1. **An interrupted run can make private reports public.** Run once, and `chmod 600` the reports. Run again on a file whose sessions are mixed up, and press Ctrl-C as it writes, or run on a pipe and have a write fail. All the earlier reports are gone, so the next run's replace nothing, and get mode 644 under umask 022. They name the children.
2. **A pipe gets past two protections.** `cat lab/vowels.csv | vowelspace /dev/stdin --out lab …` replaces the samples with the report of that name, though naming the file, or using `<`, is refused. And `zcat` of a cut-off archive replaced full reports with finished-looking ones from 17,126 of 52,800 samples. Only `zcat` complained. README.md offers pipes with no warning of either.
3. **A session label for each language can set the same vowel apart.** Ana says en /u/ and es /u/ with the very same samples: A with F1 50 Hz higher and F2 2,000 Hz lower. In session `v1`, their overlap is 1.000. In `v1_en` and `v1_es`, at one age, they're scaled by 1.1155 and 1.3684, and overlap.csv gives 0.000. The summary counts the pair as "Apart wherever compared", and blames its empty table of speakers on too few samples and speakers.
4. **Two visits in one month can be followed backwards.** In `pre`, at 40.1 months, both of Ana's /i/s are A. In `post`, at 40.9, es /i/ is B. She separated them, but her course is `merged`, and her band counts her as `overlapping`. So it is with `v9` and `v10`. The order by bytes is the ticket's, but here the ages in the file contradict it, with no warning.
5. **One child can still be nearly all of a group.** Ana gives A 250 times as en /i/, and B 250 times as es /i/. Four others each give A's first two samples as en /i/, and its first as es /i/. With `--min-speakers 5`, the tally is withheld, but the means and an overlap of 0.000 are shown, though 99% of their samples are hers.
6. **A label that's used again joins or drops a visit.** Label both of case 4's visits `home`. At 40 and 41 months they become one session, with an `unclear` verdict and no warning. At 40 and 52, the second is rejected as `conflicting_age`. Either way her course is `unknown`.

Also, with seven languages among the targets, the first and the seventh have the same color in charts.svg.
