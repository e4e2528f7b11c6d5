# Reviews

## 2027-01-08, at 01e86ce
**No bug found.**

### Tried
- 400 random files with a `scale` column (4.7 million rows), against a model written for this review. They varied the order of columns and rows, quotes, CRLF, a BOM, long labels, age typos, and scales given on every row, one row or only a rejected row. Every rejection, scale and kept sample matched, and a pipe gave the same reports as a file.
- 30 spellings of a scale, on plain and quoted lines, beside the same spelling of F1. Both ends of the range. An empty file, UTF-16, CR line ends, a 600 KB line, and labels such as `@`, `=s` and `e<n`.
- Samples reached through a link or a FIFO, cut short, and replaced or truncated during a run. A report that's a link, a folder or the input. Two runs into one folder, and a run that's killed.
- 20 million samples with six kinds of scale column, 5 million in one session with tied or rising and falling scales, and 2 million sessions of one sample.

### For the owner to decide
Each of these follows README.md or NOTES.md, or is left open by them, but could mislead a user. All use example/targets.csv and `--min-samples 3`.

1. **Scales that disagree give no warning.** In one session, 20 rows of en /i/ give 1.2, and 20 of es /i/ give 1.5, each spoken at its target times its scale. All get 1.2, so es /i/ is reported 1.65 Bark from its target. With no `session` column, two visits in one month are joined in the same way. Rejected rows vote too: three good rows that give 1.3, and four with `NA` formants that give 2.9, get 2.9.
2. **A lab's scale can still give way to an estimate.** With the header `speaker,session,age_months,language,vowel,f1,f2,scale`, take three good rows of `ana,v1,40` with empty scales, and `ana,v1,NA,en,i,405,3320,1.1`. That row names its session, but is rejected as `bad_age`, and the session gets the estimate 1.3054. So it does if that row's age is 42, or it has a comma too many. The ticket says "never", and NOTES.md makes this exception.
3. **No report says whether a scale was measured.** So case 2 can't be seen in sessions.csv, and nor can a column that's misnamed `scale_f3`, which leaves every session estimated. The ticket forbids a new column, but the summary could count the measured sessions.
4. **The same rows twice count twice.** Two samples each of en /i/ and es /i/ are rightly not compared. Join that file to itself, and the pair is `apart`, with p 0.0000. The only sign is one `bad_age`, for the second header.
5. **A file that's cut inside its last cell reads as whole.** If the last line has the session's only scale, and `1.35` is cut to `1`, the session is scaled by 1.
6. **Labels that only look alike,** as README.md warns: `ana` and `Ana` count as two speakers toward `--min-speakers`, and `NA` aged 999 is an adult.

Two kinds of column cost more than the ticket's "about the time and memory", though their results are right. Without one, 20 million samples took 0.5 s and 33 MB.
- If the last 10 million rows have `NA`, as R writes for unmeasured children, it takes 1.9 s and 576 MB. If all do, it takes 2.2 s and 1.1 GB. README.md says that the column adds little.
- Full-length decimals that differ on every row take 0.7 to 0.9 s, and twice the CPU time.
