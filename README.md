# vowelspace

Puts vowel measurements from speakers of any size on one scale, and shows whether bilingual children keep their two languages' vowels apart.

    stet build -o tmp/vowelspace
    sh example/make_samples.sh > tmp/samples.csv
    tmp/vowelspace tmp/samples.csv --targets example/targets.csv --min-samples 20 --out tmp/report

The example's samples and targets are made up. Among what it prints is:

    Sessions in which a speaker keeps two languages' vowels apart, of those compared
                     24-35mo  36-47mo  48-59mo  60-71mo  72-83mo  84-95mo
    en /i/ ~ es /i/  0/20     0/20     0/20     2/20     10/20    18/20
    en /ɪ/ ~ es /e/  0/20     0/20     0/20     0/20     6/20     18/20

`--help` lists the options. It exits with 2 if an option or an input file can't be used, and with 3 if a report can't be written or printed. Rejected samples aren't an error.

## Input
Both files are CSV in UTF-8, with a header. Columns may be in any order and named in either case, others are ignored, and frequencies are in Hz.

- **Samples,** one on each line: `speaker`, `age_months`, `language`, `vowel`, `f1`, `f2`, and optionally `session`. Without that, a session is one speaker at one age.
- **Adult targets:** `language`, `vowel`, `f1`, `f2`.

## Output
A run replaces these files in the `--out` folder, and keeps their permissions.

| File | What it has |
|-|-|
| summary.txt | What was printed. It's written last, so a folder without it is unfinished. |
| charts.svg | A vowel chart for each age band |
| overlap.csv | Each pair of vowels in each age band. The overlap is empty below the minimum. |
| bilingual.csv | Each session's overlaps across its languages, where both vowels reach the minimum |
| vowels.csv | Each vowel's mean, and mean distance from its target, by age band. These are empty below the minimum. |
| sessions.csv | Each session's scale |
| kept.csv | Each kept sample's line number, its scaled place in Bark, and its distance from its target |
| rejected.csv | Each other line's number, and the reason. src/reasons.stet lists the reasons. |

## Method
1. **Screen.** F1 has to be from 150 to 2,000 Hz, and F2 above it and from 400 to 5,000 Hz.
2. **Scale.** Each vowel in a session, in either language, gives a ratio: the geometric mean of its median F1 and F2, over its target's. The session's scale is the median ratio, counting each once for each of its vowel's first three samples. All its frequencies are divided by that.
3. **Convert** to Bark, by Traunmüller's formula.
4. **Screen again.** A sample over 2.5 Bark from that session's median for the vowel is taken for a tracking error.
5. **Measure** the straight-line distance to the adult target.
6. **Compare.** Overlap is the Bhattacharyya coefficient of the normal distributions that fit two vowels, from 0 (separate) to 1 (the same). It runs low on a handful of samples, so a minimum below about 10 makes vowels look apart when they aren't.

The screening, conversion and distances are SIMD loops, in src/kernels.stet.

## Speed
On four cores with AVX-512 and a fast disk, 20 million samples (1 GB) take from 0.25 to 0.5 seconds, depending on the machine, and 33 MB. They take about 0.1 seconds more if there are reports as large to replace. To time it:

    python3 bench/make_corpus.py > tmp/corpus.csv
    tmp/vowelspace tmp/corpus.csv --targets bench/targets.csv --min-samples 20 --out tmp/report

That's for a file that's listed session by session, where each session is reported as soon as the next one starts. Any other order, or a pipe, gives the same results, but has to be held in memory: about 15 bytes a sample, or 45 if the rows are shuffled.

## What's proved, and what's only tested
The proofs cover runs that finish, from the rows as they were parsed to the values that are handed to the code that writes the reports. Their lemmas are in src/proofs/.

**One scale**
- Proved: rows that name the same speaker and visit are put in one session, whatever their language, unless they're rejected. No finished study has a session twice, whether the file was streamed or held whole.
- Proved: a session gets a scale exactly when the samples that passed the first screen reach the minimum. Each sample that it keeps is one of its own rows, under that row's vowel, with both frequencies divided by that one scale. The reports are handed each session once, scaled as a whole.
- Only tested: the vector code that says a line names the same session as the line before, that a row's stored vowel and frequencies are its line's, the value of the scale, and that a file which can't be streamed is then read whole.

**The minimum**
- Proved: every mean, ellipse and overlap is held to the minimum that was given on the command line.
- Proved: in an age band, a vowel has a mean and an ellipse, and a pair has an overlap, exactly when each count reaches the minimum. That count is the number of the vowel's samples that the band's sessions kept. No such vowel or pair is left out, and a pair's overlap is that of its own two vowels.
- Proved: a session compares all its pairs of vowels that span two languages and reach the minimum, and no others. The counts and sums that it compares are those of each vowel's own kept samples.
- Only tested: which sessions are in a band, that a session lists no pair twice, that each report is given its own band's or session's pairs, and the summary's tallies.

**The totals**
- Proved: each parsed row is in one session or is rejected, and each of a session's rows is kept or rejected, exactly once. This goes by row numbers, so a repeat can't hide a loss. A rejection can't be made without a reason.
- Proved: a study of samples that are held whole lists each of their line numbers once, and its kept and rejected counts add up to their number.
- Proved: streaming joins the batches in the file's order with no row lost or repeated. Its study lists each line number once, from the first sample on with no gap, and its counts add up to that many.
- Checked on every run: that a streamed study goes as far as the last batch's last row. The proofs don't follow work from one core to another there.
- Only tested: splitting the file into batches and rows, refusing one that changes meanwhile, which rows are rejected and why, and the counts by reason.

Writing the reports' text and putting it in its place in the files are only tested, though it's proved that a Bark which is written singly is never looked up beyond the table of digits. The arithmetic is tested against a plain version, test/model.py. That a voice's size doesn't change its results, that one tracking error doesn't move the scale of four good samples or more, and that a vowel isn't rejected for being unlike the adult's, are only tested. The vector code that parses lines, finds medians and writes digits is tested against the libraries that it stands in for, and streaming against holding every sample. The charts, the refusal to overwrite an input, and runs that fail or share a folder are also only tested. Indexes and sums that aren't proved safe are checked at run time.
