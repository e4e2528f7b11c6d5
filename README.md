# vowelspace

This command is for a language lab that wants to know whether bilingual children keep their two languages' vowels apart, and from what age. A small child's voice resonates much higher than an adult's, so their vowels can't be compared as they were measured. The command puts every speaker on the adult scale, rejects the measurements that look like errors, and reports how much each pair of vowels overlaps at each age.

This page uses a few terms:
- **F1 and F2** are the two lowest resonances, or formants, of a spoken vowel. They're measured in Hz. F1 rises as the mouth opens, and F2 rises as the tongue moves forward, so together they tell one vowel from another.
- **Bark** is a unit of frequency that follows human hearing. A step of one Bark sounds about as large at a low frequency as at a high one.
- A **sample** is the F1 and F2 of one vowel that was said once. It's a **tracking error** if the software that measured it picked the wrong resonance.
- A **target** is the F1 and F2 that a vowel has when an adult says it.
- A **session** is all that one speaker said at one visit to the lab, in any language.
- A session's **scale** says how high its voice resonates. A scale of 1.3 means resonances that are 30% higher than the targets'.
- The **overlap** of two vowels runs from 0, when they're separate, to 1, when they're the same.

## Try it
From the top of the project, these commands build the program, make up samples for 120 children, and report on them. The targets are made up too.

    mkdir -p tmp
    stet build -o tmp/vowelspace
    sh example/make_samples.sh > tmp/samples.csv
    tmp/vowelspace tmp/samples.csv --targets example/targets.csv --min-samples 20 --out tmp/report

The program writes its tables and charts to tmp/report, and prints a summary. Part of that summary is:

    Speakers who keep two languages' vowels apart, of those compared
                     24-35mo  36-47mo  48-59mo  60-71mo  72-83mo  84-95mo
    en /i/ ~ es /i/  0/20     0/20     0/20     2/20     10/20    18/20
    en /ɪ/ ~ es /e/  0/20     0/20     0/20     0/20     6/20     18/20

Each column is an age band. The first row says that none of the 20 two-year-olds keeps the English /i/ apart from the Spanish one, while 18 of the 20 seven-year-olds do.

`--min-samples` is the fewest samples that a comparison may rest on. It has no default, and has to be at least 3. `--help` lists the other options.

The program exits with 2 if an option or an input file can't be used, and with 3 if a report can't be written or printed. Rejected samples and the summary's warnings aren't errors.

## Input
Both files are CSV in UTF-8, with a header. Their columns may be in any order and named in either case, and other columns are ignored.

The file of samples has one sample on each line:

    speaker,age_months,language,vowel,f1,f2
    child1,24,en,i,534,3812
    child1,24,en,ɪ,764,3284

The file of targets has a line for each vowel of each language:

    language,vowel,f1,f2
    en,i,310,2600
    es,i,350,2520

The samples may have two more columns. `session` labels each of a speaker's visits. Without it, a session is one speaker at one age.

`scale` is for a lab that measures voice size itself, from the third formant say. It's used in place of the program's estimate, however few samples the session has.
- It has to be a number from 0.5 to 3. Anything else, `NA` too, rejects the sample as `bad_scale`.
- An empty cell gives no scale. A session whose rows give none is estimated, so one file can hold both measured and unmeasured children.
- A session has one scale for both its languages, so giving it on one row is enough, even if that row's F1, F2 or vowel is rejected. If its rows differ, it takes their median, or the lower of the middle two, and the summary warns of it.

## Method
1. **Screen.** F1 has to be from 150 to 2,000 Hz, and F2 above it and from 400 to 5,000 Hz, before any scaling.
2. **Scale.** Unless the lab gave the session's scale, each of its vowels, in either language, gives a ratio: the geometric mean of its median F1 and F2, over its target's. The session's scale is the median ratio, counting each once for each of its vowel's first three samples. All its frequencies are divided by that.
3. **Convert** to Bark, by Traunmüller's formula.
4. **Screen again.** A sample over 2.5 Bark from that session's median for the vowel is taken for a tracking error.
5. **Measure** the straight-line distance to the adult target.
6. **Compare.** Overlap is the Bhattacharyya coefficient of the normal distributions that fit two vowels. It runs low on a handful of samples, so below about 10, a low overlap alone says little.
7. **Judge each session.** A pair is `overlapping` unless its overlap is below `--apart-below` (0.5). Then it's `apart` if p is below `--significance` (0.05), and else `unclear`. Here p is the chance of so high a Pillai score, which measures how far apart the two means are, if the two vowels were really one.
8. **Count speakers by age.** A speaker's sessions go by completed months, then by exact age, and only then by their labels' bytes. A session's exact age is the lowest that its readable rows give within its completed month. A speaker counts once in a band, by their last clear verdict there, or else their last unclear one.
9. **Follow each child** until they turn 18, by clear verdicts alone, to find each pair's course over time. With fewer than two, the course is `unknown`. If they agree, it's `always_apart` or `never_apart`. Otherwise it's `separated` if the last is apart, and else `merged`. The age at separation is that of the first apart verdict after the last overlapping one.

`--min-speakers` (1) withholds any group's mean, ellipse, overlap, median or tally that would rest on fewer speakers. It never affects one session's or one child's own rows.

The screening, conversion and distances are SIMD loops, in src/kernels.stet.

## Output
A run replaces these files in the `--out` folder, and keeps their permissions.

| File | What it has |
|-|-|
| summary.txt | What was printed. It's written last, so a folder without it is unfinished. |
| charts.svg | A vowel chart for each age band |
| overlap.csv | Each pair of vowels in each age band. The overlap is empty below either minimum. |
| bilingual.csv | Each session's pairs across its languages, where both vowels reach `--min-samples`: the overlap, Pillai's score, p and the verdict |
| speakers_by_age.csv | For each band and pair across languages, how many speakers have each verdict, and their median overlap. These are empty below `--min-speakers`. |
| children.csv | Each child's course over time for each pair, and the age at which it separated |
| vowels.csv | Each vowel's mean, and mean distance from its target, by age band. These are empty below either minimum. |
| sessions.csv | Each session's scale. `scale_from` is `estimate`, `lab`, or `lab_differs` if the scales that count toward its median aren't all equal, and is empty where the scale is. A difference under a millionth may go unseen. |
| kept.csv | Each kept sample's line number, its scaled place in Bark, and its distance from its target |
| rejected.csv | Each other line's number, and the reason. src/reasons.stet lists the reasons. |

A run that fails or is killed may leave an empty hidden file in a report's place, such as `.kept.csv.permissions`. Leave it there: the next run takes that report's permissions from it, and then removes it.

## Limits
- **A vowel that's said in two distant ways.** Strays are measured from one median, so the rarer way is rejected. In an even split the median lies between the two, and both can go: 38 of 40 samples did in a trial. `--max-stray` widens the limit.
- **Scaling from few vowels.** A session with only a vowel or two still gets an estimate, which then absorbs part of their distance from the targets. A measured `scale` avoids that.
- **A session label for each language.** `v1_en` and `v1_es` are two sessions, and each gets its own scale. That can set identical vowels apart, from an overlap of 1.000 to 0.000, and the speaker's languages are never compared in bilingual.csv. Give both one label. The summary warns of each speaker who has two sessions at the same completed months that each kept just one language, and not the same one. It misses those that fall either side of a month's end.
- **A session label that's used again.** If a speaker's two visits have one label, they're joined into one session when their completed months differ by one at most. Otherwise one of them is rejected as `conflicting_age`. Give each visit its own label.
- **Rows that are given twice** count twice. That can lift a pair over the minimum and make it `apart`.
- **One talkative child** can be nearly all of a pooled mean or overlap, whatever `--min-speakers` is, since those weigh every sample alike. The counts of speakers weigh each child once.
- **Labels that only look alike.** `ana` and `Ana` are two speakers, as is `José` with its accent encoded in two ways. Each gets its own scale, count and course. There are no codes for missing values, so `NA` is a speaker, and an age of 999 is an adult's.
- **A course by chance.** A pair whose overlap stays near `--apart-below` can read as `separated` or `merged` by chance.
- **More than six languages.** The charts have six colors, so a seventh language repeats one.
- **Many rejected rows.** Memory grows with rejected rows, to about 1 GB for 20 million, as when every scale is `NA`.

## Pipes
Either input may be a pipe, such as `/dev/stdin`. The program can't see which file a pipe comes from, so it then replaces a file with a CSV report's name only if that's empty, or its first line is exactly that report's header. Otherwise it exits with 2, names the file, and changes nothing. This rule has limits:
- Only the first line is looked at, so a report that you've edited below its header is replaced.
- charts.svg, summary.txt and the program's hidden files are replaced whatever they hold.
- The files are looked at once, when the pipe has ended. One that's put in the folder after that isn't protected.
- A report from a version with other columns is refused too, such as a sessions.csv without `scale_from`. Remove it, or run once on files.

**Input that was cut short reads as whole.** If `zcat` fails halfway, the reports look finished, but have only the samples that arrived, and the last of those may have lost digits. Check the summary's total.

## Speed
On four cores with AVX-512 and a fast disk, 20 million samples (1 GB) take from 0.25 to 0.5 seconds, depending on the machine, and 33 MB. They take about 0.1 seconds more if there are reports as large to replace. To time it:

    python3 bench/make_corpus.py > tmp/corpus.csv
    tmp/vowelspace tmp/corpus.csv --targets bench/targets.csv --min-samples 20 --out tmp/report

That's for a file that's listed session by session, where each session is reported as soon as the next one starts. Any other order, or a pipe, gives the same results, but has to be held in memory: about 15 bytes a sample, or 45 if the rows are shuffled.

A `scale` column adds little time or memory, unless its cells are rejected. Scales of 15 digits take about a third longer, mostly for the longer lines. Scales that differ from row to row take about a tenth longer, and 5 more bytes for each sample that's held in memory.

Time and memory also grow with the number of sessions, of which that corpus has 6,000. As many samples in 47,000 sessions take about a second and 110 MB, and in 390,000 about 6 seconds and 800 MB.

## What's proved, and what's only tested
A rule that's proved holds for every input, while one that's only tested holds for the inputs that were tried. The proofs cover runs that finish. They start from the rows as they were parsed, and end at the values that are handed to the code that writes the reports. So for every rule below, reading the cells and writing the reports are only tested.

### Both languages get one scale
These are proved:
- Rows that name the same speaker and session are put in one session, whatever their language, unless they're rejected. No session is scaled or reported twice.
- Each sample that a session keeps is one of its own rows, under that row's vowel, with both frequencies divided by the session's one scale.
- Once any scales from the lab have reached a session, its samples are scaled by one of them and never by an estimate, and none is `too_few_to_scale`. Those scales are found to differ exactly when two of them do.
- A session with no scale from the lab gets an estimate exactly when enough of its samples pass the first screen.

These are only tested:
- The scale on a row reaches that row's session. It doesn't if the line is malformed, if its speaker, session or age can't be read, or if its age conflicts. A session that's left with no scale is then estimated.
- The lab's scale that's chosen is the median, and `scale_from` says whether they differed.
- An estimate has the right value, and an empty `scale` column changes no report.

### Nothing rests on too few samples or speakers
These are proved:
- Every mean, ellipse and overlap is held to the `--min-samples` that was given. A band's vowels, and the tallies of verdicts and courses, are held to the `--min-speakers` that was given.
- In an age band, a vowel has a mean and an ellipse exactly when it has enough kept samples from enough different speakers. A pair has an overlap exactly when both its vowels have enough, and that overlap is of those two vowels. No such vowel or pair is left out.
- A session compares all its pairs of vowels that span two languages and reach the minimum, and no others. Each side of a comparison is that vowel's own kept samples.
- A row of speakers_by_age.csv has its counts and median exactly when it has enough speakers.
- A pair's courses are tallied only if enough are known. They then have a median age exactly when enough children separated.

These are only tested:
- Each session is in the right band, and lists no pair twice.
- Each report is given its own band's or session's pairs.
- Each child's course is tallied once, and no pair with enough courses is left out.

### Speakers are judged, counted and followed as the method says
These are proved:
- Given the overlap, p and the two thresholds, the verdict is as in step 7.
- Given a speaker's verdicts in order, the one that counts is chosen as in step 8, and the course and its age are as in step 9.
- A band has one row of speakers_by_age.csv for each pair that its sessions compared, and no others. `speakers` counts everyone who was compared exactly once, and the three counts, where shown, add up to it.
- Given their exact ages, sessions are sorted the same way whatever order they come in, and no label puts one after an older one.

These are only tested:
- The thresholds are the `--apart-below` and `--significance` that were given.
- Each session gets the right exact age, and the order of the rows changes no verdict, count or course.
- Each speaker's own verdicts reach steps 8 and 9 in order, and adults' sessions aren't followed.
- Each verdict or course goes in its own column, and the medians are right.

### Kept and rejected samples add up to the input
These are proved:
- Each parsed row is kept or rejected exactly once, under its own line number, and the two counts add up to the number of rows. Every rejection has a reason.
- For a file that's reported session by session as it's read, the proof only shows that the line numbers have no gap or repeat. That they go on to the last parsed row is checked on every run.

These are only tested:
- The file is split into the right rows, and is refused if it changes meanwhile.
- The right rows are rejected, for the right reasons, and the counts by reason are right.

### The rest is only tested
- The arithmetic agrees with a plain version, test/model.py.
- A voice's size doesn't change its results, and a vowel isn't rejected for being unlike the adult's. One tracking error doesn't throw off the estimate from four good samples or more.
- The vector code rightly parses lines, sees that a line names the same session as the one before, finds medians and writes digits.
- A file gives the same reports whether or not it's held in memory, and is read again if its sessions turn out to be mixed up.
- The charts and the warnings are right. A run refuses to overwrite an input, or what may be a piped one, and runs that fail or share a folder don't mix up their reports.
- Reports keep their permissions. The tests try a kill, a disk error and a power cut at each change that a run makes.

Indexes and sums that aren't proved safe are checked at run time.

## Working on it
`stet prove --thorough` checks the proofs, and `stet test --thorough --scripts` runs the tests. NOTES.md has the rules that a change has to keep.

Start reading at `run`, in src/main.stet. In src/, corpus.stet gathers the rows into sessions, and normalize.stet scales each one. Once study.stet has reported a session, it keeps only its sums, as a `Visit`. The age bands, tallies and courses are worked out from those, and tables.stet has each CSV report's header and rows. The tests of the whole command are in src/end_to_end/, by subject, and the lemmas are in src/proofs/.
