#!/bin/sh
# Runs the built program, $PROGRAM, on 2.2 million made-up samples. It starts in an empty folder.
set -eu

example="$(dirname "$0")/../example"
sh "$example/make_samples.sh" 2000 100 > samples.csv
"$PROGRAM" samples.csv --targets "$example/targets.csv" --min-samples 20 --out out > printed
cmp printed out/summary.txt
grep -q '^2,200,000 samples: ' printed

echo "each line is kept or rejected, once"
seq 2 2200001 > lines
{ tail -n +2 out/kept.csv; tail -n +2 out/rejected.csv; } | cut -d, -f1 | sort -n | cmp - lines

echo "the 3% of planted errors are rejected, and little else"
awk 'END { exit !(65000 < NR && NR < 67000) }' out/rejected.csv

echo "the youngest merge a pair of vowels that the oldest keep apart"
grep '^en /ɪ/ ~ es /e/' printed | head -1 | awk '{ ok = $6 > 0.9 && $NF < 0.5 } END { exit !ok }'

echo "samples can come from a pipe"
cat samples.csv | "$PROGRAM" /dev/stdin --targets "$example/targets.csv" --min-samples 20 --out piped > printed
diff -r out piped

echo "a session that turns up again at the end of the file is still one session"
sed -n 2,50p samples.csv | cat samples.csv - > late.csv
"$PROGRAM" late.csv --targets "$example/targets.csv" --min-samples 20 --out out > printed
cat late.csv | "$PROGRAM" /dev/stdin --targets "$example/targets.csv" --min-samples 20 --out piped > printed
test "$(wc -l < out/sessions.csv)" -eq 2001
diff -r out piped

echo "a file with all its English before all its Spanish gets the same scales"
{ grep -v ',es,' samples.csv; grep ',es,' samples.csv; } > by_language.csv
"$PROGRAM" samples.csv --targets "$example/targets.csv" --min-samples 20 --out out > printed
"$PROGRAM" by_language.csv --targets "$example/targets.csv" --min-samples 20 --out split > printed
for report in sessions.csv bilingual.csv speakers_by_age.csv children.csv summary.txt; do
  cmp out/$report split/$report
done
{ tail -n +2 split/kept.csv; tail -n +2 split/rejected.csv; } | cut -d, -f1 | sort -n | cmp - lines

echo "the order of the sessions changes nothing that's said of a group or a child"
{ head -1 samples.csv; tail -n +2 samples.csv | LC_ALL=C sort -s -r -t, -k1,1; } > reordered.csv
"$PROGRAM" reordered.csv --targets "$example/targets.csv" --min-samples 20 --out reordered > printed
for report in vowels.csv overlap.csv speakers_by_age.csv children.csv charts.svg summary.txt; do
  cmp out/$report reordered/$report
done

echo "each child's 30 pairs are listed by name, whichever cores followed them"
test "$(wc -l < out/children.csv)" -eq 60001
tail -n +2 out/children.csv | cut -d, -f1 | LC_ALL=C sort -c

echo "a column of empty scales changes no report"
sed '1s/$/,scale/; 2,$s/$/,/' samples.csv > unmeasured.csv
"$PROGRAM" unmeasured.csv --targets "$example/targets.csv" --min-samples 20 --out unmeasured > printed
diff -r out unmeasured

echo "a scale reaches its session from an unreadable row at the other end of the file"
{ cat unmeasured.csv; echo child1,24,en,i,NA,NA,1.25; } > measured.csv
"$PROGRAM" measured.csv --targets "$example/targets.csv" --min-samples 20 --out measured > printed
grep -q '^child1,,24,.*,1\.2500,lab$' measured/sessions.csv
sed 2d out/sessions.csv > others
sed 2d measured/sessions.csv | cmp - others
