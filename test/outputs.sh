#!/bin/sh
# Tries the built program, $PROGRAM, on real files and devices. It starts in an empty folder.
set -eu

example="$(dirname "$0")/../example"
sh "$example/make_samples.sh" 2 > samples.csv
report() { "$PROGRAM" "$1" --targets "$example/targets.csv" --min-samples 20 --out out; }

echo "reports that were made private stay private, streamed or held whole"
umask 022
report samples.csv > printed
chmod 600 out/*
report samples.csv > printed
cat samples.csv | report /dev/stdin > printed
test "$(ls -l out/* | cut -c 1-10 | sort -u)" = "-rw-------"

if [ -c /dev/full ]; then
  echo "a summary that can't be printed is a report that can't be written"
  status=0
  report samples.csv > /dev/full 2> message || status=$?
  test $status -eq 3
  grep -q "^vowelspace: can't print the summary: .*full" message
fi
