#!/bin/sh
# Tries the built program, $PROGRAM, on real files and devices. It starts in an empty folder.
set -eu

example="$(dirname "$0")/../example"
sh "$example/make_samples.sh" 2 > samples.csv
report() { "$PROGRAM" "$1" --targets "$example/targets.csv" --min-samples 20 --out out; }

echo "reports that were made private stay private, streamed or held whole"
umask 022
report samples.csv > printed
chmod 600 out/*
report samples.csv > printed
cat samples.csv | report /dev/stdin > printed
test "$(ls -l out/* | cut -c 1-10 | sort -u)" = "-rw-------"

echo "and after piped runs that couldn't write, which leave only empty files"
for _ in 1 2; do
  status=0
  cat samples.csv | (trap '' XFSZ; ulimit -f 8; report /dev/stdin) > printed 2> message || status=$?
  test $status -eq 3
  test -z "$(ls out; cat out/.[a-z]*)"
done
report samples.csv > printed
test "$(ls -l out/* | cut -c 1-10 | sort -u)" = "-rw-------"

if [ -c /dev/full ]; then
  echo "a summary that can't be printed is a report that can't be written"
  status=0
  report samples.csv > /dev/full 2> message || status=$?
  test $status -eq 3
  grep -q "^vowelspace: can't print the summary: .*full" message
fi

is_refused() {
  status=0
  "$@" > printed 2> message || status=$?
  test $status -eq 2 && grep -q vowels.csv message
}

echo "no kind of pipe costs the file that it came from"
cp samples.csv out/vowels.csv
cp -R out before
cat out/vowels.csv | is_refused report /dev/stdin
cat "$example/targets.csv" | is_refused "$PROGRAM" samples.csv --targets /dev/stdin --min-samples 20 --out out
mkfifo named
cat out/vowels.csv > named &
is_refused report named
wait
diff -r before out

echo "nor a file that's only filled as the pipe is read"
rm out/vowels.csv
{ cat samples.csv; sleep 1; cp samples.csv out/vowels.csv; } | is_refused report /dev/stdin
diff -r before out
