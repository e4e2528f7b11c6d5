#!/bin/sh
# Prints made-up samples of English and Spanish from children aged 2 to 7.
#
#     sh make_samples.sh [SPEAKERS [SAMPLES_PER_VOWEL]]
#
# The youngest say each English vowel like the nearest Spanish one, and move toward the adult target
# as they grow. About 3% of the samples are tracking errors.
set -e

LC_ALL=C awk -F, -v speakers="${1:-120}" -v repeats="${2:-40}" '
# Every awk has its own rand, so this keeps the output the same everywhere.
function uniform() { seed = seed * 48271 % 2147483647; return seed / 2147483647 }
function normal() { return 2 * (uniform() + uniform() + uniform() - 1.5) }
function gap(a, b) { return log(f1[a] / f1[b]) ^ 2 + 4 * log(f2[a] / f2[b]) ^ 2 }

NR > 1 { n++; language[n] = $1; vowel[n] = $2; f1[n] = $3; f2[n] = $4 }

END {
  seed = 20270107
  for (v = 1; v <= n; v++)
    for (w = 1; w <= n; w++)
      if (language[w] == "es" && (!near[v] || gap(v, w) < gap(v, near[v]))) near[v] = w

  print "speaker,age_months,language,vowel,f1,f2"
  for (s = 0; s < speakers; s++) {
    age = 24 + int(72 * s / speakers)
    youth = (96 - age) / 72
    scale = 1.15 + 0.3 * youth + 0.03 * normal()
    accent = youth * (0.6 + 0.4 * uniform())
    noise = 0.025 + 0.025 * youth
    for (r = 0; r < repeats; r++) {
      for (v = 1; v <= n; v++) {
        a = int(scale * (f1[v] + accent * (f1[near[v]] - f1[v])) * (1 + 1.5 * noise * normal()))
        b = int(scale * (f2[v] + accent * (f2[near[v]] - f2[v])) * (1 + noise * normal()))
        luck = uniform()
        if (luck < 0.005) b = "NA"
        else if (luck < 0.015) a = b
        else if (luck < 0.03) b = int(b > 2000 ? b / 2 : b * 2.2)
        printf "child%d,%d,%s,%s,%s,%s\n", s + 1, age, language[v], vowel[v], a, b
      }
    }
  }
}' "$(dirname "$0")/targets.csv"
