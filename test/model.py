#!/usr/bin/env python3
"""Compares the built program's tables with a plain, double-precision version of the analysis."""
import csv
import math
import os
import random
import subprocess
from collections import defaultdict, namedtuple
from itertools import combinations, groupby
from pathlib import Path
from statistics import covariance, fmean, median, median_low

MINIMUM, MIN_SPEAKERS = 20, 3
# With these, the closest pairs of vowels get all three verdicts.
APART_BELOW, SIGNIFICANCE = 0.7, 1e-8
TARGETS = Path(__file__).parent / "../example/targets.csv"


class FourPlaces(float):
    """A number that's written with four decimals."""


def read(path):
    with open(path, encoding="utf-8") as file:
        return list(csv.reader(file))[1:]


targets = {(row[0], row[1]): (float(row[2]), float(row[3])) for row in read(TARGETS)}


def make_samples():
    """Shuffled sessions of all sizes, with many vowels close to the minimum."""
    rng = random.Random(1)
    samples = []
    for visit in range(300):
        if visit < 150:
            session = (f"child, {visit % 60}", f"v{visit // 60}", rng.randrange(12, 260))
        else:  # These children come often, and sometimes twice in a month.
            name = rng.choice("aZé") + rng.choice("1234")
            session = (name, f"v{visit - 150}", rng.randrange(30, 54))
        scale, most = rng.uniform(0.8, 1.7), rng.choice([3, 25, 60])
        for vowel, target in targets.items():
            for _ in range(rng.randint(0, most)):
                error = 0.9 if rng.random() < 0.06 else 0.07
                hertz = [round(f * scale * rng.lognormvariate(0, error), 1) for f in target]
                samples.append((session, vowel, *hertz))
    rng.shuffle(samples)
    return samples


def with_scales(samples):
    """A session gives one scale throughout, a new one on each row, one on a rare row, or none."""
    rng = random.Random(2)
    habits = defaultdict(lambda: (rng.uniform(0.8, 1.7), rng.randrange(4)))
    for session, vowel, f1, f2 in samples:
        size, habit = habits[session]
        varied, rare = round(size + rng.uniform(-0.2, 0.2), 3), size if rng.random() < 0.01 else ""
        scale = [size, varied, rare, ""][habit]
        if rng.random() < (0.5 if habit == 2 and rare else 0.01):
            f1 = "NA"
        if rng.random() < 0.01:
            scale = rng.choice(["NA", 0, 0.499, 3.001])
        yield session, vowel, f1, f2, scale


def barks(hertz, scale=1):
    return [26.81 / (1 + 1960 * scale / f) - 0.53 for f in hertz]


def analyze(samples):
    kept, rejected, scales = [], [], {}
    sessions = defaultdict(lambda: defaultdict(dict))
    measured = defaultdict(list)
    for line, (session, vowel, f1, f2, *more) in enumerate(samples, 2):
        cell = more[0] if more else ""
        is_scale = not isinstance(cell, str) and 0.5 <= cell <= 3
        if is_scale:
            measured[session].append(cell)
        if f1 == "NA" or not (is_scale or cell == ""):
            rejected.append((line, "bad_formant" if f1 == "NA" else "bad_scale"))
            continue
        scales[session] = ""
        if not 150 <= f1 <= 2000:
            rejected.append((line, "f1_out_of_range"))
        elif not 400 <= f2 <= 5000:
            rejected.append((line, "f2_out_of_range"))
        elif f2 <= f1:
            rejected.append((line, "formants_crossed"))
        else:
            sessions[session][vowel][line] = (f1, f2)

    scales |= {s: median_low(given) for s, given in measured.items() if s in scales}
    for session, vowels in sessions.items():
        lines = [line for said in vowels.values() for line in said]
        if len(lines) < MINIMUM and session not in measured:
            rejected += [(line, "too_few_to_scale") for line in lines]
            continue
        usual = {v: [median(f) for f in zip(*said.values())] for v, said in vowels.items()}
        votes = [v for v, said in vowels.items() for _ in list(said)[:3]]
        estimate = median(math.sqrt(math.prod(usual[v]) / math.prod(targets[v])) for v in votes)
        scale = scales[session] = scales[session] or estimate
        for vowel, said in vowels.items():
            for line, hertz in said.items():
                z = barks(hertz, scale)
                if math.dist(z, barks(usual[vowel], scale)) > 2.5:
                    rejected.append((line, "stray"))
                else:
                    kept.append((line, session, vowel, (*z, math.dist(z, barks(targets[vowel])))))
    sources = {s: "estimate" if scale else "" for s, scale in scales.items()}
    sources |= {s: "lab_differs" if len(set(given)) > 1 else "lab" for s, given in measured.items()}
    return kept, rejected, scales, sources


def fit(points):
    x, y, _ = zip(*points)
    spread = (covariance(x, x) + 1e-4, covariance(y, y) + 1e-4, covariance(x, y))
    return fmean(x), fmean(y), spread


def determinant(xx, yy, xy):
    return xx * yy - xy * xy


def overlap(first, second):
    (x1, y1, a), (x2, y2, b) = fit(first), fit(second)
    xx, yy, xy = map(fmean, zip(a, b))
    gap = (x1 - x2) ** 2 / xx + (y1 - y2 - xy / xx * (x1 - x2)) ** 2 / (yy - xy * xy / xx)
    ratio = determinant(xx, yy, xy) / math.sqrt(determinant(*a) * determinant(*b))
    return math.exp(-gap / 8 - math.log(ratio) / 2)


def judge(first, second):
    """Pillai's score, p and the verdict. Wilks's lambda, a ratio of determinants, is 1/(1+h)."""
    (x1, y1, spread_a), (x2, y2, spread_b) = fit(first), fit(second)
    a, b, dx, dy = len(first), len(second), x1 - x2, y1 - y2
    within = [(a - 1) * u + (b - 1) * v for u, v in zip(spread_a, spread_b)]
    total = [w + a * b / (a + b) * d for w, d in zip(within, (dx * dx, dy * dy, dx * dy))]
    wilks = determinant(*within) / determinant(*total)
    p = FourPlaces(wilks ** ((a + b - 3) / 2))
    if overlap(first, second) >= APART_BELOW:
        return 1 - wilks, p, "overlapping"
    return 1 - wilks, p, "apart" if p < SIGNIFICANCE else "unclear"


def pairs(groups, withheld=()):
    for a, b in combinations([vowel for vowel in targets if vowel in groups], 2):
        enough = all(len(groups[v]) >= MINIMUM and v not in withheld for v in (a, b))
        value = overlap(groups[a], groups[b]) if enough else ""
        yield (*a, len(groups[a]), *b, len(groups[b]), value)


def band_of(age):
    years = age // 12
    return "adult" if years >= 18 else f"{years * 12}-{years * 12 + 11}mo"


Reading = namedtuple("Reading", "age exact_age label speaker overlap verdict")


def readings(by_session, exact_ages, a, b):
    """What each session that compared two vowels says of them, in order of time."""
    return sorted(
        Reading(age, exact_ages[speaker, label], label.encode(), speaker,
                overlap(*sides), judge(*sides)[2])
        for (speaker, label, age), groups in by_session.items()
        for sides in [(groups.get(a, []), groups.get(b, []))]
        if a[0] != b[0] and min(map(len, sides)) >= MINIMUM
    )


def speakers_by_age(by_pair):
    for band in map(band_of, range(0, 19 * 12, 12)):
        for pair, found in by_pair.items():
            here = [each for each in found if band_of(each.age) == band]
            last = {each.speaker: each for each in here}
            last |= {each.speaker: each for each in here if each.verdict != "unclear"}
            if len(last) >= MIN_SPEAKERS:
                verdicts = [each.verdict for each in last.values()]
                counts = map(verdicts.count, ["apart", "overlapping", "unclear"])
                yield (band, *pair, len(last), *counts, median(r.overlap for r in last.values()))
            elif last:
                yield (band, *pair, len(last), "", "", "", "")


def course(found):
    clear = [each for each in found if each.verdict != "unclear"]
    runs = [list(run) for _, run in groupby(clear, lambda each: each.verdict)]
    if len(clear) < 2:
        return "unknown", ""
    if clear[-1].verdict == "apart":
        return ("always_apart", "") if len(runs) == 1 else ("separated", runs[-1][0].age)
    return "never_apart" if len(runs) == 1 else "merged", ""


def children(names, by_pair):
    for name in sorted(names, key=str.encode):
        for pair, found in by_pair.items():
            if own := [each for each in found if each.speaker == name and each.age < 18 * 12]:
                yield (name, *pair, len(own), *course(own))


def expect_table(name, key_size, expected):
    """The first `key_size` cells identify a row, or with 0, the rows have to be in order.

    Numbers have to match to their last decimal.
    """
    def key(row):
        return [str(cell) for cell in row[:key_size]]

    assert expected, name
    found = sorted(read(f"out/{name}.csv"), key=key)
    for row, wanted in zip(found, sorted(expected, key=key), strict=True):
        for cell, value in zip(row, wanted, strict=True):
            is_float = isinstance(value, float)
            tolerance = 0.000051 if isinstance(value, FourPlaces) else 0.00051
            matches = abs(float(cell) - value) < tolerance if is_float else cell == str(value)
            assert matches, (name, row, wanted)


def compare(samples, more_columns):
    rng = random.Random(3)
    days = defaultdict(lambda: rng.randrange(25))  # A session's rows are from five days in a row.
    ages = [session[2] + (days[session] + rng.randrange(5)) / 30 for session, *_ in samples]
    with open("in.csv", "w", encoding="utf-8", newline="") as file:
        writer = csv.writer(file, quoting=csv.QUOTE_NONNUMERIC)
        writer.writerow("speaker session age_months language vowel f1 f2".split() + more_columns)
        for age, (session, vowel, *cells) in zip(ages, samples):
            writer.writerow((*session[:2], age, *vowel, *cells))
    options = ["--targets", TARGETS, "--min-samples", str(MINIMUM), "--out", "out"]
    options += ["--apart-below", str(APART_BELOW), "--significance", str(SIGNIFICANCE)]
    options += ["--min-speakers", str(MIN_SPEAKERS)]
    command = [os.environ["PROGRAM"], "in.csv", *options]
    subprocess.run(command, check=True, stdout=subprocess.DEVNULL)

    kept, rejected, scales, sources = analyze(samples)
    by_band, by_session = (defaultdict(lambda: defaultdict(list)) for _ in range(2))
    speakers = defaultdict(set)
    for _, session, vowel, point in kept:
        band = band_of(session[2])
        by_band[band][vowel].append(point)
        speakers[band, vowel].add(session[0])
        by_session[session][vowel].append(point)
    rare = {b: [v for v in targets if len(speakers[b, v]) < MIN_SPEAKERS] for b in by_band}

    expect_table("kept", 1, [(line, *s, *vowel, *point) for line, s, vowel, point in kept])
    expect_table("rejected", 1, rejected)
    screened_out = [samples[n - 2][0] for n, reason in rejected if not reason.startswith("bad_")]
    expect_table("sessions", 2, [
        (*s, sum(row[1] == s for row in kept), screened_out.count(s), scale, sources[s])
        for s, scale in scales.items()
    ])
    expect_table("vowels", 3, [
        (band, *vowel, len(speakers[band, vowel]), len(points),
         *(fmean(column) if len(points) >= MINIMUM and vowel not in rare[band] else ""
           for column in zip(*points)))
        for band, groups in by_band.items()
        for vowel, points in groups.items()
    ])
    expect_table("overlap", 6, [
        (band, *pair) for band in by_band for pair in pairs(by_band[band], rare[band])
    ])
    expect_table("bilingual", 8, [
        (*session, *pair, *judge(groups[pair[0:2]], groups[pair[3:5]]))
        for session, groups in by_session.items()
        for pair in pairs(groups)
        if pair[0] != pair[3] and pair[-1] != ""
    ])
    unreadable = {line for line, reason in rejected if reason.startswith("bad_")}
    exact_ages = defaultdict(lambda: math.inf)
    for line, (age, (session, *_)) in enumerate(zip(ages, samples), 2):
        if line not in unreadable:
            exact_ages[session[:2]] = min(exact_ages[session[:2]], age)
    by_pair = {(*a, *b): readings(by_session, exact_ages, a, b)
               for a, b in combinations(targets, 2)}
    expect_table("speakers_by_age", 0, list(speakers_by_age(by_pair)))
    followed = list(children({speaker for speaker, _, _ in by_session}, by_pair))
    assert len({row[6] for row in followed}) == 5, "the samples should have every kind of course"
    expect_table("children", 0, followed)
    assert any(each.verdict == "unclear" for found in by_pair.values() for each in found)


compare(make_samples(), [])
compare(list(with_scales(make_samples())), ["scale"])
