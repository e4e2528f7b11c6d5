"""Prints a made-up corpus to time the program on. 1,500 children give 20 million samples, in 1 GB.

    python3 make_corpus.py [CHILDREN]
"""
import random
import sys
from pathlib import Path

WORDS = """sheep fish cake bed apple sock ball boat cookie shoe duck bird
silla leche casa oso luna""".split()
WEIGHTS = [9, 10, 5, 6, 7, 5, 2, 5, 1, 4, 8, 2, 6, 10, 12, 8, 3]

rng = random.Random(1)
lines = (Path(__file__).parent / "targets.csv").read_text(encoding="utf-8").splitlines()[1:]
vowels = [(*line.rsplit(",", 2), word) for line, word in zip(lines, WORDS, strict=True)]


def formants(f1, f2):
    """About 3% are missing or mistracked."""
    luck = rng.random()
    if luck < 0.005:
        return f",{f2:.2f}"
    if luck < 0.01:
        return f"{f1:.2f},NA"
    if luck < 0.02:
        f1, f2 = f2, f2 * 1.4
    elif luck < 0.03:
        f2 = f2 / 2 if f2 > 2000 else f2 * 2.2
    return f"{f1:.2f},{f2:.2f}"


def session(labels, scale):
    time = 0
    count = min(max(int(rng.lognormvariate(7.82, 0.8)), 200), 15_000)
    for vowel, f1, f2, word in rng.choices(vowels, WEIGHTS, k=count):
        time += rng.random()
        cells = formants(int(f1) * scale * rng.gauss(1, 0.08), int(f2) * scale * rng.gauss(1, 0.06))
        yield f"{labels},{vowel},{word},{time:.3f},{cells}\n"


out = sys.stdout.buffer
out.write(b"speaker,session,age_months,language,vowel,word,time,f1,f2\n")
for child in range(int(sys.argv[1]) if len(sys.argv) > 1 else 1500):
    first_age = rng.randrange(24, 78)
    for visit in range(4):
        age = first_age + 6 * visit
        scale = 1.15 + 0.3 * (96 - age) / 72 + rng.gauss(0, 0.03)
        out.write("".join(session(f"child{child + 1:04},v{visit + 1},{age}", scale)).encode())
