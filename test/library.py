#!/usr/bin/env python3
"""Learns a library of prose as one file and in pieces, which mustn't take over twice the memory.

    test/library.py [COPIES]

The library is twelve copies of a 26 MB text. Forty make a gigabyte.
"""
import glob
import itertools
import os
import random
import subprocess
import sys

COPIES = int(sys.argv[1]) if len(sys.argv) > 1 else 12


def write_prose():
    """100,000 different words, whose frequencies follow Zipf's law."""
    rng = random.Random(1)
    words = [f"wo{rank}" for rank in range(100_000)]
    weights = list(itertools.accumulate(1 / (rank + 1.5) for rank in range(len(words))))
    with open("prose", "w") as file:
        while file.tell() < 25_700_000:
            print(*rng.choices(words, cum_weights=weights, k=12), file=file)


def pieces(size, text="prose"):
    subprocess.run(f"split -a 4 -C {size} {text} {size}.{text}.", shell=True, check=True)
    return sorted(glob.glob(f"{size}.{text}.*"))


def learn(texts):
    """Returns the megabytes that it took, and the model's checksum."""
    child = subprocess.Popen([os.environ["PROGRAM"], "learn", *texts, "-o", "model"])
    _, status, usage = os.wait4(child.pid, 0)
    assert status == 0
    return usage.ru_maxrss // 1024, subprocess.check_output("cksum < model; rm model", shell=True)


def check(name, texts):
    megabytes, checksum = learn(texts)
    print(f"{name}: {megabytes} MB, against {whole_megabytes} MB", flush=True)
    assert checksum == whole_checksum and megabytes <= 2 * whole_megabytes, name


write_prose()
subprocess.run(f"cat {'prose ' * COPIES} > whole", shell=True, check=True)
whole_megabytes, whole_checksum = learn(["whole"])
os.remove("whole")

# Texts of 4 MiB or more are read in parts, and smaller ones are joined.
for size in [50_000, 4_100_000, 4_300_000, 8_700_000, 30_000_000]:
    check(f"pieces of {size:,} bytes", pieces(size) * COPIES)

# Each large one is followed by a small one, which is then numbered by itself.
by_turns = [each for pair in pieces(6_500_000) for each in pieces(4_300_000, pair)]
check("large and small by turns", by_turns * COPIES)
