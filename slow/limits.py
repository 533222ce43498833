#!/usr/bin/env python3
"""Times a book at every --max-quote, from texts in which nearly every choice is barred.

    slow/limits.py FOLDER PROGRAM

The models are made in FOLDER, and kept for next time. If slow/load.py has left its texts there, they
are timed too. It fails if a book takes more than three seconds.
"""
import itertools
import os
import random
import subprocess
import sys
import time

SIZE = 3_000_000


def different(count, prefix="w"):
    return [f"{prefix}{number}" for number in range(count)]


def after_woe(words):
    return [each for word in words for each in ("woe", word)]


def at_random(words, weights=None):
    return random.Random(1).choices(words, weights, k=SIZE)


TEXTS = {
    "one-word": lambda: ["woe"] * SIZE,
    "one-word-then-many": lambda: ["woe"] * SIZE + different(500_000),
    "one-word-among-few": lambda: at_random(["woe"] + different(50), [50_000] + [1] * 50),
    "one-word-among-many": lambda: at_random(["woe"] + different(99_999), [900_000] + [1] * 99_999),
    "all-after-one-word": lambda: after_woe(different(SIZE // 2)) + different(3000, "x"),
    "two-words": lambda: at_random(["yea", "nay"]) + different(1000),
    "three-words": lambda: at_random(["yea", "nay", "woe"]) + different(10),
    "every-pair": lambda: at_random(different(500)) + different(100, "x"),
    "every-triple": lambda: at_random(different(70)) + different(100, "x"),
    "one-verse": lambda: different(20) * (SIZE // 20),
    "thirty-copies": lambda: different(SIZE // 30) * 30,
    "hundred-copies": lambda: different(SIZE // 100) * 100,
}

program = os.path.abspath(sys.argv[2])
os.makedirs(sys.argv[1], exist_ok=True)
os.chdir(sys.argv[1])
for name in filter(os.path.exists, ["sample", "prose"]):
    TEXTS[name] = lambda name=name: open(name).read().split()

slowest = 0
for name, words in TEXTS.items():
    model = f"{name}.model"
    if not os.path.exists(model):
        subprocess.run([program, "learn", "-", "-o", model], input=" ".join(words()), text=True,
                       check=True)

    times = []
    for limit, memory in itertools.product(range(1, 13), ["0", "2", "12", "12 --drift"]):
        options = f"--max-quote {limit} -m {memory}"
        start = time.perf_counter()
        subprocess.run([program, *f"preach --model {model} -n 100 -w 2000 -s 1 {options}".split()],
                       capture_output=True, check=True)
        times.append((time.perf_counter() - start, options))

    print(f"{name:20} {min(times)[0]:.2f} to {max(times)[0]:.2f} s ({max(times)[1]})", flush=True)
    slowest = max(slowest, max(times)[0])

assert slowest <= 3, "a book was too slow"
