#!/usr/bin/env python3
"""Times learning a text, and then preaching ten books from its model.

    slow/load.py FOLDER PROGRAM...

The texts are made in FOLDER, and kept for next time. The programs take turns, and each step's time
is the median of five rounds. It fails if they don't all preach the same books.
"""
import itertools
import os
import random
import statistics
import subprocess
import sys
import time
import zlib

ROUNDS = 5
BOOKS = ["-m 0", "-m 1", "-m 1.5 --mark", "-m 2", "-m 2 --mark", "-m 2.5", "-m 3",
         "-m 3 --drift --mark", "--drift", "-m 12 --mark"]


def write_prose(path, size=5_000_000, different=100_000):
    """Words whose frequencies follow Zipf's law, with stock phrases and repeated verses."""
    rng = random.Random(5)
    words = {}
    while len(words) < different:
        shortest, longest = (1, 4) if len(words) < 60 else (3, 7) if len(words) < 2000 else (4, 12)
        word = "".join(rng.choices("eeettaaooiinnsshrdlcumwfgypbvk", k=rng.randint(shortest, longest)))
        words[word + rng.choices(["", ",", "."], [83, 10, 7])[0]] = None

    def zipf(items, offset):
        weights = list(itertools.accumulate(1 / (rank + offset) for rank in range(len(items))))
        return lambda count: rng.choices(items, cum_weights=weights, k=count)

    some_words = zipf(list(words), 1.5)
    some_phrases = zipf([some_words(rng.randint(2, 6)) for _ in range(20_000)], 5)
    verses = [some_words(rng.randint(15, 40)) for _ in range(1500)]
    text = []
    while len(text) < size:
        kind = rng.random()
        text += (rng.choice(verses) if kind < 0.004 else
                 some_phrases(1)[0] if kind < 0.2 else some_words(rng.randint(1, 4)))

    with open(path, "w") as file:
        file.writelines(" ".join(text[at:at + 12]) + "\n" for at in range(0, size, 12))


def run(program, arguments, output):
    """Returns the milliseconds and the megabytes that a run took, and a checksum of its output."""
    with open(output, "wb") as file:
        start = time.perf_counter()
        child = subprocess.Popen([program] + arguments.split(), stdout=file, stderr=file)
        _, status, usage = os.wait4(child.pid, 0)
        took = time.perf_counter() - start

    assert status == 0, f"{program} {arguments} failed"
    with open(output, "rb") as file:
        return 1000 * took, usage.ru_maxrss / 1024, zlib.crc32(file.read())


def main():
    programs = [os.path.abspath(program) for program in sys.argv[2:]]
    os.makedirs(sys.argv[1], exist_ok=True)
    os.chdir(sys.argv[1])
    if not os.path.exists("prose"):
        run(programs[0], "sample --words 3000000", "sample")
        if os.fork() == 0:  # A run's peak memory starts from this process's, so keep that small.
            write_prose("prose")
            os._exit(0)
        os.wait()

    for text in ["sample", "prose"]:
        steps = [f"learn {text} -o model"]
        steps += [f"preach --model model -n 100 -w 2000 -s {seed} {options}"
                  for seed, options in enumerate(BOOKS)]
        rounds = {program: [] for program in programs}
        for _, program in itertools.product(range(ROUNDS), programs):
            rounds[program].append([run(program, step, "output") for step in steps])
            os.remove("model")

        outputs = {tuple(step[2] for step in each) for runs in rounds.values() for each in runs}
        assert len(outputs) == 1, "the books differ"
        for program, runs in rounds.items():
            learn, *books = [statistics.median(each[0] for each in step) for step in zip(*runs)]
            peaks = [step[1] for step in runs[-1]]
            print(f"{text:6} {os.path.basename(program):6} learn {learn:.0f} ms, {peaks[0]:.0f} MB;"
                  f" ten books {sum(books):.0f} ms, {max(peaks[1:]):.0f} MB"
                  f" ({' '.join(f'{book:.1f}' for book in books)})")


main()
