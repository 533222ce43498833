#!/usr/bin/env python3
"""Preaches books with and without --trim-amens, and checks what's printed against the text."""
import random
import re

from books import learn, phrases, preach, sample


def trim(words):
    return [word for before, word in zip(["."] + words, words)
            if word != "Amen." or not re.search(r"""[.!?]["')\]_]*[”’]?$""", before)]


def check(text, options, limit=None):
    """Returns how many sermons kept a stray Amen."""
    options += f" --max-quote {limit}" if limit else ""
    drawn, summary = preach(options)
    printed, trimmed_summary = preach(f"{options} --trim-amens")
    assert len(printed) == len(drawn) and printed != drawn, options
    quotable = set(phrases(text, 8))
    barred = set(phrases(text, limit + 1)) if limit else set()

    def keeps_to_limit(words):
        said = list(phrases(words, limit + 1)) if limit else []
        return len(set(said)) == len(said) and barred.isdisjoint(said)

    quoted = 0
    for whole, left in zip(drawn, printed):
        assert trim(left) == trim(whole) and keeps_to_limit(left), options
        assert (left == trim(whole)) == keeps_to_limit(trim(whole)), options
        quoted += len({start + at for start, phrase in enumerate(phrases(left, 8))
                       if phrase in quotable for at in range(8)})

    size = sum(map(len, printed))
    strays = size - sum(len(trim(left)) for left in printed)
    kept = f", {strays:,} stray Amen{'s' * (strays > 1)} kept" if strays else ""
    assert trimmed_summary == (f"{size:,} words, {quoted:,} quoted ({100 * quoted // size}%), "
                               + summary.split("%), ")[1].replace(";", f"{kept};")), options
    return sum(left != trim(left) for left in printed)


preaching = learn(sample(1_000_000))
assert check(preaching, "-n 100 -w 2000 -m 12 --drift") == 0
assert 0 < check(preaching, "-n 100 -w 2000", limit=5) < 100

# Long sermons in which a third of the words are stray, and the limit needs many of those.
short = learn(random.Random(1).choices(["Amen.", "Sit.", "Rise."], k=1000))
assert check(short, "-n 2 -w 100000", limit=12) == 2
