#!/usr/bin/env python3
"""Preaches books with --max-quote from three million words, and checks what's printed against the text."""
import random

from books import learn, phrases, preach, sample

SIZE = 3_000_000


def check(text, *settings):
    learn(text)
    vocabulary = set(text)
    for limit, memory in settings:
        sermons, summary = preach(f"-n 100 -w 2000 --max-quote {limit} -m {memory}")
        assert len(sermons) == 100

        all_said, not_said, cut_short = set(), set(), 0
        for words in sermons:
            said = set(phrases(words, limit + 1))
            assert len(said) == len(words) - limit, (limit, memory)
            all_said |= said
            if len(words) < 2000:
                cut_short += 1
                not_said |= {(*words[-limit:], word) for word in vocabulary} - said

        # The text has nothing that was said, and every other way on from a sermon that's cut short.
        assert (all_said | not_said).intersection(phrases(text, limit + 1)) == not_said, (limit, memory)
        assert all_said.isdisjoint(not_said), (limit, memory)
        assert (f", {cut_short} cut short;" if cut_short else "backing off;") in summary


rare = [f"w{number}" for number in range(SIZE // 2)]
check(sample(SIZE), (1, 2), (7, 12))
check(["woe"] * SIZE, (1, 0), (12, 12))
check(["woe"] * SIZE + rare[:5000], (1, 2), (12, 12))
check(random.Random(1).choices(["yea", "nay"], k=SIZE) + rare[:3], (3, 1), (12, 12))

# One word bars nearly all of the others.
check([each for word in rare[3000:] for each in ("woe", word)] + rare[:3000], (1, 1))
