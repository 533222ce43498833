#!/usr/bin/env python3
"""Forges a model that's large enough to be read on several cores, without changing a checksum.

Each forgery has to be refused or safe to use, and has to fare the same from a file as from a pipe.
"""
import os
import random
import subprocess

# CRC-32's polynomial. A section that it's XORed into keeps its checksum.
POLYNOMIAL = bytes([0x41, 0x06, 0x71, 0xDB, 0x01])
BOOK = "-n 8 -w 500 --drift -m 12 --mark -s 1".split()


def run(*arguments, piped=b""):
    done = subprocess.run([os.environ["PROGRAM"], *arguments], input=piped, capture_output=True,
                          timeout=60, env={**os.environ, "STET_CORES": "4"})
    return done.returncode, done.stdout, done.stderr.replace(b"/dev/stdin", b"forged")


text = run("sample", "--words", "300000")[1]
model = run("learn", "-", "-o", "/dev/stdout", piped=text)[1]
assert len(model) > 1 << 20

rng = random.Random(1)
refused = 0
for at in range(14, len(model) - 5, len(model) // 200):
    forged = bytearray(model)
    for offset, byte in enumerate(POLYNOMIAL, at + rng.randrange(4)):
        forged[offset] ^= byte

    with open("forged", "wb") as file:
        file.write(forged)

    result = run("preach", "--model", "forged", *BOOK)
    assert result == run("preach", "--model", "/dev/stdin", *BOOK, piped=forged), at
    if result == (1, b"", b"sermon: forged: the model is damaged\n"):
        refused += 1
    else:
        assert result[0] == 0 and run("inspect", "forged")[0] == 0, (at, result[2])
        assert run("preach", "--model", "forged", *BOOK, "--max-quote", "3")[0] == 0, at
        assert run("preach", "--model", "forged", *BOOK, "--max-quote", "3", "--trim-amens")[0] == 0, at

# Some got past the checksums, and the checks of their shape stopped others.
assert 20 <= refused <= 180, refused
