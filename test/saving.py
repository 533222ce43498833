#!/usr/bin/env python3
"""Saves a model to a file by every route that a shell offers.

If `learn` exits with 0, the file holds just the new model. If not, the file is as it was.
"""
import fcntl
import itertools
import os
import pathlib
import subprocess

FILE = pathlib.Path("file")


def shell(line):
    return subprocess.run(line, shell=True, capture_output=True, timeout=60)


def learn(text, route):
    return f'"$PROGRAM" learn {text} -o {route}'


def model_of(text, words):
    shell(f'"$PROGRAM" sample --words {words} > {text}')
    return shell(learn(text, "/dev/stdout")).stdout


def save(before, line):
    """Returns whether it saved."""
    FILE.write_bytes(before)
    result = shell(line)
    assert result.returncode in (0, 1), (line, result)
    assert FILE.read_bytes() == (before if result.returncode else new), (line, len(before), result)
    assert result.stderr.startswith(b"sermon: ") == bool(result.returncode), (line, result)
    return result.returncode == 0


shorter, new, longer = model_of("less", 100), model_of("text", 20_000), model_of("more", 30_000)
os.symlink("file", "link")
os.symlink("/dev/stdout", "printer")

NAMED = ["file", "link", "file >> file"]
DESCRIPTORS = [f"{name}{redirection} file"
               for name in ["/dev/stdout 1", "/dev/fd/1 1", "/dev/./stdout 1", "printer 1", "/dev/fd/3 3"]
               for redirection in [">>", "<>"]]

for route, before in itertools.product(NAMED + DESCRIPTORS, [b"", shorter, new, longer, longer[:20]]):
    assert save(before, learn("text", route)) == (route in NAMED or not before), (route, len(before))

    # There's only room for a part of the model.
    assert not save(before, f"trap '' XFSZ; ulimit -f 64; {learn('text', route)}"), route

# The file is empty, but standard output is no longer at its start.
assert not save(b"", f"{{ echo Lo; : > file; {learn('text', '/dev/stdout')}; }} > file")

# The caller has locked the file.
with FILE.open("w") as locked:
    fcntl.flock(locked, fcntl.LOCK_EX)
    assert save(b"", learn("text", "/dev/stdout > file"))

# Of several that are sent to one empty file at once, only the first is saved.
for _ in range(50):
    FILE.write_bytes(b"")
    runs = [subprocess.Popen(learn("-", "/dev/stdout >> file"), shell=True, stdin=subprocess.PIPE,
                             stderr=subprocess.DEVNULL) for _ in range(4)]
    for run in runs:
        run.stdin.write(pathlib.Path("less").read_bytes())
    for run in runs:
        run.stdin.close()
    assert sorted(run.wait(60) for run in runs) == [0, 1, 1, 1] and FILE.read_bytes() == shorter
