#!/usr/bin/env python3
"""Saves a model to a file by every route that a shell offers.

If `learn` exits with 0, the file holds just the new model. If not, the file is as it was.
"""
import fcntl
import itertools
import os
import pathlib
import subprocess

FILE = pathlib.Path("file")


def shell(line):
    return subprocess.run(line, shell=True, capture_output=True, timeout=60)


def learn(text, route):
    return f'"$PROGRAM" learn {text} -o {route}'


def model_of(text, words):
    shell(f'"$PROGRAM" sample --words {words} > {text}')
    return shell(learn(text, "/dev/stdout")).stdout


def save(before, line):
    """Returns whether it saved."""
    FILE.write_bytes(before)
    result = shell(line)
    assert result.returncode in (0, 1), (line, result)
    assert FILE.read_bytes() == (before if result.returncode else new), (line, len(before), result)
    assert result.stderr[:8] == (b"sermon: " if result.returncode else b""), (line, result)
    return result.returncode == 0


shorter, new, longer = model_of("less", 100), model_of("text", 20_000), model_of("more", 30_000)
os.symlink("file", "link")
os.symlink("/dev/stdout", "printer")

NAMED = ["file", "link", "file >> file"]
DESCRIPTORS = [f"{name}{redirection} file"
               for name in ["/dev/stdout 1", "/dev/fd/1 1", "/dev/./stdout 1", "printer 1", "/dev/fd/3 3"]
               for redirection in [">>", "<>"]]

for route, before in itertools.product(NAMED + DESCRIPTORS, [b"", shorter, new, longer, longer[:20]]):
    assert save(before, learn("text", route)) == (route in NAMED or not before), (route, len(before))

    # There's only room for a part of the model.
    assert not save(before, f"trap '' XFSZ; ulimit -f 64; {learn('text', route)}"), route

# Nor may the refusal itself spoil a model, though a log still gets it.
for route in ["/dev/stderr 2>> file", "/dev/stderr 2<> file", "printer >> file 2>&1"]:
    FILE.write_bytes(longer)
    assert shell(learn("text", route)).returncode == 1 and FILE.read_bytes() == longer, route

FILE.write_bytes(b"log\n")
assert shell(learn("text", "/dev/stdout >> file 2>&1")).returncode == 1
assert FILE.read_bytes().startswith(b"log\nsermon: /dev/stdout: ")

# The file is empty, but standard output is no longer at its start.
assert not save(b"", f"{{ echo Lo; : > file; {learn('text', '/dev/stdout')}; }} > file")

# The caller has locked the file.
with FILE.open("w") as locked:
    fcntl.flock(locked, fcntl.LOCK_EX)
    assert save(b"", learn("text", "/dev/stdout > file"))

# Of several that are sent to one empty file at once, only the first is saved.
for _ in range(50):
    FILE.write_bytes(b"")
    runs = [subprocess.Popen(learn("-", "/dev/stdout >> file"), shell=True, stdin=subprocess.PIPE,
                             stderr=subprocess.DEVNULL) for _ in range(4)]
    for run in runs:
        run.stdin.write(pathlib.Path("less").read_bytes())
    for run in runs:
        run.stdin.close()
    assert sorted(run.wait(60) for run in runs) == [0, 1, 1, 1] and FILE.read_bytes() == shorter
