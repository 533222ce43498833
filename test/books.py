"""What limited.py and trimmed.py share. A text or a sermon is a list of words."""
import os
import re
import subprocess


def run(arguments, piped=""):
    """A book takes about a second, so the time limit only catches work that grows too fast."""
    return subprocess.run([os.environ["PROGRAM"], *arguments.split()], input=piped, text=True,
                          capture_output=True, check=True, timeout=30)


def sample(size):
    return run(f"sample --words {size}").stdout.split()


def learn(text):
    run("learn - -o model", " ".join(text))
    return text


def preach(options):
    """Returns the sermons of a book from the text that was learned last, and the summary."""
    book = run(f"preach --model model -s 1 {options}")
    return [each.split()[:-1] for each in re.split(r"SERMON \d+\n", book.stdout)[1:]], book.stderr


def phrases(words, length):
    return zip(*(words[at:] for at in range(length)))
