"""Runs $PROGRAM on a made-up program, and reads its report. What the right answer is, each script
works out for itself."""
import os
import re
import subprocess
from typing import NamedTuple


class Entry(NamedTuple):
    """A collection that's ranked, or that levels off."""
    name: str
    hedge: str  # "about", "up to" or "perhaps more than"
    count: int  # at closing, or its ceiling
    text: str  # all that's said of it, from its name on


class Report(NamedTuple):
    exit_code: int
    stdout: str
    stderr: str
    ranked: list[Entry]
    levels: list[Entry]
    bounded: list[str]


def entries(pattern, stdout):
    """A count that's too large to give fails here, since no script makes one up."""
    for text in re.findall(pattern, stdout, re.MULTILINE):
        found = re.search(r" (about|up to|perhaps more than) ([\d,]+) item", text)
        assert found, text
        yield Entry(text.split()[0], found[1], int(found[2].replace(",", "")), text)


def attempt(source, *options):
    """Saves the source as piece.py, and returns what's said of it, which may be a refusal."""
    with open("piece.py", "w") as file:
        file.write(source)
    result = subprocess.run([os.environ["PROGRAM"], "piece.py", *options],
                            capture_output=True, text=True)
    bounded = re.search(r"^Bounded: (.*)", result.stdout, re.MULTILINE)
    return Report(result.returncode, result.stdout, result.stderr,
                  ranked=list(entries(r"^\d+\. (.*(?:\n   .*)+)", result.stdout)),
                  levels=list(entries(r"^Levels off: (.*)", result.stdout)),
                  bounded=bounded[1].split(", ") if bounded else [])


def report(source, *options):
    """The same for a program that has to get a report, and the exit code that goes with it."""
    said = attempt(source, *options)
    assert said.exit_code == (1 if said.ranked else 0), (source, said)
    return said


def names(found):
    return [each.name for each in found]


def counts(found):
    """Returns the hedge and the count of each entry, by its name."""
    return {each.name: (each.hedge, each.count) for each in found}
