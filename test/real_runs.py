"""Shared by the scripts that really run a made-up program, and compare that with $PROGRAM."""
import os
import re
import subprocess

FRAMES = 864
ONE_DAY = "--fps 0.01 --visitors 0 --opens 2027-05-08 --closes 2027-05-08".split()
FEW = 40  # No bounded collection in these programs holds more.


def indented(code):
    return "".join(f"    {line}\n" for line in code.splitlines())


def run(source, frames=FRAMES, **variables):
    """Runs a program whose main loop is `while more():`, and returns its variables."""
    countdown = iter(range(frames, -1, -1))
    variables = {"more": lambda: next(countdown), **variables}
    exec(source, variables)
    return variables


def projections(source, rates=ONE_DAY):
    """Returns the count at closing of each collection that's said to grow."""
    with open("piece.py", "w") as file:
        file.write(source)
    result = subprocess.run([os.environ["PROGRAM"], "piece.py", *rates],
                            capture_output=True, text=True)
    found = re.findall(r"^\d+\. (\S+) .*\n   \D+ ([\d,]+) item", result.stdout, re.MULTILINE)
    assert result.returncode == (1 if found else 0), (source, result)
    return {name: int(count.replace(",", "")) for name, count in found}
