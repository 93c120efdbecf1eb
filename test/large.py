#!/usr/bin/env python3
"""Runs the built program, $PROGRAM, on inputs at and beyond the sizes of published tables."""
import json
import os
import subprocess
import tempfile
from fractions import Fraction
from math import comb
from pathlib import Path

EXAMPLE = Path(__file__).resolve().parent.parent / "examples" / "policy.json"

work = tempfile.TemporaryDirectory()
os.chdir(work.name)


def run(*arguments):
    command = [os.environ["PROGRAM"], *map(str, arguments)]
    return subprocess.run(command, check=True, capture_output=True, text=True).stdout.splitlines()


def stage(size, accept, reject):
    limit = {"accept": accept, "reject": reject}
    return {"size": size, "critical": limit, "major": limit, "minor": limit}


def write_policy(plan):
    policy = json.loads(EXAMPLE.read_text())
    policy["table"] = [{"from": 1, "reduced": plan, "normal": plan, "tightened": plan}]
    Path("policy.json").write_text(json.dumps(policy))


def chance_of_drawing(found, size, bad, batch):
    return Fraction(comb(bad, found) * comb(batch - bad, size - found), comb(batch, size))


# Two samples of 1,250 from a million pieces, against the textbook formula.
write_policy({"first": stage(1250, 11, 16), "second": stage(1250, 26, 27)})
batch, bad = 1_000_000, 10_000
expected = sum(chance_of_drawing(first, 1250, bad, batch) for first in range(12))
for first in range(12, 16):
    expected += chance_of_drawing(first, 1250, bad, batch) * sum(
        chance_of_drawing(second, 1250, bad - first, batch - 1250) for second in range(27 - first)
    )
lines = run("chance", "policy.json", "--batch", batch, "--major", bad)
assert lines[-1] == f"chance of acceptance: {float(expected * 100):.4f}%", lines

# The largest batch, with 1% bad at each severity. This pins the program's own answer.
batch, bad = 2**56, 2**56 // 100
lines = run(
    "chance", "policy.json", "--batch", batch, "--critical", bad, "--major", bad, "--minor", bad
)
assert lines[-1] == "chance of acceptance: 22.7760%", lines

# A whole batch of 200,000 is examined, and every piece has two defects.
size = 200_000
write_policy({"first": stage(2**56, 3, 4)})
findings = [
    {"piece": piece, "defect": defect}
    for defect in ["stain", "crack"]
    for piece in range(1, size + 1)
]
whole = {"name": "a", "size": size, "samples": [{"examined": size, "findings": findings}]}
Path("batches.json").write_text(json.dumps([whole]))
lines = run("inspect", "policy.json", "batches.json")
counts = f"0 critical, {size} major, 0 minor"
assert lines[0] == f"a: reject (normal; examined {size} of {size}; {counts})", lines

# A long, clean history.
clean = {"name": "a", "size": 3, "samples": [{"examined": 3, "findings": []}]}
Path("batches.json").write_text(json.dumps([clean] * 200_000))
lines = run("inspect", EXAMPLE, "batches.json")
assert len(lines) == 200_001 and lines[-1] == "level now: reduced", lines[-1]
assert sum("(normal;" in line for line in lines) == 10
