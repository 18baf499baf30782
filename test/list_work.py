#!/usr/bin/env python3
"""Checks that no large docket's list takes more work than list_work.json allows.

`stet eval --cost` counts the work, so the machine's load doesn't matter. The limits are the counts of
commit beff1d5. A new Stet may count differently, and a new rule may have to cost more. Then run this
with --record, on code that has been timed beside the last version, and say why in the commit.
"""
import json
import subprocess
import sys
from itertools import product
from pathlib import Path

HERE = Path(__file__).resolve().parent
LIMITS = HERE / "list_work.json"

# Each docket names its parts, which are in src/large_dockets.tests. A part that's cheap alone may be
# costly beside another, so this has every mix of objections and what lifts them, with every ending.
CHOICES = [["", part] for part in ["objections", "grants", "settlements", "withdrawals", "answers"]]
ENDINGS = ["", "privilege", "denial", "drop"]
MIXES = [*product(*CHOICES, ENDINGS), *product(["rulings", "recalls"], ENDINGS)]
DOCKETS = [" ".join(filter(None, parts)) for parts in MIXES]


def count_work():
    calls = [f"large_list([{', '.join(':' + part for part in docket.split())}]).items.size" for docket in DOCKETS]
    command = ["stet", "eval", "src/reports.stet", "--cost", "--json", "--for", "5m", *calls]
    report = json.loads(subprocess.run(command, cwd=HERE.parent, stdout=subprocess.PIPE, check=True).stdout)
    work = {}
    for docket, line in zip(DOCKETS, report["lines"], strict=True):
        assert [case["ending"] for case in line["cases"]] == ["finished"], line
        work[docket] = line["cases"][0]["work"]
    return work


work = count_work()
if sys.argv[1:] == ["--record"]:
    LIMITS.write_text(json.dumps(work, indent=2) + "\n")
limits = json.loads(LIMITS.read_text())
slower = [docket for docket in DOCKETS if work[docket] > limits[docket]]
for docket in slower:
    print(f"{work[docket] / limits[docket]:.2f} times its limit: {docket}")
sys.exit(f"{len(slower)} of {len(DOCKETS)} lists take too much work" if slower else 0)
