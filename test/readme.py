#!/usr/bin/env python3
"""Runs each example in README.md in an empty folder, and then all of them in one.

A line has to succeed unless its comment says `exits with N`, and to print any lines that it quotes.
"""
import re
import subprocess
from pathlib import Path

README = Path(__file__).resolve().parent.parent / "README.md"


def run(example, folder):
    Path(folder).mkdir(exist_ok=True)
    for line in example.splitlines():
        script = 'photos() { "$PROGRAM" "$@"; }\n' + line
        outcome = subprocess.run(["sh", "-ec", script], cwd=folder, capture_output=True, text=True)
        comment = line.partition(" # ")[2]
        failure = re.match(r"exits with (\d)", comment)
        assert outcome.returncode == (int(failure[1]) if failure else 0), outcome
        if comment.startswith("prints"):
            assert outcome.stdout.splitlines() == re.findall('"(.*?)"', comment), outcome


examples = re.findall(r"```sh\n(.*?)```", README.read_text(encoding="utf-8"), re.DOTALL)
assert examples
for number, example in enumerate(examples):
    run(example, f"alone{number}")
    run(example, "together")
