#!/usr/bin/env python3
"""Real processes race to retouch two pictures, and are killed at random, beside an export.

Each retouch reads a counter from both pictures and writes it back one higher. So a lost update, a
torn transaction or a wrong byte shows in the counters.
"""
import os
import random
import subprocess
from concurrent.futures import ThreadPoolExecutor
from pathlib import Path

PICTURES = ["a.jpg", "b.jpg"]
RETOUCHERS = 4
ATTEMPTS = 40


def start(*arguments):
    command = [os.environ["PROGRAM"], "studio", *arguments]
    return subprocess.Popen(command, stdout=subprocess.PIPE, stderr=subprocess.PIPE, text=True)


def run(*arguments, codes=(0,)):
    process = start(*arguments)
    out, err = process.communicate()
    assert process.returncode in codes, (arguments, process.returncode, out, err)
    assert process.returncode != 0 or err == "", (arguments, err)
    return process.returncode


def run_and_kill(rng, *arguments):
    process = start(*arguments)
    try:
        process.wait(rng.uniform(0, 0.01))
    except subprocess.TimeoutExpired:
        process.kill()
    process.communicate()


def write_pictures(folder, counter):
    Path(folder).mkdir(exist_ok=True)
    for name in PICTURES:
        Path(folder, name).write_text(f"{counter}\n" * 50_000)
    return [f"{folder}/{name}" for name in PICTURES]


def read_counter(folder):
    files = [Path(folder, name).read_text() for name in PICTURES]
    counter = int(files[0].split("\n", 1)[0])
    assert files == [f"{counter}\n" * 50_000] * len(PICTURES), f"{folder} has mixed versions"
    return counter


def retouch(number):
    """Returns how many of its commits succeeded."""
    rng, session, commits = random.Random(number), f"retoucher{number}", 0
    Path(session).mkdir()
    for _ in range(ATTEMPTS):
        run("begin", session)
        for name in PICTURES:
            run("get", f"smith/{name}", "-s", session, "-o", f"{session}/{name}")
        files = write_pictures(session, read_counter(session) + 1)
        run_and_kill(rng, "replace", session, "smith", *files)
        run("replace", session, "smith", *files)
        run_and_kill(rng, "commit", session)
        commits += run("commit", session, codes=(0, 3)) == 0
    return commits


run("init")
run("begin", "setup")
run("create", "setup", "smith")
run("attach", "setup", "smith", *write_pictures("card", 0))
run("commit", "setup")
run("begin", "export")

with ThreadPoolExecutor(RETOUCHERS) as pool:
    results = pool.map(retouch, range(RETOUCHERS))
    for number in range(10):
        run("export", "export", "smith", "-o", f"export{number}")
        assert read_counter(f"export{number}/pictures") == 0
        run("recover")
    commits = sum(results)

# A commit only fails if another succeeded during its session.
assert commits >= ATTEMPTS, commits
assert read_counter("studio/pictures/smith") == commits
assert len(os.listdir("studio/vault")) == 2 * len(PICTURES)
run("abort", "export")
run("recover")
assert len(os.listdir("studio/vault")) == len(PICTURES)
