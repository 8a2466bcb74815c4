#!/usr/bin/env python3
"""Sews a job while nobody reads the spooler's output, as when a terminal is paused. The machine has
to finish, and every line has to be there afterward."""
import json
import os
import pathlib
import signal
import subprocess
import sys

HELP_LINES = 20_000  # These are far more than a pipe holds.
STITCHES = [f"{n},0" for n in range(500)]
MACHINE = pathlib.Path(__file__).resolve().parent.parent / "demo" / "machine.py"

os.mkdir("designs")
lines = ["thread red", *(stitch.replace(",", " ") for stitch in STITCHES), "end"]
pathlib.Path("designs/line").write_text("\n".join(lines))
listed = {"name": "left", "host": "127.0.0.1", "port": int(os.environ["PORT"])}
pathlib.Path("machines.json").write_text(json.dumps({"machines": [listed]}))

signal.signal(signal.SIGALRM, lambda *_: sys.exit("the test took too long"))
signal.alarm(120)
pipe = subprocess.PIPE
options = "--designs designs --state state --machines machines.json".split()
machine = subprocess.Popen(
    [sys.executable, MACHINE, "left", os.environ["PORT"], "0"], stdout=pipe, text=True
)
spooler = subprocess.Popen([os.environ["PROGRAM"], *options], stdin=pipe, stdout=pipe, text=True)
try:
    print("add line", file=spooler.stdin, flush=True)
    assert any("Hoop the garment" in line for line in spooler.stdout)
    print("help\n" * HELP_LINES + "thread left red", file=spooler.stdin, flush=True)
    assert [machine.stdout.readline().split()[1] for _ in STITCHES] == STITCHES

    spooler.stdin.close()
    assert sum(line.startswith("commands: ") for line in spooler.stdout) == HELP_LINES
    assert spooler.wait() == 0
finally:
    for child in [spooler, machine]:
        child.kill()
        child.wait()
