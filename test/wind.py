#!/usr/bin/env python3
"""Rescues a design of two million stitches on the demo's machine, over real sockets. The job is
paused, its machine loses power, and it's wound back and then most of the way forward.
The machine has to sew every stitch, and only repeat those that it was wound back over."""
import json
import os
import pathlib
import signal
import subprocess
import sys

STITCHES = 2_000_000
CHANGE = STITCHES // 2
MACHINE = pathlib.Path(__file__).resolve().parent.parent / "demo" / "machine.py"
children = []

stitches = [f"{n % 30_000},{-(n // 30_000)}" for n in range(STITCHES)]
lines = [stitch.replace(",", " ") for stitch in stitches]
design = ["thread red", *lines[:CHANGE], "thread blue", *lines[CHANGE:], "end"]
os.mkdir("designs")
pathlib.Path("designs/banner").write_text("\n".join(design))
left = {"name": "left", "host": "127.0.0.1", "port": int(os.environ["PORT"])}
pathlib.Path("machines.json").write_text(json.dumps({"machines": [left]}))


def start(command, **streams):
    children.append(subprocess.Popen(command, text=True, **streams))
    return children[-1]


def start_machine():
    command = [sys.executable, MACHINE, "left", os.environ["PORT"], "0"]
    return start(command, stdout=open("left.out", "a"))


def start_spooler():
    options = "--designs designs --state state --machines machines.json --batch 5000".split()
    return start([os.environ["PROGRAM"], *options], stdin=subprocess.PIPE, stdout=subprocess.PIPE)


def stop(child):
    child.kill()
    child.wait()


def enter(command, until):
    print(command, file=spooler.stdin, flush=True)
    for line in spooler.stdout:
        print(line, end="")
        if until in line:
            return
        assert "HELD" not in line or "the operator paused it" in line
    sys.exit("the spooler ended early")


def prompt(stitch, color):
    return f"is waiting at stitch {stitch} of {STITCHES}. Thread {color},"


signal.signal(signal.SIGALRM, lambda *_: sys.exit("the test took too long"))
signal.alarm(240)
try:
    machine, spooler = start_machine(), start_spooler()
    enter("add banner", until="Hoop the garment")
    enter("thread left red", until=prompt(CHANGE, "blue"))
    enter("pause 1", until="the operator paused it")

    for child in [spooler, machine]:
        stop(child)
    machine, spooler = start_machine(), start_spooler()
    enter("wind 1 7", until=prompt(7, "red"))

    stop(spooler)
    spooler = start_spooler()
    enter(f"wind 1 {CHANGE + 1}", until=f"job 1 can't be wound past stitch {CHANGE}")
    enter(f"wind 1 {CHANGE - 37}", until=prompt(CHANGE - 37, "red"))
    enter("thread left red", until=prompt(CHANGE, "blue"))
    enter("thread left blue", until="is finished")

    sewn = [line.split()[1] for line in pathlib.Path("left.out").read_text().splitlines()]
    assert sewn == stitches[:CHANGE] + stitches[CHANGE - 37 :]
finally:
    for child in children:
        stop(child)
