#!/usr/bin/env python3
"""Reloads designs of a million stitches on the demo's machine, over real sockets. A reload is
killed as it writes its copies, and typed again. Another comes while a wind is waiting for the old
design to be parsed, which no simulation can show, since parsing takes no time there."""
import json
import os
import pathlib
import signal
import subprocess
import sys
import time

STITCHES = 1_000_000
JOBS = 12
MACHINE = pathlib.Path(__file__).resolve().parent.parent / "demo" / "machine.py"
children = []

os.mkdir("designs")
left = {"name": "left", "host": "127.0.0.1", "port": int(os.environ["PORT"])}
pathlib.Path("machines.json").write_text(json.dumps({"machines": [left]}))


def write_design(color, stitch, count):
    design = f"thread {color}\n" + f"{stitch}\n" * count + "end\n"
    pathlib.Path("designs/banner").write_text(design)
    return design


def copy_of(job):
    return pathlib.Path(f"state/job-{job}.copy").read_text()


def start(command, **streams):
    children.append(subprocess.Popen(command, text=True, **streams))
    return children[-1]


def start_spooler():
    options = "--designs designs --state state --machines machines.json --batch 5000".split()
    return start([os.environ["PROGRAM"], *options], stdin=subprocess.PIPE, stdout=subprocess.PIPE)


def stop(child):
    child.kill()
    child.wait()


def enter(command, until):
    print(command, file=spooler.stdin, flush=True)
    for line in spooler.stdout:
        print(line, end="")
        if any(text in line for text in until):
            return
        assert "HELD" not in line or "the operator paused it" in line
    sys.exit("the spooler ended early")


signal.signal(signal.SIGALRM, lambda *_: sys.exit("the test took too long"))
signal.alarm(240)
try:
    start([sys.executable, MACHINE, "left", os.environ["PORT"], "0"], stdout=open("left.out", "w"))
    spooler = start_spooler()
    write_design("red", "1 1", STITCHES)
    enter("add banner", until=["Hoop the garment"])
    for job in range(2, JOBS + 1):
        enter("add banner", until=[f"job {job} (banner) is queued"])

    corrected = write_design("blue", "2 2", STITCHES + 1)
    print("reload banner", file=spooler.stdin, flush=True)
    while os.path.getsize("state/job-1.copy") != len(corrected):
        time.sleep(0.001)
    stop(spooler)

    # If this script was held up, the first reload may have finished.
    spooler = start_spooler()
    enter("reload banner", until=[f"job {JOBS} (banner) now has", "banner hasn't changed"])
    assert all(copy_of(job) == corrected for job in range(1, JOBS + 1))

    stop(spooler)
    spooler = start_spooler()
    enter("", until=["thread left blue"])
    write_design("gold", "3 3", 2)
    enter("wind 1 0", until=["is being wound"])
    time.sleep(0.02)
    enter("pause 1\nreload banner\nwind 1 0", until=["thread left gold"])
    enter("thread left gold", until=["job 1 (banner) is finished"])
    assert pathlib.Path("left.out").read_text() == "1 3,3\n1 3,3\n"
finally:
    for child in children:
        stop(child)
