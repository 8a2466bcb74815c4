#!/usr/bin/env python3
"""Sews two designs of a million stitches on the demo's machines, over real sockets. The spooler is
stopped by SIGTERM and then by SIGKILL as they sew, and each machine has to get every stitch once."""
import json
import os
import pathlib
import re
import signal
import subprocess
import sys

STITCHES = 1_000_000
COLORS = ["red", "green", "blue", "gold"]
MACHINE = pathlib.Path(__file__).resolve().parent.parent / "demo" / "machine.py"
ports = {"left": int(os.environ["PORT"]), "right": int(os.environ["PORT"]) + 1}
children = []

stitches = [f"{n % 30_000},{-(n // 30_000)}" for n in range(STITCHES)]
per_color = STITCHES // len(COLORS)
os.mkdir("designs")
with open("designs/banner", "w") as design:
    for n, stitch in enumerate(stitches):
        if n % per_color == 0:
            print("thread", COLORS[n // per_color], file=design)
        print(stitch.replace(",", " "), file=design)
    print("end", file=design)

machines = [{"name": name, "host": "127.0.0.1", "port": port} for name, port in ports.items()]
pathlib.Path("machines.json").write_text(json.dumps({"machines": machines}))


def start_spooler():
    options = "--designs designs --state state --machines machines.json --batch 2000".split()
    pipe = subprocess.PIPE
    spooler = subprocess.Popen([os.environ["PROGRAM"], *options], stdin=pipe, stdout=pipe, text=True)
    children.append(spooler)
    return spooler


def sewn_by(name):
    return [line.split()[1] for line in pathlib.Path(f"{name}.out").read_text().splitlines()]


def attend(spooler, until):
    """Confirms each thread that's asked for, until `until` is true of a line."""
    for line in spooler.stdout:
        print(line, end="")
        assert "HELD" not in line
        if asked := re.search(r"at stitch (\d+) .* type: (thread (\w+) (\w+))$", line):
            at, command, name, color = asked.groups()
            assert len(sewn_by(name)) == int(at) == COLORS.index(color) * per_color
            print(command, file=spooler.stdin, flush=True)
        if until(line):
            return
    sys.exit("the spooler ended early")


def give_up(*_):
    sys.exit("the test took too long")


signal.signal(signal.SIGALRM, give_up)
signal.alarm(240)
try:
    for name, port in ports.items():
        command = [sys.executable, MACHINE, name, str(port), "0"]
        children.append(subprocess.Popen(command, stdout=open(f"{name}.out", "w")))

    spooler = start_spooler()
    print("add banner\nadd banner", file=spooler.stdin, flush=True)

    # Neither machine starts until both have a job, so that they get one each.
    for _ in ports:
        assert any("Hoop the garment" in line for line in spooler.stdout)
    print("status", file=spooler.stdin, flush=True)

    for stop, stitch in [(signal.SIGTERM, per_color), (signal.SIGKILL, 2 * per_color)]:
        attend(spooler, until=lambda line: f"is sewing at stitch {stitch} " in line)
        spooler.send_signal(stop)
        assert spooler.wait(20) == -stop
        spooler = start_spooler()

    for _ in ports:
        attend(spooler, until=lambda line: line.endswith("is finished\n"))
    spooler.stdin.close()
    assert spooler.wait(20) == 0
    assert all(sewn_by(name) == stitches for name in ports)
finally:
    for child in children:
        child.kill()
        child.wait()
