#!/usr/bin/env python3
"""Sews two designs of a million stitches on the demo's machines, over real sockets. The spooler is
stopped by SIGTERM and then by SIGKILL as they sew. Each machine has to get every stitch once."""
import re
import signal
import sys

from harness import DemoMachine, Spooler, workshop, write_design

STITCHES = 1_000_000
COLORS = ["red", "green", "blue", "gold"]
PER_COLOR = STITCHES // len(COLORS)
NAMES = ["left", "right"]
BATCH = 2000


def banner_lines(stitches):
    for n, stitch in enumerate(stitches):
        if n % PER_COLOR == 0:
            yield f"thread {COLORS[n // PER_COLOR]}"
        yield stitch.replace(",", " ")


def attend(spooler, machines, until):
    """Confirms each thread that's asked for, until a line has the text `until`."""
    for line in spooler.stdout:
        print(line, end="")
        assert "HELD" not in line
        if asked := re.search(r"at stitch (\d+) .* type: (thread (\w+) (\w+))$", line):
            at, command, name, color = asked.groups()
            assert len(machines[name].sewn()) == int(at) == COLORS.index(color) * PER_COLOR
            spooler.enter(command)
        if until in line:
            return
    sys.exit("the spooler ended early")


with workshop(time_limit=240, machines=NAMES):
    stitches = [f"{n % 30_000},{-(n // 30_000)}" for n in range(STITCHES)]
    write_design("banner", banner_lines(stitches))
    machines = {name: DemoMachine(name) for name in NAMES}
    spooler = Spooler(BATCH)
    spooler.enter("add banner\nadd banner")

    # Neither machine starts until both have a job, so that they get one each.
    for _ in machines:
        spooler.read_until("Hoop the garment")
    spooler.enter("status")

    for stop, stitch in [(signal.SIGTERM, PER_COLOR), (signal.SIGKILL, 2 * PER_COLOR)]:
        attend(spooler, machines, until=f"is sewing at stitch {stitch} ")
        spooler.send_signal(stop)
        assert spooler.wait(20) == -stop
        spooler = Spooler(BATCH)

    for _ in machines:
        attend(spooler, machines, until="is finished\n")
    spooler.stdin.close()
    assert spooler.wait(20) == 0
    assert all(machine.sewn() == stitches for machine in machines.values())
