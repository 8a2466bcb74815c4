#!/usr/bin/env python3
"""Sews a job while nobody reads the spooler's output, as when a terminal is paused. The machine has
to finish, and every line has to be there afterward."""
from harness import DemoMachine, Spooler, workshop, write_design

HELP_LINES = 20_000  # These are far more than a pipe holds.
STITCHES = [f"{n},0" for n in range(500)]

with workshop(time_limit=120):
    write_design("line", ["thread red", *(stitch.replace(",", " ") for stitch in STITCHES)])
    machine, spooler = DemoMachine("left", is_piped=True), Spooler()
    spooler.carry_out("add line", until="Hoop the garment")
    spooler.enter("help\n" * HELP_LINES + "thread left red")
    assert [machine.stdout.readline().split()[1] for _ in STITCHES] == STITCHES

    spooler.stdin.close()
    assert sum(line.startswith("commands: ") for line in spooler.stdout) == HELP_LINES
    assert spooler.wait() == 0
