#!/usr/bin/env python3
"""Rescues a design of two million stitches on the demo's machine, over real sockets. The job is
paused, its machine loses power, and it's wound back and then most of the way forward.
The machine has to sew every stitch, and only repeat those that it was wound back over."""
from harness import DemoMachine, Spooler, workshop, write_design

STITCHES = 2_000_000
CHANGE = STITCHES // 2
BATCH = 5000


def prompt(stitch, color):
    return f"is waiting at stitch {stitch} of {STITCHES}. Thread {color},"


with workshop(time_limit=240):
    stitches = [f"{n % 30_000},{-(n // 30_000)}" for n in range(STITCHES)]
    lines = [stitch.replace(",", " ") for stitch in stitches]
    write_design("banner", ["thread red", *lines[:CHANGE], "thread blue", *lines[CHANGE:]])

    machine, spooler = DemoMachine("left"), Spooler(BATCH)
    spooler.carry_out("add banner", until="Hoop the garment")
    spooler.carry_out("thread left red", until=prompt(CHANGE, "blue"))
    spooler.carry_out("pause 1", until="the operator paused it")

    spooler.stop()
    machine.stop()
    machine, spooler = DemoMachine("left"), Spooler(BATCH)
    spooler.carry_out("wind 1 7", until=prompt(7, "red"))

    spooler.stop()
    spooler = Spooler(BATCH)
    spooler.carry_out(f"wind 1 {CHANGE + 1}", until=f"job 1 can't be wound past stitch {CHANGE}")
    spooler.carry_out(f"wind 1 {CHANGE - 37}", until=prompt(CHANGE - 37, "red"))
    spooler.carry_out("thread left red", until=prompt(CHANGE, "blue"))
    spooler.carry_out("thread left blue", until="is finished")
    assert machine.sewn() == stitches[:CHANGE] + stitches[CHANGE - 37 :]
