#!/usr/bin/env python3
"""Reloads designs of a million stitches on the demo's machine, over real sockets. A reload is
killed as it writes its copies, and typed again. Another comes while a wind is waiting for the old
design to be parsed, which no simulation can show, since parsing takes no time there."""
import pathlib
import time

from harness import DemoMachine, Spooler, workshop, write_design

STITCHES = 1_000_000
JOBS = 12
BATCH = 5000


def write_banner(color, stitch, count):
    return write_design("banner", [f"thread {color}", *[stitch] * count])


def copy_of(job):
    return pathlib.Path(f"state/job-{job}.copy")


with workshop(time_limit=240):
    machine, spooler = DemoMachine("left"), Spooler(BATCH)
    write_banner("red", "1 1", STITCHES)
    spooler.carry_out("add banner", until="Hoop the garment")
    for job in range(2, JOBS + 1):
        spooler.carry_out("add banner", until=f"job {job} (banner) is queued")

    corrected = write_banner("blue", "2 2", STITCHES + 1)
    spooler.enter("reload banner")
    while copy_of(1).stat().st_size != len(corrected):
        time.sleep(0.001)
    spooler.stop()

    # If this script was held up, the first reload may have finished.
    spooler = Spooler(BATCH)
    spooler.enter("reload banner")
    spooler.read_until(f"job {JOBS} (banner) now has", "banner hasn't changed")
    assert all(copy_of(job).read_text() == corrected for job in range(1, JOBS + 1))

    spooler.stop()
    spooler = Spooler(BATCH)
    spooler.read_until("thread left blue")
    write_banner("gold", "3 3", 2)
    spooler.carry_out("wind 1 0", until="is being wound")
    time.sleep(0.02)
    spooler.carry_out("pause 1\nreload banner\nwind 1 0", until="thread left gold")
    spooler.carry_out("thread left gold", until="job 1 (banner) is finished")
    assert machine.log.read_text() == "1 3,3\n1 3,3\n"
