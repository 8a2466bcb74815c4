#!/usr/bin/env python3
"""Adds a large design while a machine is sewing. The machine has to get its next batch while that
design is still being parsed, which no simulation can show, since parsing takes no time there."""
import time

from harness import (
    ScriptedMachine, Spooler, skip_unless_reads_show, start_job, workshop, write_design,
)

STITCHES = 4_000_000
ATTEMPTS = 10  # If this script is held up, the parsing may be over before it answers.


def is_fed_during_add(machine, state):
    spooler = Spooler(batch=1, state=state)
    start_job(spooler, machine, "dots")
    machine.answer(machine.at(0))
    machine.expect(f"sew {machine.job} 0 0,0\n")

    # Parsing is most of the work of an add.
    with spooler.until_parsing("banner"):
        spooler.enter("add banner")
    answered_at = time.monotonic()
    machine.answer(machine.at(1))
    machine.expect(f"sew {machine.job} 1 1,1\n")
    until_batch = time.monotonic() - answered_at
    spooler.read_until("job 2 (banner) is queued")
    until_added = time.monotonic() - answered_at
    spooler.stop()
    return until_batch < until_added / 2


skip_unless_reads_show()
with workshop(time_limit=120):
    write_design("dots", ["thread red", "0 0", "1 1"])
    write_design("banner", ["thread red", *["1 1"] * STITCHES])
    machine = ScriptedMachine()
    attempts = (is_fed_during_add(machine, f"state-{number}") for number in range(ATTEMPTS))
    assert any(attempts), "the machine had to wait"
