#!/usr/bin/env python3
"""Shuts the spooler down while it's parsing a large design for its first batch, which no simulation
can do, since parsing takes no time there. The machine mustn't be sent that batch."""
import itertools
import os
import select
import signal

from harness import (
    ScriptedMachine, Spooler, skip_unless_reads_show, start_job, workshop, write_design,
)

STITCHES = 2_000_000
STOPS = {"sigterm": Spooler.terminate, "quit": lambda spooler: spooler.enter("quit")}


def sent_after(stop, machine, state):
    """Plays the machine until a batch is due, calls `stop`, and returns what's sent after that.
    Returns None if this script was held up, and the batch went out before it could call `stop`."""
    spooler = Spooler(state=state)
    start_job(spooler, machine, "banner")
    with spooler.until_parsing("banner"):
        machine.answer(machine.at(0))
    spooler.send_signal(signal.SIGSTOP)
    os.waitpid(spooler.pid, os.WUNTRACED)
    if select.select([machine.connection], [], [], 0.1)[0]:
        spooler.stop()
        return None

    stop(spooler)
    spooler.send_signal(signal.SIGCONT)
    spooler.wait()
    assert "HELD" not in spooler.stdout.read()
    try:
        return machine.requests.readline()
    except ConnectionResetError:
        return ""


skip_unless_reads_show()
with workshop(time_limit=120):
    write_design("banner", ["thread red", *["1 1"] * STITCHES])
    machine = ScriptedMachine()
    for name, stop in STOPS.items():
        attempts = (sent_after(stop, machine, f"{name}-{number}") for number in itertools.count())
        sent = next(sent for sent in attempts if sent is not None)
        assert sent == "", f"after {name}, the machine was sent: {sent[:100]}"
