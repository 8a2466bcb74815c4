#!/usr/bin/env python3
"""Plays a machine that closes and resets quiet connections, repeats an answer, and is sewing at a
quit. This shows how real sockets end, with batches that are far larger than their buffers."""
import json
import pathlib
import time

from harness import ScriptedMachine, Spooler, workshop, write_design

BATCH = 1_000_000


def expect_lines(spooler, *texts):
    """The next lines have to have these texts, with no others between them."""
    for text in texts:
        line = spooler.stdout.readline()
        assert text in line, f"expected {text!r}, but got {line!r}"


with workshop(time_limit=120):
    write_design("banner", ["thread red", *["1000 1000"] * (2 * BATCH)])
    machine, spooler = ScriptedMachine(), Spooler(BATCH)
    spooler.enter("add banner")
    expect_lines(spooler, "there are no jobs", "is queued")
    machine.take_job()
    at_start, at_end = machine.at(0), machine.at(BATCH)
    expect_lines(spooler, "is loading", "Hoop the garment")

    # A quiet connection that's closed or reset is replaced without a word.
    for by_reset in [False, True]:
        machine.hang_up(by_reset)
        spooler.enter("pause 1\nretry 1")
        machine.accept()
        machine.expect("status\n")
        machine.answer(at_start)
        expect_lines(spooler, "the operator paused it", "will be checked again", "Hoop the garment")

    # A repeated answer holds the job, and a wind on a new connection gets it going.
    spooler.enter("thread left red")
    expect_lines(spooler, "is sewing")
    machine.expect("status\n")
    machine.answer(at_start * 2)
    assert machine.next_work(at_start).count(",") == BATCH
    expect_lines(spooler, "the machine didn't sew its last batch")
    machine.accept()
    spooler.enter("wind 1 0")
    assert machine.next_work(at_end).startswith("wind ")
    machine.answer(at_start)
    expect_lines(spooler, "is being wound", "Hoop the garment")

    # A quit waits for the batch, saves its answer, and sends nothing more.
    spooler.enter("thread left red")
    assert machine.next_work(at_start).count(",") == BATCH
    spooler.enter("quit")
    expect_lines(spooler, "is sewing", "left: waiting for it to finish its batch")
    time.sleep(0.2)
    machine.answer(at_end)
    assert spooler.wait() == 0 and spooler.stdout.read() == "" and machine.requests.read() == ""
    [saved] = json.loads(pathlib.Path("state/jobs.json").read_text())["jobs"]
    assert saved["sewn"] == saved["sent"] == BATCH
