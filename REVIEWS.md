# Reviews

## 2027-01-06, at 13ab7cb
One bug was found.

### Bug: `reload` changes the design of a job that has sewn part or all of its first batch
**Input.** One machine, `left`, and the default batch of 100. `rose` is 200 red stitches. Type `add rose` and `thread left red`. Then either of these:

- **A: the power fails.** The machine sews 40 stitches and loses power before it answers. It comes back as `left idle`, and the job is held with "the machine has no design loaded". Move rose's stitches in the file, and type `reload rose`, `wind 1 0` and `thread left red`.
- **B: the operator pauses.** Type `pause 1` while the first batch is out. The machine stops after 40 stitches, as at a broken thread, and answers `left at 1 DIGEST 40`. Edit rose, and type `reload rose` and `wind 1 0`.

**Right answer.** `can't reload rose: job 1 has begun`, or `job 1 (rose) has begun, so it keeps its old design` if another job takes the design. The wind should then save the garment in its old design. README.md says "A job that has begun sewing keeps its old design", and gives `pause` and `wind` as the way to save a garment after a broken thread or a loss of power. NOTES.md counts a job as begun if its machine "may have stopped inside its first batch", though the states that it goes on to list miss these. In B the machine has even reported stitch 40. The same stop without the `pause` does keep the old design.

**What it did.** Both times it printed `job 1 (rose) now has the corrected design, with 200 stitches`.
- In A, the machine was then sent all 200 stitches of the new design, on top of 40 of the old, and the job ended as finished. The prompt was the usual one for stitch 0, "Hoop the garment", and nothing said that the garment had another design on it. The same happens if all 100 stitches were sewn before the power failed.
- In B, the job is stuck. Each `wind 1 0` and `retry 1` ends in `HELD at stitch 0 of 200: the machine has another job or design loaded`. Without the reload, that wind works. Putting the old file back and reloading frees the job, but takes the correction away from the queued jobs too.

Two more ways in start from a job that's held with "the machine is at stitch 40", for which `reload` has the right answer:
- `wind 1 0`, and once that's complete, `reload rose`. This ends as A does.
- `retry 1` while the machine is unreachable, and then `reload rose`. This ends as B does.

### For the owner to decide
Each of these was seen. README.md or NOTES.md allows for all but the last.
- **A repeated `thread` sews the next job on the finished garment.** With two one-color jobs, `thread left red` typed again after the first had finished sewed the second. Should `thread` name the job?
- **A start sews without asking.** A job that was shut down at stitch 100 of 200 was finished by the next start, with nothing typed.
- **An old jobs.json loses jobs without a word.** The job that was added since was forgotten, and its copy was removed.
- **A repeated `reload` reads as a failure.** With job 1 begun and job 2 already corrected, it prints `can't reload rose: job 1 has begun`, and a script gets exit code 3. The ticket says to type it again after a kill, and this doesn't tell the operator that job 2 has the correction.
- **Nothing at a start says that a reload was cut short.** The jobs show the corrected design. The operator hoops and threads, and only then is the job held for a damaged copy. `reload` and `retry` mend it.
- **A machine that stops inside a batch can't carry on from there.** It reported stitch 140, `wind 1 140` was refused, and after `wind 1 100` it sewed 40 stitches twice.
- **A `pause` waits behind an `add` or a `reload`.** Behind a reload of 24 jobs of 5 million stitches it took 1.2 s, and a fast machine was sent 9 more batches.

### What else was tried, with no bug found
All of it ran the built program against scripted machines on real sockets.
- Four random runs of a minute, with three machines: reloads, pauses, winds, cancels, dropped connections, lost answers, and 571 kills around a reload. About 2,700 jobs finished, with no stitch skipped or wrongly threaded, and no job in two designs or on two machines. Typing `reload` again always left the right copies. These machines never stopped inside a batch.
- Reloading through several designs and back while the machine was down, and then a kill. Reloading for a machine that had lost its design, and over a copy that was cut short. A pause while a wind was out.
- A machine that was silent through all eight tries, while another finished its job. A second spooler on the same folder.
- jobs.json cut at every byte, and edited to break its rules.
- File names that are commands, or have spaces, quotes or control characters. Links, a pipe, and paths outside the designs folder. A command line of 20 MB.
- 1,000 jobs of 40 colors (7 s to add, 0.5 s to reload), a design with 100,000 thread changes, and a million stitches in one batch.

Power cuts of the spooler's own computer and disk faults weren't tried.

## 2027-01-06, second review, at 0c52e55
No new bug was found. The code hasn't changed, so the bug above is still open.

### For the owner to decide
Each of these was seen. NOTES.md allows for the first three, and the rest need input or handling that nothing promises to accept.
- **An ordinary `quit` can cost a batch.** `quit` came while stitches 100 to 200 were out. The machine finished them, and was then switched off. At the next start, `wind 1 200` was refused, and after `wind 1 100` it sewed 100 stitches twice. Should a shutdown wait for that answer, or README.md say to `pause` first?
- **A mistyped `--state` loads over a half-sewn garment's design.** Job 2 was waiting at stitch 300 of 500. A start with `--state stat` made a new folder, and `add rose` loaded its job 1 on that machine. Back in the right folder, job 2 was held with "another job or design loaded", and `wind 2 300` ended the same way.
- **A machine that hangs up on a quiet connection counts as silent.** This one answered every request that reached it, but closed the connection after 5 s without one. After 203 s at a thread change, its job was held with "the machine stopped answering". After a `retry`, it was held again at the next poll, unless the thread was confirmed first.
- **One extra answer puts a connection out of step.** A machine sent one `status` answer twice, against the protocol. Each later answer was taken for the next request's, so batches that it had sewn were held with "the machine didn't sew its last batch". `retry` and `wind` didn't cure it, and 100 stitches were sewn twice. Should such a hold reconnect?
- **A state folder that's replaced while in use loses its lock, and then a job.** The folder was moved aside and copied back under a running spooler. A second spooler opened it and printed `job 2 (lily) is queued`. The first one's next save dropped that job without a word.
- **A comment that ends in a lone carriage return hides the next line.** `thread red\n0 0\n# leaf\rthread blue\n1 1\nend\n` was accepted, and both stitches were sewn in red.
- **A comment that isn't UTF-8 refuses the design.** `# Rosé` in Windows-1252 gets "line 1: it isn't UTF-8 text". README.md says that comments are skipped, and doesn't say that a design has to be UTF-8.

### What else was tried, with no bug found
All of it ran the built program, with scripted machines on real sockets.
- Disk faults: 119 runs that each had one write, sync, rename, removal or listing fail, in a session that reloads, adds and sews on two machines. After a restart and another `reload`, every job was sewn exactly once. With each sync slowed to 0.6 s and 12 machines sewing, SIGTERM took the whole 10 s, but nothing more was sent and every job resumed.
- Four random runs of 90 s, without reloads, in which three machines stopped inside batches, lost power, refused winds and answered under another name. There were about 11,000 winds and 483 kills or shutdowns. 3,740 jobs finished, none was lost, and no stitch was skipped or wrongly threaded.
- A pseudo-terminal while sewing: Ctrl-S and then `pause`, `quit` or SIGTERM; Ctrl-C; Ctrl-D; and a hangup with half a command typed. Suspending the spooler for longer than `--timeout`.
- Piping the spooler into itself, closed input, closed or full output, and commands with a byte-order mark and CRLF.
- A state folder reached through a link or removed while in use, jobs.json as a link (refused), and a kill while a copy was being saved.
- Malformed and huge reports, extreme options, a host that never accepts, and two names at one address. About 1,800 odd characters in colors and file names, through a restart.
- 200 machines, half of them silent (300 jobs in 7 s), a start with 50,000 queued jobs (2.5 s), and a reload of 5,000 (3 s).

Real power cuts of the spooler's own computer and slow name lookups weren't tried.
