# Notes

## Open questions
- **Should a start notice a jobs.json that's out of date?** If the one that's put back is an old backup, it's complete, so it opens. The copies of jobs that were added since are removed, and their numbers are used again.

## What must always hold
1. A machine only sews on from a checkpoint that it acknowledged, so no stitch is skipped or sewn twice.
2. A machine is only sent stitches if the design that it has loaded is exactly the job's.
3. Any disagreement holds the job, and nothing more of it is sewn until the operator says so.
4. No stitch after a thread change is sent until the operator has confirmed that thread, whatever happens to the connection or the spooler.
5. A machine that's waiting, held or silent doesn't stop the others.
6. On shutdown, sending stops. No job and no progress is lost, and no job goes to two machines.
7. A machine whose checkpoint moves forward between each failure and the next never has its job held for silence.
8. A start never forgets a job, ends a hold or removes a copy because jobs.json, or a part of it that's always written, is missing.
9. A kill or a power cut never leaves a state folder that's refused.
10. A design has the same stitches and thread changes with a leading byte-order mark as without it.

## Other rules
- A job sews its design file as it was when it was added. Later edits don't reach it.
- A job stays on its machine, even if that machine is down or taken off the list. To sew it elsewhere, cancel it and add it again.
- A new job replaces whatever its machine had loaded, though nothing is sewn until its first thread is confirmed. But if the machine has another job of the same number, from an earlier state folder, the new one is held, and has to be canceled and added again.
- A report of exactly the end of the outstanding batch is its acknowledgement, even on a new connection. Any other place but the saved checkpoint holds the job, even one inside that batch.
- There's no way to accept a machine's own position after a disagreement. The operator winds it back to the stitch that the job is held at, or cancels the job.
- If a held job's machine comes back at the end of its batch, the hold is printed again with that stitch. It keeps its first reason, and still needs a `retry`.
- A confirmed thread stays confirmed through a dropped connection or a restart, so sewing resumes by itself. A hold clears the confirmation.
- A job is also held if the spooler's copy of its design is damaged, can't be read or has other thread changes than the saved job.
- A machine has 10 s to accept a connection, whatever `--timeout` says.
- A run of failures ends at any report that moves the job's checkpoint forward, or at a connection's second answer. A job that's already held still needs its `retry`. Failures after the eighth aren't printed, and the count starts again at a restart.
- A shutdown doesn't wait for a batch that's being sewn. The next start asks the machine how far it got.
- If a save fails, the spooler stops, and doesn't sew what it can't record. It refuses to start on a state file that can't be read or breaks the rules, or on a state folder that another spooler is using.
- jobs.json has no checksum, so that it can be mended by hand.
- jobs.json is damaged if any part of it is missing or null, except a job's `confirmed_at`, which is only written while a thread is confirmed.
- If jobs.json is missing, a folder that has a job's copy is refused, even if that job had ended. Only `job-N.copy` counts, with N written as the spooler writes it, so `job-02.copy` doesn't. In any other folder, the start saves an empty jobs.json.
- A refused start exits with 1, prints nothing on standard output, and changes no file.
- Finished and canceled jobs aren't kept, and their numbers aren't used again.
- With no `--machines`, the spooler only takes commands, so a script can fill the queue while no other spooler is running.
