# Notes

## Open questions
- **Is a repeated acknowledgement a disagreement?** A machine is nearly always partway through a batch when its connection drops or the spooler stops, so its answer is often lost. On reconnecting, it reports where it is. We take that report as its acknowledgement if it's exactly the end of the batch that was outstanding, and resume there. Any other place but the saved checkpoint holds the job, even one inside that batch. The stricter reading, that only the saved checkpoint will do, would hold a job at almost every restart.

## What must always hold
1. A machine only sews on from a checkpoint that it acknowledged, so no stitch is skipped or sewn twice.
2. A machine is only sent stitches if the design that it has loaded is exactly the job's.
3. Any disagreement holds the job, and nothing more of it is sewn until the operator says so.
4. No stitch after a thread change is sent until the operator has confirmed that thread, whatever happens to the connection or the spooler.
5. A machine that's waiting, held or silent doesn't stop the others.
6. On shutdown, sending stops. No job and no progress is lost, and no job goes to two machines.

## Other rules
- A job sews its design file as it was when it was added. Later edits don't reach it.
- A job stays on its machine, even if that machine is down or taken off the list. To sew it elsewhere, cancel it and add it again.
- A new job replaces whatever its machine had loaded, though nothing is sewn until its first thread is confirmed.
- There's no way to accept a machine's own position after a disagreement. The operator winds it back to the stitch that the job is held at, or cancels the job.
- If a held job's machine comes back at the end of its batch, the hold is printed again with that stitch. It keeps its first reason, and still needs a `retry`.
- A confirmed thread stays confirmed through a dropped connection or a restart, so sewing resumes by itself. A hold clears the confirmation.
- A job is also held if the spooler's copy of its design is damaged, can't be read or has other thread changes than the saved job.
- A connection only ends a run of failures once the machine has answered twice on it. Failures after the eighth aren't printed, and the count starts again at a restart.
- A shutdown doesn't wait for a batch that's being sewn. The next start asks the machine how far it got.
- If a save fails, the spooler stops, and doesn't sew what it can't record. It refuses to start on a damaged state file, or on a state folder that another spooler is using.
- Finished and canceled jobs aren't kept, and their numbers aren't used again.
- With no `--machines`, the spooler only takes commands, so a script can fill the queue while no other spooler is running.
