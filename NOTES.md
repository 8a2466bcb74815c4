# Notes

## What must always hold
1. A machine only sews on from a checkpoint that it acknowledged, so no stitch is skipped, and none is sewn twice unless the operator winds the job back.
2. A machine is only sent stitches if the design that it has loaded is exactly the job's.
3. Any disagreement holds the job, and nothing more of it is sewn until the operator says so. A machine that's yet to be wound may be idle, or anywhere in the job's design. One that's at stitch 0 of a design that a reload took from the job doesn't disagree.
4. No stitch after a thread change is sent until the operator has confirmed that thread, whatever happens to the connection or the spooler.
5. A machine that's waiting, held or silent doesn't stop the others.
6. On shutdown, sending stops. No job and no progress is lost, and no job goes to two machines.
7. A machine whose checkpoint moves forward between each failure and the next never has its job held for silence.
8. A start never forgets a job, ends a hold or removes a copy because jobs.json, or a part of it that's always written, is missing.
9. A kill or a power cut never leaves a state folder that's refused.
10. A design has the same stitches and thread changes with a leading byte-order mark as without it.
11. A checkpoint is never past the furthest stitch that the job's machine has acknowledged sewing.
12. Except over a batch, a checkpoint only moves to the stitch that the operator last named, and only once the machine has acknowledged it in the job's own design.
13. After a pause or a wind, no new batch is sent until the operator confirms the thread again.
14. Pauses, winds and the furthest checkpoint survive a shutdown or a kill.
15. A reload never loses, renumbers or reorders a job, and never changes one that was added under another name.
16. A reload that has been printed survives a shutdown or a kill. If a kill cuts one short, typing it again completes it.
17. A checkpoint past stitch 0 is never carried over to another design.
18. A job whose machine may have sewn any of it never takes another design, even after a kill.
19. After `quit`, nothing more is sent, and a batch that's answered in time is saved.
20. Closing quiet connections never gets a machine's job held for silence.

## Other rules
- A job sews its design file as it was when it was added or last reloaded. An edit alone doesn't reach it.
- Beside a carriage return, white space is whatever a blank line may have, which includes no-break and zero-width spaces.
- A job has begun, for good, once its machine has reported it past stitch 0, or has followed an outstanding batch with any report but stitch 0 of its design. The first counts even before the job has started, or in a design that a reload has just taken from it. A batch is outstanding once it's saved, even if a pause or a shutdown then keeps it from going out.
- A `reload` also treats a job as begun for as long as it has a batch outstanding or is being wound.
- After the lines of the jobs that take a corrected design, each one that can't gets `job 1 (rose) has begun, so it keeps its old design`, which isn't a refusal. If none takes it, the reload is refused with `can't reload rose: job 1 has begun`, which names the first.
- A job on a machine that takes a corrected design is loaded again, and its thread has to be confirmed again. A held one stays held. If it had started, the design is only loaded or wound over stitch 0 of one that the job had before, and an idle machine still has to be wound.
- A job whose copy is damaged or missing doesn't have the file's exact contents. If the file is its design, a `reload` mends the copy and prints the job's line, even if it has begun.
- The prompt only says "Hoop the garment" while the job's furthest checkpoint is 0.
- A job stays on its machine, even if that machine is down or taken off the list. To sew it elsewhere, cancel it and add it again.
- A new job replaces whatever its machine had loaded, though nothing is sewn until its first thread is confirmed. But if the machine has another job of the same number, from an earlier state folder, the new one is held, and has to be canceled and added again.
- A report of exactly the end of the outstanding batch is its acknowledgement, even on a new connection. Any other place but the saved checkpoint holds the job, even one inside that batch.
- There's no way to accept a machine's own position after a disagreement. The operator winds the job, puts the machine back by hand at the stitch that the job is held at, or cancels the job.
- If a held job's machine comes back at the end of its batch, the hold is printed again with that stitch. It keeps its first reason, and still needs a `retry`.
- A confirmed thread stays confirmed through a dropped connection or a restart, so sewing resumes by itself. A hold or a wind clears the confirmation.
- A refused `pause` or `wind` gives the first reason that applies: there's no such job, it's finished, it hasn't started, it's already held (`pause`), it has to be paused first (`wind`), or the stitch is too high, however many digits it has. A job has started once its machine has acknowledged its design outside a hold.
- An outstanding batch doesn't count toward the furthest checkpoint until it's acknowledged.
- A job that's being wound is held for the usual reason if its machine has another job or design, or another machine answers. Any wrong answer from its own machine to the `wind` request itself holds it with "the machine didn't wind to stitch N".
- The answer to a `wind` request for a stitch that has since been replaced is taken as a `status` answer would be. If the operator has named that same stitch again by then, it completes the wind.
- A `wind` to the stitch that the job is already being wound to shows the job again.
- A hold drops a wind, but can't call back a request that has gone out. The hoop may then have moved, so a `retry` finds a disagreement, and the job has to be wound again.
- A `retry`, `wind` or `cancel` of a held job doesn't wait for a silent machine's next try. If that machine has failed eight times in a row, one more failure holds the job again.
- A job is also held if the spooler's copy of its design is damaged, can't be read or has other thread changes than the saved job.
- When a machine's own answer holds its job, the spooler connects again at once, and doesn't wait for the next poll.
- A machine has 10 s to accept a connection, whatever `--timeout` says.
- A run of failures ends at any report that moves the job's checkpoint forward, at the second answer since the last failure, or when any `status` but a connection's first finds it closed or reset. A job that's already held still needs its `retry`. Failures after the eighth aren't printed, and the count starts again at a restart.
- `quit` waits for a batch even if its job has since been paused or canceled. It doesn't wait for the answer to a `status`, `load` or `wind`, or finish sending a line that's only partly sent. If the wait ends in a failure, nothing more is printed, and the exit code is as usual.
- If a save fails, the spooler stops, and doesn't sew what it can't record. It refuses to start on a state file that can't be read or breaks the rules, or on a state folder that another spooler is using.
- jobs.json has no checksum, so that it can be mended by hand.
- jobs.json is damaged if any part of it is missing or null, except a job's `confirmed_at`, which is only written while a thread is confirmed, its `wound_from`, which is its furthest checkpoint, and is only written while the job is behind that, its `is_begun`, which is only written while a job that has begun has a furthest checkpoint of 0, and its `replaced`, which is only written from a reload until its machine has the corrected design.
- If jobs.json is missing, a folder that has a job's copy is refused, even if that job had ended. Only `job-N.copy` counts, with N written as the spooler writes it, so `job-02.copy` doesn't. In any other folder, the start saves an empty jobs.json.
- A refused start exits with 1, prints nothing on standard output, and changes no file.
- Finished and canceled jobs aren't kept, and their numbers aren't used again. So `pause` and `wind` only say that a job is finished until its machine next reports.
- With no `--machines`, the spooler only takes commands, so a script can fill the queue while no other spooler is running.
