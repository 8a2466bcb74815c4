# Notes

## What must always hold
1. A machine only sews on from a checkpoint that it acknowledged, so no stitch is skipped, and none is sewn twice unless the operator winds the job back.
2. A checkpoint is never past the furthest stitch that the job's machine has acknowledged sewing. Except over a batch, it only moves to the stitch that the operator last named, and only once the machine has acknowledged that in the job's own design.
3. A machine is only sent stitches if the design that it has loaded is exactly the job's.
4. Any disagreement holds the job, and nothing more of it is sewn until the operator says so. A machine that's yet to be wound may be idle, or anywhere in the job's design. One that's at stitch 0 of a design that a reload took from the job doesn't disagree.
5. After a thread change, a pause or a wind, no new batch is sent until the operator has confirmed the thread, whatever happens to the connection or the spooler.
6. A machine that's waiting, held or silent doesn't stop the others.
7. A job is never held for silence if its checkpoint moves forward between each failure and the next. Nor is it held because its machine closes quiet connections, within README.md's limit about a slow disk.
8. On shutdown, nothing more is sent. After `quit`, a batch that's answered in time is saved.
9. A shutdown or a kill loses no job and no progress, and sends no job to two machines. Pauses, winds, the furthest checkpoint and a reload that has been printed all survive it. If a kill cuts a reload short, typing it again completes it.
10. A kill or a power cut never leaves a state folder that's refused.
11. A start never forgets a job, ends a hold or removes a copy because jobs.json, or a part of it that's always written, is missing.
12. A reload never loses, renumbers or reorders a job, and never changes one that was added under another name.
13. A checkpoint past stitch 0 is never carried over to another design. Within README.md's two limits about a first batch, a job whose machine may have sewn any of it never takes another design, even after a kill.
14. A design has the same stitches and thread changes with a leading byte-order mark as without it.

## Other rules

### Jobs
- A job stays on its machine even if that machine is down or taken off the list. To sew it elsewhere, cancel it and add it again.
- A new job replaces whatever its machine had loaded. But if the machine has another job of the same number, from an earlier state folder, the new one is held. Unless the machine becomes idle, that job has to be canceled and added again.
- A job only starts if its machine acknowledges its design outside a hold.
- A batch is outstanding once it's saved, even if a pause or a shutdown then keeps it from going out.
- The prompt only says "Hoop the garment" while the job's furthest checkpoint is 0.
- Finished and canceled jobs aren't kept, so `pause` and `wind` only say that a job is finished until its machine next reports.
- With no `--machines`, the spooler only takes commands, so a script can fill the queue while no other spooler is running.

### Holds and winds
- There's no way to accept a machine's own position after a disagreement, even one inside the outstanding batch. The operator winds the job, puts the machine back by hand at the stitch that the job is held at, or cancels the job.
- If a held job's machine comes back at the end of its batch, the hold is printed again with that stitch. It keeps its first reason, and still needs a `retry`.
- A job is held if the spooler's copy of its design is damaged, can't be read or has other thread changes than the saved job.
- A refused `pause` or `wind` gives the first reason that applies: there's no such job, it's finished, it hasn't started, it's already held (`pause`), it has to be paused first (`wind`), or the stitch is too high, however many digits it has.
- Any wrong answer from a job's own machine to the `wind` request itself holds the job with "the machine didn't wind to stitch N".
- The answer to a `wind` request for a stitch that has since been replaced is taken as a `status` answer would be. If the operator has named that same stitch again by then, it completes the wind.
- A `wind` to the stitch that the job is already being wound to shows the job again.
- A hold can't call back a `wind` request that has gone out. The hoop may then have moved, so a `retry` finds a disagreement, and the job has to be wound again.

### Designs and reloads
- A job sews its design file as it was when it was added or last reloaded. An edit alone doesn't reach it.
- Beside a carriage return, white space is whatever a blank line may have, which includes no-break and zero-width spaces.
- A report past stitch 0 begins a job even before it has started, or in a design that a reload has just taken from it.
- After the lines of the jobs that take a corrected design, each one that can't gets `job 1 (rose) has begun, so it keeps its old design`, which isn't a refusal. If none takes it, the reload is refused with `can't reload rose: job 1 has begun`, which names the first. A job that has a batch outstanding or is being wound gets the same words.
- If a job had started before it took a corrected design, that's only loaded or wound over stitch 0 of one that the job had before, and an idle machine has to be wound.
- If a job's copy is damaged or missing, and the file is its design, a `reload` mends the copy and prints the job's line, even if the job has begun.

### Connections
- A machine has 10 s to accept a connection, whatever `--timeout` says.
- A run of failures ends at any report that moves the job's checkpoint forward, at the second answer since the last failure, or when any `status` but a connection's first finds it closed or reset. Failures after the eighth aren't printed, and the count starts again at a restart.
- A `retry`, `wind` or `cancel` of a held job doesn't wait for a silent machine's next try. If that machine has failed eight times in a row, one more failure holds the job again.
- When a machine's own answer holds its job, the spooler doesn't wait for the next poll before it connects again.
- `quit` waits for a batch even if its job has since been paused or canceled. It doesn't wait for the answer to a `status`, `load` or `wind`, or finish sending a line that's only partly sent. If the wait ends in a failure, that isn't printed, and doesn't change the exit code.

### The state folder
- If a save fails, the spooler stops, and doesn't sew what it can't record.
- A start is refused if another spooler is using the folder. Any refused start exits with 1, prints nothing on standard output, and changes no file.
- jobs.json is damaged if any part of it is missing or null, except these parts of a job:
  - `confirmed_at` is only written while a thread is confirmed.
  - `wound_from` is its furthest checkpoint, and is only written while the job is behind that.
  - `is_begun` is only written while a job that has begun has a furthest checkpoint of 0.
  - `replaced` is only written from a reload until its machine has the corrected design.
- If jobs.json is missing, any job's copy gets the folder refused, even if that job had ended. Only `job-N.copy` counts, with N written as the spooler writes it, so `job-02.copy` doesn't. In any other folder, the start saves an empty jobs.json.
