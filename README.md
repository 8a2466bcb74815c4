# Embroidery job spooler
Feeds a queue of designs to several embroidery machines at once. It waits for the operator at each thread change, retries silent machines, and resumes a job only from a checkpoint that its machine acknowledged in the same design.

## Running it
Build it with `stet release -o out/spooler`. To try it on two pretend machines:

    python3 demo/machine.py left 7001 > /dev/null &
    python3 demo/machine.py right 7002 > /dev/null &
    out/spooler --designs demo/designs --state tmp/state --machines demo/machines.json

Type `add rose`, and follow the prompts.

**Warning: starting the spooler can start a machine.** A job whose thread was confirmed before a shutdown resumes by itself, without asking, even the next morning. **A start can also move a hoop,** since a wind that wasn't completed is sent again. Before you start the spooler, see that each machine is clear, and still has its garment and its thread.

| Command | What it does |
|-|-|
| `add FILE` | Queues a design from the designs folder. The next free machine takes the oldest job |
| `reload FILE` | Gives a corrected design to the jobs that were added under that name and haven't begun. They keep their numbers, machines and places in the queue |
| `thread MACHINE COLOR` | Confirms the thread that a machine is waiting for. For a new job, hoop the garment first |
| `pause JOB` | Holds a job. Its machine finishes the batch that it has, which still counts |
| `wind JOB STITCH` | Moves a job's checkpoint and its machine's hoop, and then asks for the thread. The job has to be held, waiting for a thread or already being wound |
| `retry JOB` | Checks a held job again. If the machine now agrees, it asks for the thread and carries on |
| `cancel JOB` | Drops a job. Its machine finishes the batch that it has, and gets no more |
| `status`, `help` | Lists the jobs, or the commands |
| `quit` | Sends nothing more, waits for the batches that are out, and shuts down. So does the end of the input |

**Warning: type each `thread` only once.** It doesn't name the job. If you repeat it after the job has ended, and the machine's next job begins in that color, it starts that job on the garment that's still in the hoop.

To save a garment after a broken thread or an empty bobbin, type `pause 1`, and then `wind 1 1100` to sew again from stitch 1100. A machine that has lost power is put back the same way. STITCH can be anything from 0 to the furthest checkpoint that the job has reached, short of the design's end, so going too far back can be undone. Any hold drops a wind that isn't complete, and leaves the checkpoint where it was.

To correct a design, edit its file and type `reload rose`. **A job that has begun sewing keeps its old design,** and the spooler says so, since its checkpoint means nothing in another. Finish it, or cancel it and add it again. That includes a job whose machine stopped or lost power inside its first batch, even after a wind to stitch 0. A job that's waiting on a machine is loaded again and asks for its thread again, and a held one stays held. If a kill or a failed save cuts a reload short, type it again. Until you do, a job may show the corrected design but be held for a damaged copy, and then needs a `retry` too.

A `quit` waits for each batch until it's answered, its connection fails or it times out. The next start asks about any that wasn't answered. **Ctrl-C, SIGTERM and SIGHUP don't wait, even after a `quit`, and that can cost a batch.** If the machine finishes it and is then switched off, nothing shows that it was sewn, so the job can only go on by being wound back to sew it again.

`--batch` sets the stitches in a batch (100), and `--timeout` how long a machine has to answer or to sew one (1m). A machine that fails is tried again after 1, 2, 4, 8, 16 and 32 seconds, and then every minute. At the eighth failure in a row, its job is held. Progress starts the count again, so a machine that's late with every batch still finishes. A machine may close a quiet connection. If the `status` after a wait finds it closed, the spooler connects again at once, and that's no failure.

The exit code is 1 if the state can't be read or saved or the output is closed, 2 for a wrong option or list of machines, and 3 if a piped command was refused.

The state folder has jobs.json, and a copy of each job's design, named `job-N.copy`. A start is refused if jobs.json is damaged or incomplete, or if it's missing while a copy is there. Put it back, or use another folder.

**Warning: an old backup of jobs.json opens, and loses all that has happened since.**
- Jobs that were added since are forgotten, their copies are removed, and their numbers are used again.
- Each job goes back to its old checkpoint. If its machine has moved on, it's held, and can't be wound past the furthest checkpoint in the backup.
- Later pauses, holds and winds are lost. A job may resume on a thread that was confirmed back then, and a wind that was under way moves the hoop again.
- Jobs that were reloaded since go back to their old design, but their copies don't, so they can't be sewn until they're reloaded again.
- Jobs that were queued are queued again, even if they have since begun. Those that have since finished or been canceled come back without their copies, so they can't be sewn. Cancel them.

## Limits
- **An earlier spooler's state folder can't always show that a job has begun.** Those spoolers kept no record of a first batch that was cut short, unless the job is still held at another stitch. Any other such job looks like one that was never sewn, so it takes a `reload` unless its machine reports it past stitch 0 first.
- **A job hasn't begun if its first batch is answered with stitch 0.** That answer could be a repeat of the one before, while the machine is in fact sewing. The spooler asks again at once, and the job has begun as soon as the machine says so. But a `reload` that's typed before then, or after the machine loses power in that batch, still changes the design.
- **A batch that finds its connection closed counts as a failure,** even if the spooler was slow to send it. So a job is held for silence if a slow disk delays one batch past its machine's limit for a quiet connection on eight tries in a row.

## Design files
A design has a `thread COLOR` line before each run of stitches, an `X Y` line for each stitch, and `end` as its last line, as in demo/designs/rose. Coordinates are in tenths of a millimeter, from -32768 to 32767. A color or a machine's name is one word. Blank lines and lines that start with `#` are skipped, and so is one UTF-8 byte-order mark at the very start of the file. Lines end with a line feed. One that has a carriage return inside it, with more than white space on both sides, is refused, and a job's copy that has such a line counts as damaged.

## Machine messages
The spooler connects by TCP, with no authentication, so keep the machines on the shop's own network. It sends one line at a time, and waits for one line in answer.

| Request | The machine |
|-|-|
| `status` | Only answers. This opens each connection, and is sent every 10 s while there's nothing to sew |
| `load JOB DIGEST` | Starts that job at stitch 0. After a reload, it's sent again with the new DIGEST. DIGEST is the SHA-256 of the whole design file, with any byte-order mark |
| `sew JOB DIGEST FROM X,Y X,Y …` | Sews the stitches, if it's at stitch FROM of that job and design |
| `wind JOB DIGEST STITCH X,Y` | Takes that job and design, moves its hoop to X,Y without sewing, and reports that it's at STITCH. X,Y is the next stitch to sew |

The answer is `NAME at JOB DIGEST SEWN`, or `NAME idle` if it has no design or has lost its place. SEWN has to be the true count, which a wind sets to its STITCH. A machine answers only once it has stopped sewing, and ignores both an unfinished line and any connection but its newest.

After a machine's own answer holds its job, the next request goes on a new connection, in case the answers are out of step. **A repeated answer can still cost a batch.** It's taken for that batch's answer, so the job is held with "the machine didn't sew its last batch", and the wind that gets it going has the batch sewn again.

## What's proved
A job's *checkpoint* is the stitch that it would carry on from. A batch is *outstanding* until its machine says what became of it. A job has *started* once its machine has acknowledged its design, even if nothing is sewn yet.

**Where a machine sews** (src/job.stet and src/shop.stet)
- A batch starts exactly where the job's own machine has just said that it is, with that job and that design's digest loaded.
- The checkpoint only moves when the machine reports the end of the outstanding batch, or completes a wind.
- No stitch is skipped: a job only passes its furthest checkpoint when its machine acknowledges a batch, and that furthest checkpoint is never lowered.
- A started job is held if a report names another machine, job, design or stitch, or if a batch is answered but not sewn. Winding and reloading make the exceptions given below.
- A held job gets no design, stitches or wind until it's retried or wound.
- If a job is held for silence, a pause or another machine's answer, its outstanding batch can still count. Its own machine's next report decides, even during the hold: the batch counts if the machine is at its end, and is otherwise forgotten.
- A machine that reconnects at its checkpoint, or at the end of its batch, isn't held for that.

**Pausing and winding**
- A job can be paused just when it has started, and is neither finished nor held. It can be wound just when it has started and is held, waiting for a thread or being wound, and then to any stitch of its design up to its furthest checkpoint. A refused command changes no job.
- A wind is only sent once the job's own machine has reported that it's idle or anywhere in that job and design, and no batch is outstanding. A report of another machine, job or design holds the job.
- A wind is only complete when the machine answers that it's at the stitch last named, in the job's own design. Any other answer to that wind holds the job. A hold drops the wind.
- A pause or a wind clears the thread's confirmation, so no batch follows until there's a new one.

**Reloading**
- A reload never loses, renumbers or reorders a job, moves it to another machine or ends its hold, and never changes one that was added under another name.
- A job of that name takes the design unless it has it already, has begun, has a batch outstanding or is being wound.
- A report makes a job *begun* just when it's from the job's own machine, and puts the job past stitch 0, or follows a batch with anything but stitch 0 of its design. A job that has begun stays so, and never takes another design.
- A job on a machine that takes the design loses its thread's confirmation. It gets no batch until its machine has reported stitch 0 of the corrected design, and a thread has then been confirmed. Until that report, a machine that's still at stitch 0 of the old design isn't held for it, and can be loaded or wound.
- A reload only replaces a job's copy once jobs.json says that the job has the corrected design. Each job that it reports as corrected has its new copy safely on the disk. It's only tested that no job's copy is missed, and that typing it again completes a reload that was cut short.

**Threads**
- No batch has a stitch past a thread change that hasn't been confirmed.
- The color that a job waits for is its next stitch's, even partway through a color, and no other is accepted.
- A confirmation lasts until the next change, a hold or a reload that changes the job, and no longer.

**Jobs**
- A free machine takes the oldest job. A job that's neither held, finished nor waiting for a thread gets its next request when its machine reports. But a report that's dealt with after a `quit` starts no batch.
- A job is on at most one machine, never moves to another, and only leaves when it's finished or canceled. Its number isn't used again.
- A report, a hold, `thread`, `pause`, `wind`, `retry` and `cancel` each change only the job that they're about. Only the operator's commands confirm a thread, name a stitch to wind to, end a hold or drop an unfinished job.

**What's sent** (src/link.stet, src/protocol.stet and src/design.stet)
- A machine is only sent `status`, or the request that the rules gave for its last report. That's sent at most once, and only after it has been saved. Reading a report's words is only tested.
- A batch's line has exactly that batch's stitches, in order, from a design that has the batch's digest and the job's thread changes. A wind's line has its next stitch, from such a design. This holds because the design is checked before each batch or wind.
- Once its design has been read, a batch is only sent if the saved job is still sewing, and a wind if it's still being wound to that stitch.
- A design has the stitches and thread changes of its file's lines, in order, once a leading byte-order mark is left out. It has the whole file's digest. Reading a single line of the file is only tested, and so is that a good file is accepted.
- Before each request, and after any save or read of a design, there's a check for a shutdown. That the check notices one is only tested.

**What's saved** (src/store.stet)
- A change to the jobs only takes effect once it's safely on the disk, and a new job's copy of its design is saved before the job is.
- A job's copy is only removed once the job has left jobs.json, and no other file is removed with it.
- A start has the jobs that were read from jobs.json. It only begins afresh if that file is missing and the folder has no job's copy. Either way, it saves jobs.json before it goes on.
- A start that's refused for a damaged or missing jobs.json saves nothing, and removes no copy.

The proofs say what may be sent and saved, and not that the spooler ever gets round to it. So it's only tested that a typed command is read correctly, carried out and saved, and that the right prompt or answer is printed. Most proofs are about calls that aren't canceled, and they trust Stet's libraries. A release also proves that the program's own code can only panic at a written `panic` or an overflowing count.

## What's tested
The rest is only tested: that jobs do get sewn, what's printed, the 10 s poll, timeouts, retries and the count of failures, when a connection is replaced, shutdown and restart, that a `quit` waits for each batch, that a kill or a power cut never leaves a folder that's refused, that a pause or a cancel stops the batches as soon as the commands before it are done, that changes from several machines take turns, and that a waiting, held or silent machine doesn't stop the others. The tests run the whole program against simulated machines that fail at any stitch that's skipped, repeated without a wind, wrongly threaded, or from another design than its job's or its garment's, through dropped connections, kills, power cuts and disk faults.

Seven scripts run the built program over real sockets. test/two_machines.py sews two designs of a million stitches, test/wind.py winds one of two million after its machine has lost power, test/reload.py kills a reload of twelve large jobs and types it again, test/shutdown.py shuts down while a large design is being parsed, test/connections.py closes connections, repeats an answer and quits during a batch of a million, test/large_add.py sews while one is being added, and test/paused_screen.py sews while nobody reads the output.

## What's checked as it runs
At each start, the saved state is checked for missing parts and against the rules. It has no checksum, so that it can be mended by hand, and damage that passes those checks isn't noticed. A job's design, as it was read from its copy, is checked against the job's digest and thread changes before each batch or wind. Nothing can check that a machine's count is true, or that the operator put on the thread that they confirmed.
