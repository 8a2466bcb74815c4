# Embroidery job spooler
The spooler is a command that an embroidery shop leaves running. It feeds a queue of designs to several machines at once, a batch of stitches at a time. When a machine needs another thread, the spooler asks the operator for it, while the other machines carry on.

A stitch in the wrong place ruins a garment. So after an interruption, a job only carries on from a stitch that its machine acknowledged in the same design. If the machine and the spooler disagree, the job is held until the operator decides what to do.

## Sewing a rose
This example sews a small rose on each of two pretend machines. It needs `stet` and Python 3, and ports 7001 and 7002 have to be free. Run it in one terminal, from the top of this project.

First build the spooler. That also runs its proofs and tests, so it takes a few minutes.

```sh
stet release -o out/spooler
```

The spooler finds its machines in a list. The example's list is demo/machines.json:

```json
{
  "machines": [
    {"name": "left", "host": "127.0.0.1", "port": 7001},
    {"name": "right", "host": "127.0.0.1", "port": 7002}
  ]
}
```

Start those two machines, and then the spooler.

```sh
python3 demo/machine.py left 7001 > /dev/null & left=$!
python3 demo/machine.py right 7002 > /dev/null & right=$!
sleep 1
out/spooler --designs demo/designs --state tmp/demo --machines demo/machines.json
```

Type each line that's marked with `>` here, without the mark, and wait for its answers before you type the next. Either machine may take the first job, so you may see `left` and `right` swap jobs, but what you type is the same.

```text
there are no jobs
> add rose
job 1 (rose) is queued, with 7 stitches
left: job 1 (rose) is loading
left: job 1 (rose) is waiting at stitch 0 of 7. Hoop the garment, thread red, and type: thread left red
> add rose
job 2 (rose) is queued, with 7 stitches
right: job 2 (rose) is loading
right: job 2 (rose) is waiting at stitch 0 of 7. Hoop the garment, thread red, and type: thread right red
> thread left red
left: job 1 (rose) is sewing at stitch 0 of 7
left: job 1 (rose) is waiting at stitch 5 of 7. Thread green, and type: thread left green
> thread right red
right: job 2 (rose) is sewing at stitch 0 of 7
right: job 2 (rose) is waiting at stitch 5 of 7. Thread green, and type: thread right green
> thread left green
left: job 1 (rose) is sewing at stitch 5 of 7
left: job 1 (rose) is finished
> thread right green
right: job 2 (rose) is sewing at stitch 5 of 7
right: job 2 (rose) is finished
> quit
```

Both roses are finished. Stop the pretend machines, and remove the example's state folder.

```sh
kill $left $right
rm -r tmp/demo
```

## Everyday use

### Starting
**Warning: starting the spooler can start a machine.** A job whose thread was confirmed before a shutdown resumes by itself, without asking, even the next morning. **A start can also move a hoop,** since a wind that wasn't completed is sent again. Before you start the spooler, see that each machine is clear, and still has its garment and its thread.

**Warning: keep the machines on the shop's own network.** The spooler connects to them by TCP, with no authentication.

| Option | What it does |
|-|-|
| `--designs FOLDER` | It names the folder that has the design files. |
| `--state FOLDER` | It names the folder where the queue and each job's progress are kept. Use the same one each time. |
| `--machines FILE` | It names the list of machines. Each has a host, a port and a one-word name of its own, which has to be the name that it answers with. |
| `--batch N` | It sets how many stitches are sent at a time. The default is 100. |
| `--timeout DURATION` | It sets how long a machine has to answer, or to sew a batch. The default is `1m`. |

**Warning: don't move or replace the state folder while it's in use.** A second spooler can then open it, and the jobs that it adds are lost.

### Commands
Each design that you add becomes a numbered *job*. Its *checkpoint* is the stitch that it would carry on from. A job that's *held* gets no more stitches until you retry it or wind it.

| Command | What it does |
|-|-|
| `add FILE` | It queues a design from the designs folder. The next free machine takes the oldest job. |
| `thread MACHINE COLOR` | It confirms the thread that a machine is waiting for. For a new job, hoop the garment first. |
| `pause JOB` | It holds a job. The machine finishes the batch that it has, which still counts. |
| `retry JOB` | It checks a held job again. If the machine now agrees, the job asks for its thread and carries on. |
| `wind JOB STITCH` | It moves a job's checkpoint and its machine's hoop, and then asks for the thread. The job has to be held, waiting for a thread or already being wound. |
| `reload FILE` | It gives a corrected design to the jobs that were added under that name and haven't begun. They keep their numbers, machines and places in the queue. |
| `cancel JOB` | It drops a job. The machine finishes the batch that it has, and gets no more. |
| `status` | It lists the jobs. |
| `help` | It lists the commands. |
| `quit` | It sends nothing more, waits for the batches that are out, and shuts down. The end of the input does the same. |

**Warning: type each `thread` only once.** It doesn't name the job. If you repeat it after the job has ended, and the machine's next job begins in that color, it starts that job on the garment that's still in the hoop.

### Going back over stitches
To save a garment after a broken thread or an empty bobbin, type `pause 1`, and then `wind 1 1100` to sew job 1 again from stitch 1100. You can wind to any stitch from 0 to the furthest checkpoint that the job has reached, short of the design's end, so going too far back can be undone. Any hold drops a wind that isn't complete, and leaves the checkpoint where it was.

### Correcting a design
To correct a design, edit its file and type `reload rose`. A job that's waiting on a machine is loaded again and asks for its thread again, and a held one stays held.

**A job that has begun sewing keeps its old design,** and the spooler says so, since its checkpoint means nothing in another. That includes a job whose machine stopped or lost power inside its first batch, even after a wind to stitch 0. Finish such a job, or cancel it and add it again.

### Stopping
Stop the spooler by typing `quit`. It waits for each batch until that's answered, its connection fails or it times out. The next start asks the machine about any batch that wasn't answered.

**Warning: Ctrl-C, SIGTERM and SIGHUP don't wait, even after a `quit`, and that can cost a batch.** If the machine finishes the batch and is then switched off, nothing shows that it was sewn, so the job can only go on by being wound back to sew it again.

The exit code is 1 if the state can't be read or saved or the output is closed, 2 for a wrong option or list of machines, and 3 if a piped command was refused.

### Design files
A design has a `thread COLOR` line before each run of stitches, an `X Y` line for each stitch, and `end` as its last line. This is demo/designs/rose:

```text
# A red diamond on a green stem.
thread red
0 0
30 30
0 60
-30 30
0 0
thread green
0 -30
0 -60
end
```

Coordinates are in tenths of a millimeter, from -32768 to 32767, and a color is one word. Blank lines and lines that start with `#` are skipped.

A design has to be UTF-8, comments included. One byte-order mark at the very start of the file is skipped. Lines end with a line feed. A line that has a carriage return inside it, with more than white space on both sides, is refused, and a job's copy that has such a line counts as damaged.

## When something goes wrong

### A job is held
The spooler prints why, and what you can type. Put the machine right and type `retry`, or `wind` the job to the stitch that its garment needs, or `cancel` it.
- If the machine has lost power, wind the job to put it back in its place.
- A job that's held for "another job or design loaded" can be wound once its machine is idle, as it is after being switched off and on. If the job hasn't started, the spooler offers no `wind`, so type `retry` then.
- If a kill or a failed save cuts a reload short, type it again. Until you do, a job may show the corrected design but be held for a damaged copy, and it then needs a `retry` too.

### A machine doesn't answer
A machine that fails is tried again after 1, 2, 4, 8, 16 and 32 seconds, and then every minute. At the eighth failure in a row, its job is held. Progress starts the count again, so a machine that's late with every batch still finishes.

A machine may close a quiet connection. If the spooler's next `status` request finds it closed, the spooler connects again at once, and that's no failure.

### A start is refused
The state folder has jobs.json, and a copy of each job's design, named `job-N.copy`. A start is refused if jobs.json is damaged or incomplete, or if it's missing while a copy is there. Put it back, or use another folder.

**Warning: an old backup of jobs.json opens, and loses all that has happened since.**
- Jobs that were added since are forgotten, their copies are removed, and their numbers are used again.
- Each job goes back to its old checkpoint. If its machine has moved on, it's held, and can't be wound past the furthest checkpoint in the backup.
- Later pauses, holds and winds are lost. A job may resume on a thread that was confirmed back then, and a wind that was under way moves the hoop again.
- Jobs that were reloaded since go back to their old design, but their copies don't, so they can't be sewn until they're reloaded again.
- Jobs that were queued are queued again, even if they have since begun. Those that have since finished or been canceled come back without their copies, so they can't be sewn. Cancel them.

## Limits
- **A repeated answer can cost a batch.** If a machine sends an answer twice, the repeat can be taken for the next batch's answer. The job is then held with "the machine didn't sew its last batch", and the wind that gets it going has that batch sewn again.
- **An earlier spooler's state folder can't always show that a job has begun.** Those spoolers kept no record of a first batch that was cut short, unless the job is still held at another stitch. Any other such job looks like one that was never sewn, so it takes a `reload` unless its machine reports it past stitch 0 first.
- **A job hasn't begun if its first batch is answered with stitch 0.** That answer could be a repeat of the one before, while the machine is in fact sewing. The spooler asks again at once, and the job has begun as soon as the machine says so. But a `reload` that's typed before then, or after the machine loses power in that batch, still changes the design.
- **A batch that finds its connection closed counts as a failure,** even if the spooler was slow to send it. So a job is held for silence if a slow disk delays one batch past its machine's limit for a quiet connection on eight tries in a row.
- **Some things can't be checked.** The spooler can't tell whether a machine's count is true, or whether the operator put on the thread that they confirmed.

## Machine messages
You only need this section to connect a new kind of machine, and demo/machine.py is a small example of one. The spooler sends one line at a time, and waits for one line in answer.

| Request | What the machine does |
|-|-|
| `status` | It only answers. This request opens each connection, and is sent every 10 s while there's nothing to sew. |
| `load JOB DIGEST` | It starts that job at stitch 0. DIGEST is the SHA-256 of the whole design file, with any byte-order mark. After a reload, the request is sent again with the new DIGEST. |
| `sew JOB DIGEST FROM X,Y X,Y …` | It sews the stitches, if it's at stitch FROM of that job and design. |
| `wind JOB DIGEST STITCH X,Y` | It takes that job and design, moves its hoop to X,Y without sewing, and reports that it's at STITCH. X,Y is the next stitch to sew. |

The answer is called a *report*. It's `NAME at JOB DIGEST SEWN`, or `NAME idle` if the machine has no design or has lost its place. SEWN has to be the true count, which a wind sets to its STITCH. A machine answers only once it has stopped sewing, and ignores both an unfinished line and any connection but its newest.

After a machine's own answer holds its job, the next request goes on a new connection, in case the answers are out of step.

## What's proved
The spooler is written in Stet, whose compiler proves the rules that are stated in the code, for every input. In short, it's proved that a batch only starts where its machine says that it is, in the job's own design and a confirmed thread, and that each change is saved before it takes effect. It's only tested that jobs do get sewn, and when. `stet prove` checks the proofs.

The full list uses two more terms. A batch is *outstanding* until its machine says what became of it. A job has *started* once its machine has acknowledged its design, even if nothing is sewn yet.

**Where a machine sews** (src/job.stet, src/shop.stet and src/hearing/)
- A batch starts exactly where the job's own machine has just said that it is, with that job and that design's digest loaded.
- The checkpoint only moves when the machine reports the end of the outstanding batch, or completes a wind.
- No stitch is skipped: a job only passes its furthest checkpoint when its machine acknowledges a batch, and that furthest checkpoint is never lowered.
- A started job is held if a report names another machine, job, design or stitch, or if a batch is answered but not sewn. Winding and reloading make the exceptions given below.
- A held job gets no design, stitches or wind until it's retried or wound.
- If a job is held for silence, a pause or another machine's answer, its outstanding batch can still count. Its own machine's next report decides, even during the hold: the batch counts if the machine is at its end, and is otherwise forgotten.
- A machine that reconnects at its checkpoint, or at the end of its batch, isn't held for that.

**Pausing and winding**
- A job can be paused just when it has started, and is neither finished nor held. It can be wound just when it has started and is held, waiting for a thread or being wound, and then to any stitch of its design up to its furthest checkpoint. A refused command changes no job.
- A wind is only sent once the job's own machine has reported that it's idle or anywhere in that job and design, and no batch is outstanding. A report of another machine, job or design holds the job.
- A wind is only complete when the machine answers that it's at the stitch last named, in the job's own design. Any other answer to that wind holds the job. A hold drops the wind.
- A pause or a wind clears the thread's confirmation, so no batch follows until there's a new one.

**Reloading**
- A reload never loses, renumbers or reorders a job, moves it to another machine or ends its hold, and never changes one that was added under another name.
- A job of that name takes the design unless it has it already, has begun, has a batch outstanding or is being wound.
- A report makes a job *begun* just when it's from the job's own machine, and puts the job past stitch 0, or follows a batch with anything but stitch 0 of its design. A job that has begun stays so, and never takes another design.
- A job on a machine that takes the design loses its thread's confirmation. It gets no batch until its machine has reported stitch 0 of the corrected design, and a thread has then been confirmed. Until that report, a machine that's still at stitch 0 of the old design isn't held for it, and can be loaded or wound.
- A reload only replaces a job's copy once jobs.json says that the job has the corrected design. Each job that it reports as corrected has its new copy safely on the disk. It's only tested that no job's copy is missed, and that typing it again completes a reload that was cut short.

**Threads**
- No batch has a stitch past a thread change that hasn't been confirmed.
- The color that a job waits for is its next stitch's, even partway through a color, and no other is accepted.
- A confirmation lasts until the next change, a hold or a reload that changes the job, and no longer.

**Jobs**
- A free machine takes the oldest job. A job that's neither held, finished nor waiting for a thread gets its next request when its machine reports. But a report that's dealt with after a `quit` starts no batch.
- A job is on at most one machine, never moves to another, and only leaves when it's finished or canceled. Its number isn't used again.
- A report, a hold, `thread`, `pause`, `wind`, `retry` and `cancel` each change only the job that they're about. Only the operator's commands confirm a thread, name a stitch to wind to, end a hold or drop an unfinished job.

**What's sent** (src/link.stet, src/protocol.stet and src/design.stet)
- A machine is only sent `status`, or the request that the rules gave for its last report. That's sent at most once, and only after it has been saved. Reading a report's words is only tested.
- A batch's line has exactly that batch's stitches, in order, from a design that has the batch's digest and the job's thread changes. A wind's line has its next stitch, from such a design. This holds because the design is checked before each batch or wind.
- Once its design has been read, a batch is only sent if the saved job is still sewing, and a wind if it's still being wound to that stitch.
- A design has the stitches and thread changes of its file's lines, in order, once a leading byte-order mark is left out. It has the whole file's digest. Reading a single line of the file is only tested, and so is that a good file is accepted.
- Before each request, and after any save or read of a design, there's a check for a shutdown. That the check notices one is only tested.

**What's saved** (src/store.stet)
- A change to the jobs only takes effect once it's safely on the disk, and a new job's copy of its design is saved before the job is.
- A job's copy is only removed once the job has left jobs.json, and no other file is removed with it.
- A start has the jobs that were read from jobs.json. It only begins afresh if that file is missing and the folder has no job's copy. Either way, it saves jobs.json before it goes on.
- A start that's refused for a damaged or missing jobs.json saves nothing, and removes no copy.

The proofs say what may be sent and saved, and not that the spooler ever gets round to it. So it's only tested that a typed command is read correctly, carried out and saved, and that the right prompt or answer is printed. Most proofs are about calls that aren't canceled, and they trust Stet's libraries. A release also proves that the program's own code can only panic at a written `panic` or an overflowing count.

## What's only tested
`stet test --scripts` runs the tests. These things are tested, but not proved:
- Jobs do get sewn, and the right lines are printed.
- The 10 s poll, the timeouts, the retries and the count of failures are as described above, and a connection is replaced when it should be.
- A shutdown and a restart work, and a `quit` waits for each batch.
- A kill or a power cut never leaves a state folder that's refused.
- A pause or a cancel stops the batches as soon as the commands before it are done.
- Changes from several machines take turns, and a waiting, held or silent machine doesn't stop the others.

The tests in src/ run the whole program against simulated machines, through dropped connections, kills, power cuts and disk faults. Those machines fail a test at any stitch that's skipped, repeated without a wind, wrongly threaded, or from another design than its job's or its garment's.

Seven Python scripts run the built program over real sockets, and share their setup in test/harness.py.
- test/two_machines.py sews two designs of a million stitches.
- test/wind.py winds a design of two million stitches after its machine has lost power.
- test/reload.py kills a reload of twelve large jobs, and types it again.
- test/shutdown.py shuts down while a large design is being parsed.
- test/connections.py closes connections, repeats an answer, and quits during a batch of a million stitches.
- test/large_add.py sews while a large design is being added.
- test/paused_screen.py sews while nobody reads the output.

## What's checked as it runs
At each start, the saved state is checked for missing parts and against the rules. It has no checksum, so that it can be mended by hand, and damage that passes those checks isn't noticed. Before each batch or wind, the job's design, as it was read from its copy, is checked against the job's digest and thread changes.
