# Embroidery job spooler
Feeds a queue of designs to several embroidery machines at once. It waits for the operator at each thread change, retries silent machines, and resumes a job only from a checkpoint that its machine acknowledged in the same design.

## Running it
Build it with `stet release -o out/spooler`. To try it on two pretend machines:

    python3 demo/machine.py left 7001 > /dev/null &
    python3 demo/machine.py right 7002 > /dev/null &
    out/spooler --designs demo/designs --state tmp/state --machines demo/machines.json

Type `add rose`, and follow the prompts.

| Command | What it does |
|-|-|
| `add FILE` | Queues a design from the designs folder. The next free machine takes the oldest job |
| `thread MACHINE COLOR` | Confirms the thread that a machine is waiting for. At stitch 0, hoop the garment first |
| `retry JOB` | Checks a held job again. If the machine now agrees, it asks for the thread and carries on |
| `cancel JOB` | Drops a job. Its machine still finishes the batch that it has |
| `status`, `help` | Lists the jobs, or the commands |
| `quit` | Shuts down, as do the end of the input, Ctrl-C, SIGTERM and SIGHUP |

`--batch` sets the stitches in a batch (100), and `--timeout` how long a machine has to answer or to sew one (1m). A machine that fails is tried again after 1, 2, 4, 8, 16 and 32 seconds, and then every minute. At the eighth failure in a row, its job is held.

The exit code is 1 if the state can't be read or saved or the output is closed, 2 for a wrong option or list of machines, and 3 if a piped command was refused.

## Design files
A design has a `thread COLOR` line before each run of stitches, an `X Y` line for each stitch, and `end` as its last line, as in demo/designs/rose. Coordinates are in tenths of a millimeter, from -32768 to 32767. A color or a machine's name is one word. Blank lines and lines that start with `#` are skipped.

## Machine messages
The spooler connects by TCP, with no authentication, so keep the machines on the shop's own network. It sends one line at a time, and waits for one line in answer.

| Request | The machine |
|-|-|
| `status` | Only answers. This opens each connection, and is sent every 10 s while there's nothing to sew |
| `load JOB DIGEST` | Starts that job at stitch 0. DIGEST is the SHA-256 of the design file |
| `sew JOB DIGEST FROM X,Y X,Y …` | Sews the stitches, if it's at stitch FROM of that job and design |

The answer is `NAME at JOB DIGEST SEWN`, or `NAME idle` if it has no design or has lost its place. SEWN has to be the true count. A machine answers only once it has stopped sewing, and ignores both an unfinished line and any connection but its newest.

## What's proved
About the rules, in src/job.stet and src/shop.stet:
- A batch starts exactly where the job's own machine has just said that it is, with that job and that design's digest loaded.
- The checkpoint only moves when the machine reports the end of the outstanding batch.
- Once the design is loaded, a report of another machine, job, design or stitch holds the job. A held job gets nothing until it's released.
- No batch has a stitch past a thread change that hasn't been confirmed, and only a confirmation clears that wait.
- A job that's neither held, finished nor waiting for a thread gets its next request when its machine reports, and one machine's report never changes another's job.
- A job is on at most one machine, never moves to another, and only leaves when it's finished or canceled.

Also, the shop in memory only changes after it has been saved, and the program's own code can only panic at a written `panic` or an overflowing count.

## What's tested
The rest is only tested: reading designs and reports, which color is asked for, putting the right stitches in a batch, the console, timeouts and retries, shutdown, and that a waiting or silent machine doesn't stop the others. The tests run the whole program against simulated machines that fail at any skipped, repeated or wrongly threaded stitch, through dropped connections, kills, power cuts and disk faults. test/two_machines.py sews two designs of a million stitches over real sockets.

The saved state is checked against the rules at each start, and a job's copy of its design is checked against its digest when it's read.
