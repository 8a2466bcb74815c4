# Notes

## Open questions
- **Is a repeated acknowledgement a disagreement?** A machine is nearly always partway through a batch when its connection drops or the spooler stops, so its answer is often lost. On reconnecting, it reports where it is. We take that report as its acknowledgement if it's exactly the end of the batch that was outstanding, and resume there. Any other place but the saved checkpoint holds the job, even one inside that batch. The stricter reading, that only the saved checkpoint will do, would hold a job at almost every restart.

## What must always hold
1. A machine only sews on from a checkpoint that it acknowledged, so no stitch is skipped or sewn twice.
2. A machine is only sent stitches if the design that it has loaded is exactly the job's.
3. Any disagreement holds the job, and nothing more of it is sewn until the operator says so.
4. No stitch after a thread change is sent until the operator has confirmed that thread, whatever happens to the connection or the spooler.
5. A machine that's waiting, held or silent doesn't stop the others.
6. On shutdown, sending stops. No job and no progress is lost, and no job goes to two machines.
