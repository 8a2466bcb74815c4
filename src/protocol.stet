// What the spooler and a machine say to each other. The machine answers each request with one
// report, so a report is both an acknowledgement and a statement of where it is.
import ./design { Word }

pub type JobId = Int where it >= 1

// How many stitches a machine has sewn, and in which design.
pub data Checkpoint { job: JobId, digest: Word, sewn: Size }

// There's no checkpoint if the machine has no design loaded.
pub data Report { machine: Word, checkpoint: Checkpoint? }

// The stitches from `start`, up to but not including number `to`.
pub data Batch { start: Checkpoint, to: Size }

pub type Request = status | load(job: JobId, digest: Word) | sew(Batch)
