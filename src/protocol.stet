// What the spooler and a machine say to each other. The machine answers each request with one
// report, so a report is both an acknowledgement and a statement of where it is.
import ./design { Stitch, Word }

pub type JobId = Int where it >= 1

// How many stitches a machine has sewn, and in which design.
pub data Checkpoint { job: JobId, digest: Word, sewn: Size }

// There's no checkpoint if the machine has no design loaded.
pub data Report { machine: Word, checkpoint: Checkpoint? }

// The stitches from `start`, up to but not including number `to`.
pub data Batch { start: Checkpoint, to: Size }

// `wind` asks the machine to take that job and design, and move to that stitch without sewing.
pub type Request = status | load(job: JobId, digest: Word) | sew(Batch) | wind(Checkpoint)

pub const status_line = "status\n"

pub fn load_line(job: JobId, digest: Word) -> Text { "load {job} {digest}\n" }

// A batch is one line, so a machine can tell if it was cut short. It names the checkpoint that it
// follows, so a machine can refuse it if anything has changed since its report.
pub fn sew_line(batch: Batch, stitches: [Stitch]) -> Text {
  // The line has each of the batch's stitches once, in order, and no others.
  spec start = batch.start
  claim result.bytes
    == "sew {start.job} {start.digest} {start.sewn}".bytes
      + stitches[start.sewn..batch.to].flat_map(stitch => " {stitch.x},{stitch.y}".bytes)
      + "\n".bytes

  var line = "sew {batch.start.job} {batch.start.digest} {batch.start.sewn}"
  if not (batch.start.sewn <= batch.to <= stitches.size) { panic("a batch is within its design") }
  for stitch in stitches[batch.start.sewn..batch.to] { line.add(" {stitch.x},{stitch.y}") }
  line + "\n"
}

// The line has the next stitch to sew, which is where the hoop has to go.
pub fn wind_line(to: Checkpoint, stitches: [Stitch]) -> Text {
  claim to.sewn < stitches.size
    and result
      == "wind {to.job} {to.digest} {to.sewn} {stitches[to.sewn].x},{stitches[to.sewn].y}\n"

  stitch = stitches.get(to.sewn) else panic("a wind is within its design")
  "wind {to.job} {to.digest} {to.sewn} {stitch.x},{stitch.y}\n"
}

// Reads "NAME idle" or "NAME at JOB DIGEST SEWN".
pub fn parse_report(line: [u8]) -> Report? {
  text = try line.utf8()
  match text.words().list() {
    [name, "idle"] => Report { machine: try Word.of(name), checkpoint: none }
    [name, "at", job, digest, sewn] => {
      checkpoint = Checkpoint {
        job: try parse_job_id(job),
        digest: try Word.of(digest),
        sewn: try Size.of(try sewn.parse_digits(10)),
      }

      Report { machine: try Word.of(name), checkpoint }
    }
    else => none
  }
}

pub fn parse_job_id(word: Str) -> JobId? { JobId.of(try word.parse_digits(10)) }
