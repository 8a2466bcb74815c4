// One machine's failures in a row: what each of them leads to, and when the run ends. A run lasts
// across connections.
import backoff

const first_retry_delay = 1s
const max_retry_delay = 1m

// After this many failures in a row the job is held, so that a machine that comes back hours later
// doesn't start sewing with nobody beside it. The machine is still retried.
const max_failures = 8

pub type FailureRun { count: Int = 0, has_answered_since_failure: Bool = false }

pub fn FailureRun.new() -> FailureRun { FailureRun {} }

pub fn FailureRun.note_failure(edit self) {
  @count += 1
  @has_answered_since_failure = false
}

// The run ends at an answer that moves the checkpoint forward, or at a second answer. A first one
// that moves nothing isn't enough, since a machine may give that and then go silent every time.
pub fn FailureRun.note_answer(edit self, has_moved: Bool) {
  if has_moved or @has_answered_since_failure { @count = 0 }
  @has_answered_since_failure = true
}

// It also ends if the machine closes a quiet connection, since such a machine may never get to give
// a second answer on one.
pub fn FailureRun.note_quiet_close(edit self) { @count = 0 }

// Whether the machine has failed, and hasn't answered since.
pub fn FailureRun.is_silent(self) -> Bool { @count > 0 and not @has_answered_since_failure }

pub fn FailureRun.should_hold_job(self) -> Bool { @count >= max_failures }

pub fn FailureRun.retry_delay(self) -> Duration {
  backoff.delay_after(@count, first_retry_delay, max_retry_delay)
}

// What to tell the operator after a failure, if anything. Reporting every failure of a machine
// that's switched off would bury the other machines' news.
pub fn FailureRun.retry_notice(self) -> Text? {
  if @count < max_failures {
    "trying again in {@retry_delay()}"
  } else if @count == max_failures {
    "trying again every {@retry_delay()}"
  } else {
    none
  }
}
