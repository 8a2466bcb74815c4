// The operator's shift, which ends at `quit` or the end of the input. Unlike a signal, that lets
// each machine finish the batch that it has.
import tasks
import ./screen { say }

pub shared port Shift = State { has_quit, end, begin_batch, end_batch, has_batch_out }

const ended = tasks.Notify.new()

// `sewing` has the machines that have a batch out on an open connection.
pub type State { has_ended: Bool = false, sewing: Set<Text> = Set() }

// The batch is out until this is dropped.
pub unique type BatchOut { machine: Text } cleanup Shift.end_batch(machine)

pub fn new() -> State { State {} }

fn State.has_quit(self) -> Bool { @has_ended }

fn State.end(edit self) {
  @has_ended = true
  ended.wake_all()
}

fn State.begin_batch(edit self, machine: Str) -> BatchOut {
  @sewing.add(machine)
  BatchOut { machine }
}

fn State.end_batch(edit self, machine: Str) { @sewing.swap_remove(machine) }

fn State.has_batch_out(self, machine: Str) -> Bool { @sewing.has(machine) }

// Until `wait_for_answer` ends, this machine has a batch out, so a `quit` doesn't cancel its feed.
pub fn with_batch_out<R: Owned, E>(machine: Str, wait_for_answer: fn() -> R fails E) -> R {
  _out_until_return = Shift.begin_batch(machine)
  wait_for_answer()
}

// Runs `feed`, and cancels it when the shift ends. But if the machine has a batch out by then,
// `feed` is left to return by itself.
pub fn until_over<E>(machine: Str, feed: fn() fails E) {
  tasks.cancel_when(feed, () => {
    if ended.wait_until(forever, () => Shift.has_quit()) and Shift.has_batch_out(machine) {
      say("{machine}: waiting for it to finish its batch")
      _ = tasks.sleep(forever)
    }
  })
}
