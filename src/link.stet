// The connection to one machine. Each machine has a task of its own, which sends one request at a
// time and waits for its answer.
import json { Json }
import net
import streams
import tasks
import ./design { Design, Word }
import ./job { BatchSize }
import ./protocol { Batch, Report, Request }
import ./screen { say }
import ./store { Saved, Store }

// How often a machine that has nothing to do is asked for a report.
const poll_interval = 10s
const reconnect_delay = 1s
const max_report_bytes = 1024

pub data Machine is Json { name: Word, host: net.Host, port: net.Port }
pub data Pace { batch_size: BatchSize, timeout: Duration }

// Why a connection was given up.
type Dropped { reason: Text }

type Link {
  store: read Store,
  machine: read Machine,
  pace: Pace,
  // The design that the last batch came from.
  design: Design? = none,
}

// Feeds the machine until the task is canceled, and fails only if progress can't be saved.
pub fn run(store: Store, machine: Machine, pace: Pace) {
  var link = Link { store, machine, pace }
  while not tasks.is_canceled() {
    link.connect_and_feed() catch Dropped { reason } {
      if tasks.is_canceled() { return }
      say("{machine.name}: {reason}")
      _ = tasks.sleep(reconnect_delay)
    }
  }
}

fn Link.connect_and_feed(edit self) {
  connection = net.connect(@machine.host, @machine.port) catch e { fail Dropped { reason: "{e}" } }

  var lines = streams.LineReader.new_fail_fast(max_report_bytes)
  var request = Request.status
  while not tasks.is_canceled() {
    line = @line_for(request) else {
      request = :status
      continue
    }

    report = ask(connection, edit lines, line, @pace.timeout)
    next = @store.change((edit shop) => shop.hear(@machine.name, report, request, @pace.batch_size))
    if report.machine != @machine.name {
      fail Dropped { reason: "the machine at its address is {report.machine}" }
    }

    // After a wait, the machine is asked where it is before it's sent anything.
    if next is none {
      _ = store.changed.wait_until(poll_interval, () => Saved.has_work_for(@machine.name))
    }

    request = next else :status
  }
}

fn ask(
  connection: net.Conn,
  edit lines: streams.LineReader,
  line: Str,
  timeout: Duration,
) -> Report {
  has_answer = tasks.limit_waits(timeout, () => {
    connection.add(line)
    connection.next_line(edit lines)
  }) catch e {
    fail Dropped { reason: if e.cause is :timed_out { "no answer in {timeout}" } else { "{e}" } }
  }

  if not has_answer { fail Dropped { reason: "it closed the connection" } }
  protocol.parse_report(lines.line()) else fail Dropped { reason: "its answer isn't a report" }
}

// Returns none if a batch can't be sent after all.
fn Link.line_for(edit self, request: Request) -> Text? {
  match request {
    :status => protocol.status_line
    :load(job, digest) => protocol.load_line(job, digest)
    :sew(batch) => @line_for_batch(batch)
  }
}

fn Link.line_for_batch(edit self, batch: Batch) -> Text? {
  id = batch.start.job
  if @design?.outline.digest != batch.start.digest { @design = @store.read_copy(id) }

  // A shutdown may have cut that read short, or the operator may have canceled the job during it.
  if tasks.is_canceled() { return none }
  shop = Saved.get()
  job = try shop.job_on(@machine.name)

  if @design is some(design) and design.outline == job.order.outline {
    return protocol.sew_line(batch, design.stitches)
  }

  @store.change((edit now) => now.hold(id, :damaged_copy))
  none
}
