// The connection to one machine. Each machine has a task of its own, which sends one request at a
// time and waits for its answer.
import json { Json }
import net
import streams
import tasks
import ./design { Design, Stitch, Word }
import ./failure_run { FailureRun }
import ./job { BatchSize, Status }
import ./protocol { Checkpoint, Report, Request }
import ./screen { say }
import ./shift { Shift }
import ./shop { Shop }
import ./store { Saved, Store }

// How often a machine that has nothing to do is asked for a report.
const poll_interval = 10s
const max_report_bytes = 1024

pub data Machine is Json { name: Word, host: net.Host, port: net.Port }
pub data Pace { batch_size: BatchSize, timeout: Duration }

// How a connection failed. `is_closed` means that the machine closed or reset it.
type Dropped { reason: Text, is_closed: Bool = false }

// Why a connection was given up.
type Ending =
  | shutdown
  // The machine hung up while there was nothing to send it, as it's free to.
  | closed_while_quiet
  // The machine's answer held its job. It may have been an earlier request's answer, and then so
  // would each one after it on this connection.
  | maybe_out_of_step
  | failed(reason: Text)

// What came of a report. `has_moved` means that the checkpoint went forward.
type Outcome { next: Request?, has_moved: Bool, is_new_hold: Bool }

type Link {
  store: read Store,
  machine: read Machine,
  pace: Pace,
  // The design that the last batch or wind came from.
  design: Design? = none,
  failures: FailureRun = FailureRun.new(),
}

// Feeds the machine until the spooler shuts down, and fails only if progress can't be saved.
pub fn run(store: Store, machine: Machine, pace: Pace) {
  var link = Link { store, machine, pace }
  shift.until_over(machine.name, () => {
    while not is_shutting_down() {
      ending = link.connect_and_feed() catch Dropped { reason, .. } { Ending.failed(reason) }
      match ending {
        :shutdown => return
        :closed_while_quiet => link.failures.note_quiet_close()
        :maybe_out_of_step => {}  // This is no failure, so the next connection follows at once.
        :failed(reason) => if not is_shutting_down() { link.back_off(reason) }
      }
    }
  })
}

fn Link.back_off(edit self, reason: Str) {
  // A machine's silence never holds another machine's job, or passes for a disagreement.
  claim before Shop.hold(shop, id, why) {
    why is :unreachable
      and shop.jobs.any(job => job.order.id == id and job.machine == (old @machine).name)
  }

  name = @machine.name
  @failures.note_failure()
  if @failures.retry_notice() is some(notice) { say("{name}: {reason}; {notice}") }
  if @failures.should_hold_job() {
    @store.change((edit shop) => if shop.job_on(name)?.order.id is some(id) {
      shop.hold(id, :unreachable)
    })
  }

  // If the operator ends a hold, they needn't wait for the delay. A pause may begin one during it.
  var was_held = false
  _ = store.changed.wait_until(@failures.retry_delay(), () => {
    is_held = Saved.is_held(name)
    was_held = was_held or is_held
    was_held and not is_held
  })
}

// Whether a signal or a `quit` has come. Both have to be looked for, since a signal cancels this
// task, but a `quit` leaves it running if it has a batch out. This yields, since neither is noticed
// until other tasks have run. `Shift.has_quit` is asked by itself in the two places where a signal
// needs no check.
fn is_shutting_down() -> Bool { not tasks.yield_now() or Shift.has_quit() }

// A report that changed nothing needs no save.
spec fn is_last_report_saved() -> Bool {
  last Shop.hear(now) returned _
    and ((last Store.save(_, saved) returned _ and saved == now)
      or (last Saved.get returned was and was == now))
}

// Sends requests on one connection, and returns why it was given up, or fails with `Dropped`.
fn Link.connect_and_feed(edit self) -> Ending {
  claim before net.connect(host, port) {
    host == (old @machine).host and port == (old @machine).port
  }

  // The shop is told just what this machine was asked and what it answered, and only once.
  claim before Shop.hear(_, machine, report, asked, batch_size, has_quit) {
    machine == (old @machine).name
      and batch_size == (old @pace).batch_size
      and last Shift.has_quit returned latest
      and latest == has_quit
      and last Link.ask returned answer
      and answer == report
      and last Link.line_for(_, request) returned some(_)
      and request == asked
      and after Shop.hear returned _ { Link.ask returned _ }
  }

  // Whether the operator has quit is asked afresh after each answer.
  claim before Shop.hear(_, _, _, _, _, _) {
    after Link.ask returned _ { Shift.has_quit returned _ }
  }

  // Anything but `status` is what the shop last returned, and is only sent once.
  claim before Link.line_for(_, request) {
    request is :status
      or (last Shop.hear returned some(next)
        and next == request
        and after Link.ask returned _ { Shop.hear returned _ })
  }

  // By then, the shop that returned it is on the disk.
  claim before Link.line_for(_, request) { request is :status or is_last_report_saved() }

  // What goes out is that request's line.
  claim before Link.ask(_, _, _, _, line) {
    last Link.line_for returned some(made)
      and made == line
      and after Link.ask returned _ { Link.line_for returned _ }
  }

  // Nothing is sent without checking for a shutdown after the last save and the last read.
  claim before Link.ask(_, _, _, _, _) {
    last is_shutting_down returned false
      and after Shop.hear returned _ { is_shutting_down returned false }
      and after Store.read_copy returned _ { is_shutting_down returned false }
  }

  connection = net.connect(@machine.host, @machine.port) catch e { fail Dropped { reason: "{e}" } }

  var lines = streams.LineReader.new_fail_fast(max_report_bytes)
  var request = Request.status, is_first_request = true
  while not is_shutting_down() {
    invariant request is :status or is_last_report_saved()

    line = @line_for(request) else {
      request = :status
      continue
    }

    report = @ask(connection, edit lines, request, line) catch dropped {
      was_quiet = request is :status and not is_first_request
      if was_quiet and dropped.is_closed { return :closed_while_quiet }
      fail dropped
    }

    is_first_request = false
    outcome = @take_report(report, request)
    if outcome.is_new_hold { return :maybe_out_of_step }

    // After a wait, the machine is asked where it is before it's sent anything.
    if outcome.next is none { @wait_for_work() }
    request = outcome.next else :status
  }

  :shutdown
}

// Another machine's report is saved too, since it holds the job, but it counts as a failure.
fn Link.take_report(edit self, report: Report, asked: Request) -> Outcome {
  if report.machine != @machine.name {
    _ = @save_report(report, asked)
    fail Dropped { reason: "the machine at its address is {report.machine}" }
  }

  if @failures.is_silent() { say("{@machine.name}: answering again") }
  outcome = @save_report(report, asked)
  @failures.note_answer(outcome.has_moved)
  outcome
}

fn Link.save_report(self, report: Report, asked: Request) -> Outcome {
  name = @machine.name
  @store.change((edit shop) => {
    (sewn, was_held) = (shop.sewn_on(name), shop.is_held(name))

    // After a `quit`, a batch would never be sent, so it mustn't be saved as outstanding. A signal
    // can't be seen from here, since nothing cancels a change.
    next = shop.hear(name, report, asked, @pace.batch_size, has_quit: Shift.has_quit())
    Outcome {
      next,
      has_moved: shop.sewn_on(name) > sewn,
      is_new_hold: shop.is_held(name) and not was_held,
    }
  })
}

// Waits until a report would move something on, or the next poll is due.
fn Link.wait_for_work(self) {
  // A signal would cut this wait short, but a `quit` that has waited for a batch wouldn't.
  if Shift.has_quit() { return }
  _ = store.changed.wait_until(poll_interval, () => Saved.has_work_for(@machine.name))
}

fn Link.ask(
  self,
  connection: net.Conn,
  edit lines: streams.LineReader,
  request: Request,
  line: Str,
) -> Report {
  claim before net.Conn.add(_, bytes) { bytes == line.bytes and net.Conn.add never called }
  claim if succeeds {
    net.Conn.add returned _ and last protocol.parse_report returned some(result)
  }

  timeout = @pace.timeout
  has_answer = tasks.limit_waits(timeout, () => {
    connection.add(line)

    // A `quit` waits for the answer to a batch whose whole line has gone out, and for no other.
    if request is :sew(_) {
      shift.with_batch_out(@machine.name, () => connection.next_line(edit lines))
    } else {
      connection.next_line(edit lines)
    }
  }) catch e {
    if e.cause is :timed_out { fail Dropped { reason: "no answer in {timeout}" } }
    fail Dropped { reason: "{e}", is_closed: e.cause is :gone }
  }

  if not has_answer {
    fail Dropped { reason: "it closed the connection", is_closed: true }
  }

  protocol.parse_report(lines.line()) else fail Dropped { reason: "its answer isn't a report" }
}

// Returns none if a batch or a wind can't be sent after all.
fn Link.line_for(edit self, request: Request) -> Text? {
  // The stitches come from the design that has just been checked for this request.
  claim if succeeds {
    match request {
      :status => result == "status\n"
      :load(job, digest) => result == "load {job} {digest}\n"
      :sew(batch) => if result is some(line) {
        last Link.prepare(_, at, status) returned true
          and at == batch.start
          and status is :sewing
          and last protocol.sew_line(made_for, stitches) returned made
          and (made_for, made) == (batch, line)
          and @design is some(design)
          and design.outline.digest == at.digest
          and stitches == design.stitches
      }
      :wind(to) => if result is some(line) {
        last Link.prepare(_, at, status) returned true
          and at == to
          and status == :winding(to.sewn)
          and last protocol.wind_line(made_for, stitches) returned made
          and (made_for, made) == (to, line)
          and @design is some(design)
          and design.outline.digest == at.digest
          and stitches == design.stitches
      }
    }
  }

  match request {
    :status => protocol.status_line
    :load(job, digest) => protocol.load_line(job, digest)
    :sew(batch) if @prepare(batch.start, :sewing) => protocol.sew_line(batch, @stitches())
    :wind(to) if @prepare(to, :winding(to.sewn)) => protocol.wind_line(to, @stitches())
    :sew(_) | :wind(_) => none
  }
}

fn Link.stitches(self) -> [Stitch] { (@design else panic("it has been prepared")).stitches }

// Gets the design that a request names ready. Returns false if the request mustn't be sent, as when
// its job no longer has this status.
fn Link.prepare(edit self, at: Checkpoint, status: Status) -> Bool {
  // It's the design that the request names, whichever one was cached before.
  claim if succeeds and result { @design?.outline.digest == at.digest }

  // After any read, the machine still has a job with this status, whose thread changes are the
  // design's.
  claim if succeeds and result {
    last Saved.get returned shop
      and shop.jobs.any(
        job => job.machine == @machine.name
          and job.order.outline == @design?.outline
          and job.status() == status
      )
      and after Store.read_copy returned _ { Saved.get called }
  }

  // A request that a reload has overtaken isn't taken for a damaged copy.
  claim before Store.change(_) {
    last Saved.get returned shop
      and shop.jobs.any(
        job => job.machine == (old @machine).name and job.order.outline.digest == at.digest
      )
  }

  // A read that a shutdown cut short isn't taken for a damaged copy.
  claim before Shop.hold(_, held, _) {
    held == at.job
      and last is_shutting_down returned false
      and after Store.read_copy returned _ { is_shutting_down returned false }
  }

  if @design?.outline.digest != at.digest { @design = @store.read_copy(at.job) }

  // A shutdown may have cut that read short, or the operator may have stopped or reloaded the job
  // by now.
  if is_shutting_down() or Saved.stopping() == at.job { return false }
  shop = Saved.get()
  job = shop.job_on(@machine.name) else return false
  if job.status() != status or job.order.outline.digest != at.digest { return false }
  if @design is some(design) and design.outline == job.order.outline { return true }

  @store.change((edit now) => now.hold(at.job, :damaged_copy))
  false
}
