import ./design { ThreadChange }

fn at(sewn: Size, machine: Word = "left", job: JobId = 7, digest: Word = "abc") -> Report {
  Report { machine, checkpoint: Checkpoint { job, digest, sewn } }
}

fn idle() -> Report { Report { machine: "left", checkpoint: none } }

fn sew(from: Size, to: Size) -> Request {
  :sew(Batch { start: Checkpoint { job: 7, digest: "abc", sewn: from }, to })
}

// Five red stitches, and then two green ones.
fn new_job() -> Job {
  changes: List<ThreadChange> = [
    ThreadChange { at: 0, color: "red" },
    ThreadChange { at: 5, color: "green" },
  ]
  outline = Outline { digest: "abc", size: 7, changes }
  Job.new(Order { id: 7, name: "rose", outline }, "left")
}

// The machine has acknowledged three stitches, and been sent the last two red ones.
fn job_in_mid_batch() -> Job {
  var job = new_job()
  expect job.hear(idle(), :status, 3) == :load(7, "abc")
  expect job.hear(at(0), :load(7, "abc"), 3) is none
  expect job.confirm_thread("red")
  expect job.hear(at(0), :status, 3) == sew(0, 3)
  expect job.hear(at(3), sew(0, 3), 3) == sew(3, 5)
  job
}

test "a job stops at a thread change until that color is confirmed" {
  var job = job_in_mid_batch()
  expect not job.confirm_thread("green")  // It's too early.
  expect job.hear(at(5), sew(3, 5), 3) is none
  expect job.status() == :needs_thread("green")
  expect not job.confirm_thread("red")
  expect job.hear(at(5), :status, 3) is none

  expect job.confirm_thread("green")
  expect job.hear(at(5), :status, 3) == sew(5, 7)
  expect job.hear(at(7), sew(5, 7), 3) is none
  expect job.status() is :finished
}

test "a batch that never arrived is sent again" {
  var job = job_in_mid_batch()
  expect job.hear(at(3), :status, 3) == sew(3, 5)
}

test "after a quit, a batch's answer counts, but starts no other" {
  var job = waiting_job()
  expect job.confirm_thread("red") and job.hear(at(0), :status, 3) == sew(0, 3)
  expect job.hear(at(3), sew(0, 3), 3, has_quit: true) is none
  expect (job.status(), job.sewn, job.sent) == (:sewing, 3, 3)
}

test "a lost acknowledgement doesn't skip the thread change" {
  var job = job_in_mid_batch()
  expect job.hear(at(5), :status, 3) is none
  expect job.status() == :needs_thread("green")
}

fn status_after(report: Report, asked: Request) -> Status {
  var job = job_in_mid_batch()
  expect job.hear(report, asked, 3) is none and job.sewn == 3
  job.status()
}

test status_after {
  at(2), :status                   => :held(:other_stitch(2))
  at(4), :status                   => :held(:other_stitch(4))
  at(6), :status                   => :held(:other_stitch(6))
  at(3), sew(3, 5)                 => :held(:batch_refused)
  at(3, digest: "abd"), :status    => :held(:other_design)
  at(3, job: 8), :status           => :held(:other_design)
  at(3, machine: "right"), :status => :held(:other_machine("right"))
  idle(), :status                  => :held(:no_design)
}

test "a new job replaces an earlier one, but has to be loaded as asked" {
  var job = new_job()
  expect job.hear(at(9, job: 6), :load(6, "abc"), 3) == :load(7, "abc")
  expect job.hear(at(9, job: 6), :load(7, "abc"), 3) is none
  expect job.status() == :held(:other_design)
}

test "a machine that's already partway through a new job isn't reset" {
  var job = new_job()
  expect job.hear(at(3), :status, 3) is none
  expect job.status() == :held(:other_stitch(3))
}

test "a hold lasts until it's released, the machine agrees and the thread is confirmed again" {
  var job = job_in_mid_batch()
  expect not job.release()
  _ = job.hear(at(4), :status, 3)
  expect job.hear(at(3), :status, 3) is none and job.status() is :held(_)

  // Winding on to the end of the broken batch would leave a gap.
  expect job.release() and not job.confirm_thread("red")
  expect job.hear(at(5), :status, 3) is none and job.status() == :held(:other_stitch(5))

  expect job.release()
  expect job.hear(at(3), :status, 3) is none and job.status() == :needs_thread("red")
  expect job.confirm_thread("red")
  expect job.hear(at(3), :status, 3) == sew(3, 5)
}

test "a job that's retried partway through its second color asks for that color" {
  var job = job_in_mid_batch()
  expect job.hear(at(5), sew(3, 5), 1) is none and job.confirm_thread("green")
  expect job.hear(at(5), :status, 1) == sew(5, 6)
  expect job.hear(at(6), sew(5, 6), 1) == sew(6, 7)
  job.hold(:unreachable)

  expect job.release() and job.hear(at(6), :status, 1) is none
  expect job.status() == :needs_thread("green") and not job.confirm_thread("red")
}

test "each stitch has the color of the latest change, even where a color comes back" {
  changes: List<ThreadChange> = [
    ThreadChange { at: 0, color: "red" },
    ThreadChange { at: 2, color: "green" },
    ThreadChange { at: 3, color: "red" },
    ThreadChange { at: 5, color: "blue" },
  ]
  outline = Outline {
    digest: "abc",
    size: 7,
    changes: each(changes, [changes[0]] + changes[1..].reversed()),
  }

  expect List.filled_by(7, stitch => color_at(outline, stitch)).join(" ")
    == "red red green red red blue blue"
}

test "a batch that was sewn still counts after a hold that says nothing about it" {
  var job = job_in_mid_batch()
  if each(true, false) {
    expect job.hear(at(0, machine: "right"), :status, 3) is none
  } else {
    job.hold(:unreachable)
  }

  expect job.release() and job.hear(at(5), :status, 3) is none
  expect job.status() == :needs_thread("green")
}

fn place_after_hold(report: Report) -> (Size, Size) {
  var job = job_in_mid_batch()
  job.hold(:unreachable)
  expect job.hear(report, :status, 3) is none and job.status() == :held(:unreachable)
  (job.sewn, job.sent)
}

test place_after_hold {
  at(5)                   => (5, 5)
  at(4)                   => (3, 3)
  at(3)                   => (3, 3)
  at(5, digest: "abd")    => (3, 3)
  idle()                  => (3, 3)
  at(5, machine: "right") => (3, 5)
}

test "a job whose last batch is acknowledged during a hold only finishes when it's retried" {
  var job = job_in_mid_batch()
  expect job.hear(at(5), sew(3, 5), 3) is none and job.confirm_thread("green")
  expect job.hear(at(5), :status, 3) == sew(5, 7)
  job.hold(:unreachable)
  expect job.hear(at(7), :status, 3) is none and job.status() is :held(_)
  expect job.release() and job.hear(at(7), :status, 3) is none and job.status() is :finished
}

test "a held job keeps its first reason" {
  var job = job_in_mid_batch()
  _ = job.hear(at(4), :status, 3)
  job.hold(:unreachable)
  expect job.status() == :held(:other_stitch(4))
}

fn wind(stitch: Size) -> Request { :wind(Checkpoint { job: 7, digest: "abc", sewn: stitch }) }

// The last two red stitches are still outstanding.
fn job_being_wound_to(stitch: Size) -> Job {
  var job = job_in_mid_batch()
  expect job.pause() is none and job.wind(stitch) is none
  job
}

fn first_report_of_wind(report: Report) -> (Request?, Status, Size, Size) {
  var job = job_being_wound_to(1)
  next = job.hear(report, each(:status, sew(3, 5)), 3)
  (next, job.status(), job.sewn, job.sent)
}

test first_report_of_wind {
  at(5)                   => (wind(1), :winding(1), 5, 5)
  at(4)                   => (wind(1), :winding(1), 3, 3)
  at(3)                   => (wind(1), :winding(1), 3, 3)
  at(1)                   => (wind(1), :winding(1), 3, 3)
  at(99)                  => (wind(1), :winding(1), 3, 3)
  idle()                  => (wind(1), :winding(1), 3, 3)
  at(5, job: 8)           => (none, :held(:other_design), 3, 3)
  at(5, digest: "abd")    => (none, :held(:other_design), 3, 3)
  at(5, machine: "right") => (none, :held(:other_machine("right")), 3, 5)
}

fn answer_to_wind(report: Report) -> (Status, Size) {
  var job = job_being_wound_to(1)
  expect job.hear(at(5), :status, 3) == wind(1)
  expect job.hear(report, wind(1), 3) is none and job.furthest() == 5
  (job.status(), job.sewn)
}

test answer_to_wind {
  at(1)                   => (:needs_thread("red"), 1)
  at(2)                   => (:held(:wind_refused(1)), 5)
  at(5)                   => (:held(:wind_refused(1)), 5)
  idle()                  => (:held(:wind_refused(1)), 5)
  at(1, job: 8)           => (:held(:wind_refused(1)), 5)
  at(1, digest: "abd")    => (:held(:wind_refused(1)), 5)
  at(1, machine: "right") => (:held(:other_machine("right")), 5)
}

test "only the answer for the stitch last named completes a wind" {
  var job = job_being_wound_to(1)
  expect job.hear(at(5), :status, 3) == wind(1) and job.wind(2) is none
  expect job.hear(each(at(1), at(2), idle()), wind(1), 3) == wind(2) and job.sewn == 5
  expect job.hear(at(2), wind(2), 3) is none and job.sewn == 2
}

test "a hold drops a wind, even one that the machine has carried out" {
  var job = job_being_wound_to(1)
  expect job.hear(at(5), :status, 3) == wind(1)
  job.hold(each(:paused, :unreachable, :damaged_copy))
  expect job.hear(at(1), wind(1), 3) is none and job.sewn == 5
  expect job.release() and job.hear(at(1), :status, 3) is none
  expect job.status() == :held(:other_stitch(1))
}

fn Job.wind_and_answer(edit self, stitch: Size) {
  expect @wind(stitch) is none and @hear(at(@sent), :status, 3) == wind(stitch)
  expect @hear(at(stitch), wind(stitch), 3) is none and @sewn == stitch
}

test "a job can be wound as far as it has ever been, and no further" {
  var job = job_being_wound_to(3)
  expect job.wind(4) == :past(3)  // The outstanding batch may not have been sewn.
  job.wind_and_answer(0)
  expect job.wind(6) == :past(5)

  expect job.confirm_thread("red") and job.hear(at(0), :status, 3) == sew(0, 3)
  expect job.wind(0) == :not_paused and job.pause() is none
  job.wind_and_answer(5)
  expect job.status() == :needs_thread("green") and job.wound_from is none
}

test "a job that's wound back over a thread change stops there again" {
  var job = job_in_mid_batch()
  expect job.hear(at(5), sew(3, 5), 3) is none and job.confirm_thread("green")
  expect job.hear(at(5), :status, 3) == sew(5, 7) and job.pause() is none
  expect job.hear(at(7), sew(5, 7), 3) is none and job.wind(7) == :past(6)

  job.wind_and_answer(4)
  expect not job.confirm_thread("green") and job.confirm_thread("red")
  expect job.hear(at(4), :status, 3) == sew(4, 5)
  expect job.hear(at(5), sew(4, 5), 3) is none and job.status() == :needs_thread("green")
}

fn corrected(digest: Word = "new") -> Outline {
  Outline { digest, size: 2, changes: [ThreadChange { at: 0, color: "gold" }] }
}

// The machine has the design, and hasn't been sent any of it.
fn waiting_job() -> Job {
  var job = new_job()
  expect job.hear(at(0), :load(7, "abc"), 3) is none
  job
}

test "a reloaded job is loaded again, and waits for the corrected design's thread" {
  var job = waiting_job()
  if each(false, true) { expect job.confirm_thread("red") }
  job.reload(corrected())
  expect job.status() is :loading and not job.confirm_thread("gold")
  expect job.wind(0) == :not_paused

  expect job.hear(at(0), :status, 3) == :load(7, "new")
  expect job.hear(at(0, digest: "new"), :load(7, "new"), 3) is none
  expect job.status() == :needs_thread("gold") and job.replaced is none

  // From then on, the old design is like any other.
  expect job.hear(at(0), :status, 3) is none and job.status() == :held(:other_design)
}

fn first_report_after_reload(report: Report, asked: Request) -> (Request?, Status) {
  var job = waiting_job()
  job.reload(corrected("mid"))
  job.reload(corrected())
  next = job.hear(report, asked, 3)
  (next, job.status())
}

test first_report_after_reload {
  at(0), :status                        => (:load(7, "new"), :loading)
  at(0, digest: "mid"), :load(7, "mid") => (:load(7, "new"), :loading)
  at(0, digest: "new"), :status         => (none, :needs_thread("gold"))
  at(0), :load(7, "new")                => (none, :held(:other_design))
  at(1), :status                        => (none, :held(:other_design))
  at(0, digest: "abd"), :status         => (none, :held(:other_design))
  at(0, job: 8), :status                => (none, :held(:other_design))
  at(0, machine: "right"), :status      => (none, :held(:other_machine("right")))
  idle(), :status                       => (none, :held(:no_design))
}

test "a job that's reloaded as it's first loaded gets the corrected design" {
  var job = new_job()
  expect job.hear(idle(), :status, 3) == :load(7, "abc")
  job.reload(corrected())
  (report, asked) = each((at(0), Request.load(7, "abc")), (idle(), Request.status))
  expect job.hear(report, asked, 3) == :load(7, "new")
}

test "a reload that's undone needs no load" {
  var job = waiting_job()
  job.reload(corrected())
  job.reload(new_job().order.outline)
  expect job.hear(at(0), :status, 3) is none and job.status() == :needs_thread("red")
}

test "a reload doesn't end a hold, but a retry or a wind then brings the corrected design" {
  var job = waiting_job()
  expect job.pause() is none
  job.reload(corrected())
  expect job.hear(at(0), :status, 3) is none and job.status() == :held(:paused)

  start = Checkpoint { job: 7, digest: "new", sewn: 0 }
  request: Request = each(:load(7, "new"), :wind(start))
  expect if request is :wind(_) { job.wind(0) is none } else { job.release() }
  expect job.hear(at(0), :status, 3) == request
  expect job.hear(at(0, digest: "new"), request, 3) is none
  expect job.status() == :needs_thread("gold")
}

test "the corrected design isn't put over stitches that came to light after the reload" {
  var job = waiting_job()
  expect job.pause() is none
  job.reload(corrected())
  expect if each(false, true) { job.wind(0) is none } else { job.release() }
  expect job.hear(at(2), :status, 3) is none and job.status() == :held(:other_design)
}

test "a job keeps its design from its first batch on, even if it's back at stitch 0" {
  var job = waiting_job()
  expect job.confirm_thread("red") and job.hear(at(0), :status, 3) == sew(0, 3)
  var tied: List<Job> = [job]
  expect job.hear(at(2), :status, 3) is none and job.status() == :held(:other_stitch(2))
  tied.push(job)
  expect job.wind(0) is none
  tied.push(job)
  job = job_being_wound_to(0)
  job.wind_and_answer(0)
  tied.push(job)

  for was in tied + [job_in_mid_batch()] {
    job = copy was
    job.reload(corrected())
    expect job == was
  }
}

test "a job that has the design already keeps its thread" {
  var job = waiting_job()
  expect job.confirm_thread("red")
  job.reload(new_job().order.outline)
  expect job.status() is :sewing
}

type FirstStitch = Int where 0 <= it <= 3

// What can happen to a job around its first batch. The first five are reports.
type Event =
  | at(FirstStitch)
  | idle
  | other_design(FirstStitch)
  | other_job(FirstStitch)
  | other_machine(FirstStitch)
  | drop
  | silence
  | restart
  | thread
  | pause
  | retry
  | wind

fn Event.report(self) -> Report? {
  match self {
    :at(stitch) => at(stitch)
    :idle => idle()
    :other_design(stitch) => at(stitch, digest: "abd")
    :other_job(stitch) => at(stitch, job: 8)
    :other_machine(stitch) => at(stitch, machine: "right")
    else => none
  }
}

test "whatever has happened, a job takes another design just if it can't have been sewn" (
  events: List<Event>,
) {
  var job = waiting_job(), asked = Request.status, is_batch_out = false, has_begun = false
  opening: List<Event> = each([], [:thread, :at(0)])
  for event in opening + events {
    if event.report() is some(report) {
      if report.machine == "left" {
        if event is :at(1..=3) or (is_batch_out and event is not :at(0)) { has_begun = true }
        is_batch_out = false
      }

      asked = job.hear(report, asked, 3) else :status
      if asked is :sew(_) { is_batch_out = true }
    }

    if event is :drop | :silence | :restart { asked = :status }
    match event {
      :silence => job.hold(:unreachable)
      :restart => job = json.decode<Job>(json.encode(job))
      :thread => _ = job.confirm_thread("red")
      :pause => _ = job.pause()
      :retry => _ = job.release()
      :wind => _ = job.wind(0)
      else => {}
    }

    var reloaded = copy job
    reloaded.reload(corrected())
    expect (reloaded == job) == (has_begun or is_batch_out or job.status() is :winding(_))
  }
}

test "once a batch has counted, the checkpoint is all that's saved to show that a job has begun" {
  var job = waiting_job()
  if each(false, true) {
    _ = job.hear(at(2), :status, 3)
    expect job.is_begun == true and job.release()
    _ = job.hear(at(0), :status, 3)
  }

  expect job.confirm_thread("red")
  batch = job.hear(at(0), :status, 3) else panic("it's sewing")
  _ = job.hear(at(3), batch, 3)
  expect job.has_begun() and not json.encode(job).contains("is_begun")
}
