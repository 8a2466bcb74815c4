// What the operator reads. Lines wait in a queue, so a paused terminal never holds up a machine.
import io
import printf
import queue
import system
import tasks
import ./design { Outline }
import ./job { Hold, Job, Order }
import ./shop { Shop }

pub shared port Screen = queue.Queue<Text> { handle }

fn lines(take request: queue.Request<Text>) -> queue.Response<Text> { Screen.handle(request) }

pub fn new() -> queue.Queue<Text> { queue.Queue<Text>.new(system.no_limit) }

pub fn say(line: Str) {
  if not queue.try_put(lines, printf.replace_control_chars(line)) {
    panic("the screen has no limit, and is closed last")
  }
}

// Runs `work`, and prints all that it says, even after a cancel. If printing fails, `work` is
// canceled, since nobody would see that a thread needs changing.
pub fn while_printing<R: Owned>(work: fn() -> R fails io.Error) -> R {
  (result, _) = tasks.all(
    () => {
      outcome = work() catch e {
        queue.close(lines)
        fail e
      }

      queue.close(lines)
      outcome
    },
    () => tasks.uncanceled(forever, () => {
      while queue.pop(lines) is :ok(line) { io.write_stdout("{line}\n") }
    }),
  )
  result
}

pub fn stitch_count(outline: Outline) -> Text { outline.size.with_noun("stitch", "stitches") }

pub fn show_order(order: Order) {
  say("job {order.id} ({order.name}) is queued, with {stitch_count(order.outline)}")
}

pub fn show_job(job: Job) {
  place = "at stitch {job.sewn} of {job.order.outline.size}"
  state: Text = match job.status() {
    :loading => "is loading"
    :needs_thread(color) => {
      steps = if job.furthest() == 0 {
        "Hoop the garment, thread {color}"
      } else {
        "Thread {color}"
      }

      "is waiting {place}. {steps}, and type: thread {job.machine} {color}"
    }
    :sewing => "is sewing {place}"
    :held(reason) => {
      id = job.order.id
      choices: Text = if job.has_started() { "retry {id}, wind {id} STITCH" } else { "retry {id}" }
      "is HELD {place}: {explain(reason)}. Type {choices} or cancel {id}"
    }
    :rechecking => "will be checked again {place}"
    :winding(stitch) => "is being wound to stitch {stitch} of {job.order.outline.size}"
    :finished => "is finished"
  }

  say("{job.machine}: job {job.order.id} ({job.order.name}) {state}")
}

fn explain(reason: Hold) -> Text {
  match reason {
    :other_machine(name) => "the machine at its address is {name}"
    :no_design => "the machine has no design loaded"
    :other_design => "the machine has another job or design loaded"
    :other_stitch(sewn) => "the machine is at stitch {sewn}"
    :batch_refused => "the machine didn't sew its last batch"
    :damaged_copy => "the spooler's copy of the design is damaged or can't be read"
    :unreachable => "the machine stopped answering"
    :paused => "the operator paused it"
    :wind_refused(stitch) => "the machine didn't wind to stitch {stitch}"
  }
}

pub fn show_shop(shop: Shop) {
  if shop.jobs.is_empty() and shop.queue.is_empty() { say("there are no jobs") }
  for job in shop.jobs { show_job(job) }
  for order in shop.queue { show_order(order) }
}

// Shows the jobs whose status has changed, which leaves out the progress of each batch. A held
// job's progress is shown, since the operator sets the machine by it.
pub fn show_changes(was: Shop, now: Shop) {
  for job in now.jobs {
    earlier = was.jobs.first_where(other => other.order.id == job.order.id)
    has_hold_moved = job.status() is :held(_) and earlier?.sewn != job.sewn
    if earlier?.status() != job.status() or has_hold_moved { show_job(job) }
  }
}
