// The queue, and the jobs that are on machines. This is all that's saved, apart from the designs.
import json { Json }
import ./design { Outline, Word }
import ./hearing { ShopHearing }
import ./job { BatchSize, Hold, Job, Obstacle, Order, is_color_of }
import ./protocol { JobId, Report, Request }

// The fields have no defaults, which would stand in for parts that the saved file has lost.
pub type Shop {
  pub readonly next_id: JobId,
  pub readonly queue: List<Order>,
  pub readonly jobs: List<Job>,
}
  // Ids rise through `jobs` and then `queue`, so no job is in two places. A machine has one job.
  // allow(slow-guard): there are no more jobs than machines.
  claim every i in 0..@jobs.size {
    every j in 0..i {
      @jobs[j].order.id < @jobs[i].order.id and @jobs[j].machine != @jobs[i].machine
    }
  }
  // allow(slow-guard): it's tested once at each start, on a queue that was typed in.
  claim every i in 0..@queue.size {
    every j in 0..i { @queue[j].id < @queue[i].id }
  }
  // allow(slow-guard): there are no more jobs than machines.
  claim every job in @jobs {
    every order in @queue { job.order.id < order.id }
  }
  claim every job in @jobs { job.order.id < @next_id }
  claim every order in @queue { order.id < @next_id }
  // A job only leaves if it's canceled or finished, and it never moves to another machine.
  // `reload` changes orders, so it has its own claims for this and the other rules that match them.
  claim every method except [cancel, reload] {
    every order in old @queue { @queue.has(order) or @jobs.any(job => job.order == order) }
  }
  claim every method except [cancel, reload] {
    every was in old @jobs {
      was.status() is :finished
        or @jobs.any(
          job => job.order == was.order
            and job.machine == was.machine
            and job.furthest() == max(was.furthest(), job.sewn)
            and (job.sewn >= was.sewn or was.status() == :winding(job.sewn))
        )
    }
  }
  // No garment gets two designs: a job that has begun keeps its order for as long as it's here.
  claim every method {
    every was in old @jobs {
      every job in @jobs {
        if job.order.id == was.order.id and was.has_begun() {
          job.has_begun() and job.order == was.order
        }
      }
    }
  }
  // Only a machine's report moves a checkpoint.
  claim every method except [hear, reload] {
    every job in @jobs {
      (old @jobs).any(
        was => was.order == job.order and was.sewn == job.sewn and was.sent >= job.sent
      )
    }
  }
  // A job's number is never used again.
  claim every method { @next_id >= old @next_id }
  // Only the operator names a stitch to wind to.
  claim every method except [wind] {
    every job in @jobs {
      job.status() is not :winding(_)
        or (old @jobs).any(was => was.order == job.order and was.status() == job.status())
    }
  }
  // Only the operator confirms a thread, or ends a hold.
  claim every method except [confirm_thread] {
    every job in @jobs {
      job.confirmed_at is none
        or (old @jobs).any(was => was.order == job.order and was.confirmed_at == job.confirmed_at)
    }
  }
  claim every method except [release, wind, cancel, reload] {
    every was in old @jobs {
      if was.status() is :held(_) {
        @jobs.any(job => job.order == was.order and job.status() == was.status())
      }
    }
  }

pub Shop is Json

pub fn Shop.new() -> Shop { Shop { next_id: 1, queue: [], jobs: [] } }

pub fn Shop.size(self) -> Int { @queue.size + @jobs.size }

pub fn Shop.has(self, id: JobId) -> Bool {
  @queue.any(order => order.id == id) or @jobs.any(job => job.order.id == id)
}

pub fn Shop.job_on(self, machine: Str) -> read Job? {
  @jobs.first_where(job => job.machine == machine)
}

// The unfinished jobs that were added under exactly this name, in order of number.
pub fn Shop.unfinished(self, name: Str) -> List<Order> {
  claim every order: Order {
    result.has(order)
      == (order.name == name
        and (@queue.has(order)
          or @jobs.any(job => job.order == order and job.status() is not :finished)))
  }

  on_machines = @jobs.filter(job => job.status() is not :finished).map(job => job.order)
  (on_machines + @queue).filter(order => order.name == name)
}

pub fn Shop.has_design(self, id: JobId, digest: Str) -> Bool {
  claim every job in @jobs {
    if job.order.id == id { result == (job.order.outline.digest == digest) }
  }

  claim every order in @queue {
    if order.id == id { result == (order.outline.digest == digest) }
  }

  claim if result { @has(id) }

  @queue.any(order => order.id == id and order.outline.digest == digest)
    or @jobs.any(job => job.order.id == id and job.order.outline.digest == digest)
}

// The checkpoint of this machine's job, or 0 if it has none.
pub fn Shop.sewn_on(self, machine: Str) -> Size { @job_on(machine)?.sewn else 0 }

pub fn Shop.is_held(self, machine: Str) -> Bool { @job_on(machine)?.status() is some(:held(_)) }

fn Shop.find_job_on(self, machine: Str) -> Size? { @jobs.find_where(job => job.machine == machine) }

fn Shop.find_job(self, id: JobId) -> Size? { @jobs.find_where(job => job.order.id == id) }

pub fn Shop.add(edit self, name: Str, outline: Outline) -> JobId {
  claim not (old self).has(result)
  claim result >= old @next_id
  claim @queue == old @queue + [Order { id: result, name, outline }] and @jobs == old @jobs

  id = @next_id
  @next_id = id.checked_add(1) else panic("no shop adds 2^63 jobs")
  @queue.push(Order { id, name, outline })
  id
}

// Gives this design to the jobs that were added under this name, except those that are tied to the
// one that they have, because they have begun, have a batch outstanding or are being wound.
pub fn Shop.reload(edit self, name: Str, outline: Outline) {
  // No job is lost, renumbered or reordered, and only those of this name change.
  claim @next_id == old @next_id and @queue.size == old @queue.size and @jobs.size == old @jobs.size
  claim every i, was in old @queue {
    @queue[i]
      == if was.name == name and was.outline.digest != outline.digest {
        Order { ..was, outline }
      } else {
        was
      }
  }

  claim every i, was in old @jobs {
    if was.order.name == name { was.is_reloaded_as(@jobs[i], outline) } else { @jobs[i] == was }
  }

  // No garment is spoiled. Progress is never lost or carried over to another design, no hold ends,
  // and a thread that was confirmed for one design never starts another.
  claim every i, was in old @jobs {
    (@jobs[i].sewn, @jobs[i].sent, @jobs[i].furthest()) == (was.sewn, was.sent, was.furthest())
      and (was.status() is not :held(_) or @jobs[i].status() == was.status())
      and (@jobs[i] == was
        or (was.furthest() == 0 and was.sent == 0 and @jobs[i].confirmed_at is none))
  }

  for edit job in @jobs {
    if job.order.name == name { job.reload(outline) }
  }

  for edit order in @queue {
    if order.name == name and order.outline.digest != outline.digest { order.outline = outline }
  }
}

// Whether a report from this machine would move anything on.
pub fn Shop.has_work_for(self, machine: Str) -> Bool {
  claim every job in @jobs {
    if job.machine == machine { result == (job.status() is not :needs_thread(_) | :held(_)) }
  }

  claim if @jobs.all(job => job.machine != machine) { result == (@queue.size > 0) }

  job = @job_on(machine) else return not @queue.is_empty()
  job.status() is not :needs_thread(_) | :held(_)
}

// Takes a machine's answer to `asked`, and returns what to send it next, if anything. A free
// machine gets the oldest order.
pub fn Shop.hear(
  edit self,
  machine: Word,
  report: Report,
  asked: Request,
  batch_size: BatchSize,
  has_quit: Bool = false,
) -> Request? {
  // src/hearing/ has these rules in full, with a file for each topic.
  spec heard = ShopHearing { was: old self, machine, report, asked, has_quit }

  // Batches
  claim heard.batch_is_for_own_job(result)
  claim heard.batch_is_recorded(self, result)
  claim heard.skips_no_stitch(self)
  claim heard.settles_batch(self, result)

  // Winds
  claim heard.wind_is_for_own_job(self, result)
  claim heard.only_answer_completes_wind(self, result)

  // Loads
  claim heard.load_is_for_own_job(self, result)

  // Holds
  claim heard.disagreement_holds_started_job(self, result)
  claim heard.unsewn_batch_holds_job(self)

  // Progress
  claim heard.free_machine_takes_oldest_order(self)
  claim heard.never_waits_needlessly(self, result)
  claim heard.count_rises_just_with_progress(self)
  claim heard.leaves_other_jobs_alone(self)

  // A finished job stays until now, so that it's saved and shown as finished first.
  if @find_job_on(machine) is some(at) and @jobs[at].status() is :finished { @jobs.remove(at) }

  if @find_job_on(machine) is none and report.machine == machine and not @queue.is_empty() {
    @jobs.push(Job.new(@queue.remove(0), machine))
  }

  at = try @find_job_on(machine)
  @jobs[at].hear(report, asked, batch_size, has_quit)
}

// Whether the two shops are the same, but for the state of the jobs on machines.
spec fn has_same_orders(was: Shop, now: Shop) -> Bool {
  now.next_id == was.next_id and now.queue == was.queue and now.jobs.size == was.jobs.size
}

// Returns false unless this machine's job is waiting for this color.
pub fn Shop.confirm_thread(edit self, machine: Str, color: Str) -> Bool {
  claim result == any job in old @jobs {
    job.machine == machine and job.status() is :needs_thread(needed) and needed == color
  }

  // It only changes that machine's job, and only if this is the color of the job's next stitch.
  claim has_same_orders(old self, self) and every i, was in old @jobs {
    if result and was.machine == machine {
      is_color_of(was.order.outline, was.sewn, color)
        and @jobs[i].confirmed_at == was.sewn
        and @jobs[i].status() is :sewing
    } else {
      @jobs[i] == was
    }
  }

  at = @find_job_on(machine) else return false
  @jobs[at].confirm_thread(color)
}

// Does nothing if the job has finished or been canceled.
pub fn Shop.hold(edit self, id: JobId, reason: Hold) {
  claim has_same_orders(old self, self) and every i, was in old @jobs {
    if was.order.id == id and was.status() is not :finished | :held(_) {
      @jobs[i].status() == :held(reason)
        and @jobs[i].confirmed_at is none
        and (reason is not :unreachable or @jobs[i].sent == was.sent)
    } else {
      @jobs[i] == was
    }
  }

  if @find_job(id) is some(at) and @jobs[at].status() is not :finished { @jobs[at].hold(reason) }
}

// Why a job that isn't on a machine can't be paused or wound.
fn Shop.obstacle_off_machine(self, id: JobId) -> Obstacle {
  if @has(id) { :not_started } else { :no_job }
}

// Returns none once the job is paused.
pub fn Shop.pause(edit self, id: JobId) -> Obstacle? {
  claim (result is none) == any job in old @jobs { job.order.id == id and job.can_be_paused() }
  claim has_same_orders(old self, self) and every i, was in old @jobs {
    if result is none and was.order.id == id {
      @jobs[i].status() == :held(:paused)
        and @jobs[i].confirmed_at is none
        and @jobs[i].sent == was.sent
    } else {
      @jobs[i] == was
    }
  }

  at = @find_job(id) else return @obstacle_off_machine(id)
  @jobs[at].pause()
}

// Returns none once the job is being wound to this stitch.
pub fn Shop.wind(edit self, id: JobId, stitch: Size) -> Obstacle? {
  claim (result is none)
    == any job in old @jobs { job.order.id == id and job.can_be_wound_to(stitch) }
  claim has_same_orders(old self, self) and every i, was in old @jobs {
    if result is none and was.order.id == id {
      @jobs[i].status() == :winding(stitch)
        and @jobs[i].confirmed_at is none
        and @jobs[i].sent == was.sent
    } else {
      @jobs[i] == was
    }
  }

  at = @find_job(id) else return @obstacle_off_machine(id)
  @jobs[at].wind(stitch)
}

// Returns false unless that job is held.
pub fn Shop.release(edit self, id: JobId) -> Bool {
  claim result == any job in old @jobs { job.order.id == id and job.status() is :held(_) }
  claim has_same_orders(old self, self) and every i, was in old @jobs {
    if result and was.order.id == id { @jobs[i].status() is :rechecking } else { @jobs[i] == was }
  }

  at = @find_job(id) else return false
  @jobs[at].release()
}

// Returns false if there's no such job.
pub fn Shop.cancel(edit self, id: JobId) -> Bool {
  claim result == (old self).has(id) and not @has(id)
  claim every order in old @queue { order.id == id or @queue.has(order) }
  claim every job in old @jobs { job.order.id == id or @jobs.has(job) }

  if @find_job(id) is some(at) {
    @jobs.remove(at)
  } else {
    @queue.remove(@queue.find_where(order => order.id == id) else return false)
  }

  true
}
