// When a job is taken, begins and goes on.
part of hearing

// A job only waits if it needs the operator or is finished, or the operator has quit.
pub spec fn JobHearing.never_waits_needlessly(self, now: Job, next: Request?) -> Bool {
  if next is none { may_wait(now, @has_quit) }
}

spec fn may_wait(job: Job, has_quit: Bool) -> Bool {
  job.status() is :needs_thread(_) | :held(_) | :finished or (has_quit and job.status() is :sewing)
}

// A job begins just when its machine reports it past stitch 0, in any design that it may have, or
// follows a batch with anything but stitch 0 of its design.
pub spec fn JobHearing.begins_just_when_it_may_be_sewn(self, now: Job) -> Bool {
  is_past_start = @report.checkpoint is some(at)
    and at.job == @was.order.id
    and at.sewn > 0
    and (at.digest == @was.order.outline.digest or (@was.replaced else []).has(at.digest))
  leaves_batch_in_doubt = @was.sent > 0 and not @was.is_reported_at(@report, 0)
  now.has_begun()
    == (@was.has_begun()
      or (@report.machine == now.machine and (is_past_start or leaves_batch_in_doubt)))
}

// Stitches that were sent are never forgotten, unless their machine says that it sewed none.
pub spec fn JobHearing.remembers_sent_stitches(self, now: Job) -> Bool {
  if @was.sent > 0 and not @was.is_reported_at(@report, 0) { now.has_begun() or now.sent > 0 }
}

pub spec fn ShopHearing.free_machine_takes_oldest_order(self, now: Shop) -> Bool {
  is_free = @was.jobs.all(job => job.machine != @machine or job.status() is :finished)
  if is_free and @report.machine == @machine and @was.queue.size > 0 {
    now.queue == @was.queue[1..]
      and now.jobs.any(job => job.machine == @machine and job.order == @was.queue[0])
  } else {
    now.queue == @was.queue
  }
}

// A machine only waits if its job can't go on.
pub spec fn ShopHearing.never_waits_needlessly(self, now: Shop, next: Request?) -> Bool {
  every job in now.jobs {
    if job.machine == @machine and next is none { may_wait(job, @has_quit) }
  }
}

// A machine's count rises just when it acknowledges a batch or a wind forward, and never by a
// change of job.
pub spec fn ShopHearing.count_rises_just_with_progress(self, now: Shop) -> Bool {
  (now.sewn_on(@machine) > @was.sewn_on(@machine)) == any was in @was.jobs {
    was.machine == @machine
      and if was.status() is :winding(stitch) and was.is_wound_by(@report, @asked) {
        was.sewn < stitch
      } else {
        was.sewn < was.sent and was.is_reported_at(@report, was.sent)
      }
  }
}

// Nothing that one machine says changes another's job.
pub spec fn ShopHearing.leaves_other_jobs_alone(self, now: Shop) -> Bool {
  every job in @was.jobs { job.machine == @machine or now.jobs.has(job) }
}
