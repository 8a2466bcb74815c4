// When a design is loaded, and when a job counts as having it.
part of hearing

// A load is of this job's design, on its own machine. Unless it brings a correction, the machine
// neither has the job nor has just been asked to load it.
pub spec fn JobHearing.load_is_of_own_design(self, now: Job, next: Request?) -> Bool {
  if next is some(:load(job, digest)) {
    job == now.order.id
      and digest == now.order.outline.digest
      and @report.machine == now.machine
      and (@needs_correcting()
        or (@report.checkpoint?.job != job
          and not (@asked is :load(earlier, _) and earlier == job)))
  }
}

pub spec fn JobHearing.only_agreement_starts_job(self, now: Job) -> Bool {
  if not @agrees() { now.has_started() == @was.has_started() }
}

// A job that has started stays so, and its design is never loaded over. The exception is a
// corrected design, which is loaded over the one that it replaced.
pub spec fn JobHearing.started_job_is_not_loaded_again(self, now: Job, next: Request?) -> Bool {
  if @was.has_started() {
    now.has_started() and (next is not some(:load(_, _)) or @needs_correcting())
  }
}

pub spec fn JobHearing.correction_is_loaded(self, now: Job, next: Request?) -> Bool {
  if @needs_correcting() { next is some(:load(_, _)) and now.status() is :loading }
}

// A reloaded job waits until its machine has said that it's at stitch 0 of the corrected design.
pub spec fn JobHearing.correction_is_awaited(self, now: Job) -> Bool {
  now.replaced == @was.replaced or (now.replaced is none and @was.is_reported_at(@report, 0))
}

// A load is for this machine's own job, which hasn't started or is being corrected.
pub spec fn ShopHearing.load_is_for_own_job(self, now: Shop, next: Request?) -> Bool {
  if next is some(:load(id, digest)) {
    @report.machine == @machine and any job in now.jobs {
      job.machine == @machine
        and job.order.id == id
        and job.order.outline.digest == digest
        and (not job.has_started() or job.is_reported_in_replaced(@report))
    }
  }
}
