// What a batch may have in it, and when it counts.
part of hearing

// A batch starts just where this machine says that it is, in exactly this job's design. None starts
// after a quit.
pub spec fn JobHearing.batch_starts_at_report(self, now: Job, next: Request?) -> Bool {
  if next is some(:sew(batch)) {
    @report.machine == now.machine
      and @report.checkpoint == batch.start
      and batch.start.job == now.order.id
      and batch.start.digest == now.order.outline.digest
      and batch.start.sewn == now.sewn
      and batch.to == now.sent
      and not @has_quit
      and now.sewn < now.sent <= now.sewn + @batch_size
  }
}

// No stitch is sent in the wrong thread.
pub spec fn JobHearing.batch_is_in_confirmed_thread(self, now: Job, next: Request?) -> Bool {
  if next is some(:sew(batch)) {
    @was.confirmed_at is some(at)
      and at <= batch.start.sewn
      and every change in now.order.outline.changes { not (at < change.at < batch.to) }
  }
}

// A confirmed thread isn't asked for again until the next change, or a hold.
pub spec fn JobHearing.thread_stays_confirmed(self, now: Job) -> Bool {
  if now.stage is :active
      and every change in now.order.outline.changes { not (@was.sewn < change.at <= now.sewn) } {
    now.confirmed_at == @was.confirmed_at
  }
}

// Unless a wind is completed, no more stitches count as sent without a new batch.
pub spec fn JobHearing.only_batch_counts_as_sent(self, now: Job, next: Request?) -> Bool {
  now.sent <= @was.sent or next is some(:sew(_)) or @completes_wind()
}

// Unless a wind is completed, the checkpoint moves over the outstanding batch if the machine is at
// its end, and otherwise stays.
pub spec fn JobHearing.batch_counts_at_its_end(self, now: Job) -> Bool {
  if not @completes_wind() {
    now.sewn == if @is_at_batch_end() { @was.sent } else { @was.sewn }
  }
}

// The job only reaches new ground when its machine says that it has sewn a batch that began on old
// ground.
pub spec fn JobHearing.skips_no_stitch(self, now: Job) -> Bool {
  now.sewn <= @was.furthest() or (now.sewn == @was.sent and @is_at_batch_end())
}

// Held or not, the machine's first word on a batch is final, so moving the machine afterward can
// neither skip that batch nor have it sewn again.
pub spec fn JobHearing.settles_batch(self, now: Job, next: Request?) -> Bool {
  if @report.machine == now.machine and next is none { now.sent == now.sewn }
}

// A batch is for this machine's own job, from where it says it is, and in a confirmed thread.
pub spec fn ShopHearing.batch_is_for_own_job(self, next: Request?) -> Bool {
  if next is some(:sew(batch)) {
    @report.machine == @machine and @report.checkpoint == batch.start and any job in @was.jobs {
      job.machine == @machine
        and job.order.id == batch.start.job
        and job.order.outline.digest == batch.start.digest
        and job.status() is not :held(_)
        and job.confirmed_at is some(at)
        and every change in job.order.outline.changes { not (at < change.at < batch.to) }
    }
  }
}

// The shop records each batch, so that it's saved before it's sent.
pub spec fn ShopHearing.batch_is_recorded(self, now: Shop, next: Request?) -> Bool {
  if next is some(:sew(batch)) {
    any job in now.jobs {
      job.order.id == batch.start.job and job.sewn == batch.start.sewn and job.sent == batch.to
    }
  }
}

// A job only passes its furthest checkpoint by an acknowledged batch, and a new one starts at 0.
pub spec fn ShopHearing.skips_no_stitch(self, now: Shop) -> Bool {
  every job in now.jobs {
    job.furthest() == 0 or any was in @was.jobs {
      was.order == job.order
        and (job.furthest() == was.furthest()
          or (job.furthest() == was.sent and was.is_reported_at(@report, was.sent)))
    }
  }
}

// Held or not, a machine's report leaves no earlier batch outstanding.
pub spec fn ShopHearing.settles_batch(self, now: Shop, next: Request?) -> Bool {
  every job in now.jobs {
    if job.machine == @machine and @report.machine == @machine and next is none {
      job.sent == job.sewn
    }
  }
}
