// Which reports hold a job and which don't, and what a hold does. Those that hold a job that's
// being wound are in winds.stet.
part of hearing

// Once a job has started, any report that doesn't agree holds it, unless it's being wound or
// corrected.
pub spec fn JobHearing.disagreement_holds_started_job(self, now: Job) -> Bool {
  if @was.has_started() and not @is_winding() and not @agrees() and not @needs_correcting() {
    now.stage is :held(_) and now.sewn == @was.sewn
  }
}

// Before that, it's only let off if the machine can still be asked to load the design.
pub spec fn JobHearing.disagreement_holds_or_loads(self, now: Job, next: Request?) -> Bool {
  if not @is_winding() and not @agrees() { now.stage is :held(_) or next is some(:load(_, _)) }
}

// A machine that answers a batch without having sewn all of it is held.
pub spec fn JobHearing.unsewn_batch_holds_job(self, now: Job) -> Bool {
  if @was.has_started() and not @is_winding() and @asked is :sew(_) and not @is_at_batch_end() {
    now.stage is :held(_) or @needs_correcting()
  }
}

// A machine that acknowledges all that it was sent isn't held.
pub spec fn JobHearing.batch_end_is_not_held(self, now: Job) -> Bool {
  if @was.stage is :active | :rechecking and @is_at_batch_end() {
    now.stage is :active and now.has_started() and now.sewn == @was.sent
  }
}

// Nor is one that reconnects at its checkpoint, since the batch may never have reached it.
pub spec fn JobHearing.reconnection_is_not_held(self, now: Job) -> Bool {
  if @was.stage is :active | :rechecking and @is_at_checkpoint() and @asked is :status {
    now.stage is :active and now.has_started() and now.sewn == @was.sewn
  }
}

// Once the job's own machine has disagreed, winding it on to the batch's end won't be accepted.
// What another machine says shows nothing about that batch, which may well have been sewn.
pub spec fn JobHearing.own_disagreement_drops_batch(self, now: Job) -> Bool {
  is_dropped = @report.machine == now.machine and not (@is_winding() and @is_at_batch_end())
  if @was.stage is not :held(_) and now.stage is :held(_) {
    now.sent == if is_dropped { @was.sewn } else { @was.sent }
  }
}

pub spec fn JobHearing.held_job_is_sent_nothing(self, now: Job, next: Request?) -> Bool {
  if now.stage is :held(_) { next is none }
}

pub spec fn JobHearing.held_job_ignores_other_machine(self, now: Job) -> Bool {
  if @was.stage is :held(_) and @report.machine != now.machine { now == @was }
}

// Unless a job is being wound, its checkpoint only moves to where the machine says that it is, and
// a disagreement is held.
pub spec fn ShopHearing.disagreement_holds_started_job(self, now: Shop, next: Request?) -> Bool {
  every was in @was.jobs {
    if was.machine == @machine
        and was.has_started()
        and was.status() is not :finished | :winding(_) {
      any job in now.jobs {
        job.order == was.order
          and if was.is_reported_at(@report, was.sent) {
            job.sewn == was.sent and (job.status() is :held(_)) == (was.status() is :held(_))
          } else {
            job.sewn == was.sewn
              and (was.is_reported_at(@report, was.sewn)
                or job.status() is :held(_)
                or (was.is_reported_in_replaced(@report) and next is some(:load(_, _))))
          }
      }
    }
  }
}

// What was asked decides whether a machine that hasn't sewn its batch is held, and another
// machine's answer says nothing about that batch.
pub spec fn ShopHearing.unsewn_batch_holds_job(self, now: Shop) -> Bool {
  every was in @was.jobs {
    if was.machine == @machine and was.status() is :sewing and was.sewn < was.sent {
      any job in now.jobs {
        job.order == was.order
          and (@report.machine == @machine or job.sent == was.sent)
          and if was.is_reported_at(@report, was.sewn) {
            (job.status() is :held(_)) == (@asked is :sew(_))
          }
      }
    }
  }
}
