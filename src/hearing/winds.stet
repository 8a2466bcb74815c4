// When a wind is sent, and what its answer does.
part of hearing

// A wind is only asked for if the operator wants it, and it never replaces another job or design,
// except an unsewn one that a reload has replaced.
pub spec fn JobHearing.wind_is_sent_just_when_due(self, next: Request?) -> Bool {
  can_be_wound = @report.machine == @was.machine
    and (@report.checkpoint is none
      or @was.is_reported_in_replaced(@report)
      or (@report.checkpoint is some(at) and @was.is_reported_at(@report, at.sewn)))
  (next is some(:wind(_))) == (@is_winding() and can_be_wound and not @was.is_wind_for_it(@asked))
}

// It's to the stitch that the operator last named, with no batch outstanding.
pub spec fn JobHearing.wind_is_to_named_stitch(self, now: Job, next: Request?) -> Bool {
  if next is some(:wind(to)) { now.is_wind_for_it(:wind(to)) and now.sent == now.sewn }
}

// The checkpoint moves to that stitch once the machine has answered the request from there.
pub spec fn JobHearing.answer_completes_wind(self, now: Job) -> Bool {
  if @completes_wind() {
    @was.stage == :winding(now.sewn) and now.sent == now.sewn and now.status() is :needs_thread(_)
  }
}

// Any other report holds a job that's being wound.
pub spec fn JobHearing.other_report_holds_wind(self, now: Job, next: Request?) -> Bool {
  answers_wind = @was.is_wind_for_it(@asked)
  if @is_winding() and not @completes_wind() and next is not some(:wind(_)) {
    next is none and match now.stage {
      :held(:other_machine(name)) => name == @report.machine and name != now.machine
      :held(:wind_refused(stitch)) =>
        @report.machine == now.machine and answers_wind and @was.stage == :winding(stitch)
      :held(:other_design) => @report.machine == now.machine and not answers_wind
      else => false
    }
  }
}

// A wind is for this machine's own job, and is only asked for with no batch outstanding.
pub spec fn ShopHearing.wind_is_for_own_job(self, now: Shop, next: Request?) -> Bool {
  if next is some(:wind(to)) {
    @report.machine == @machine and any job in now.jobs {
      job.machine == @machine and job.is_wind_for_it(:wind(to)) and job.sent == job.sewn
    }
  }
}

// Only the answer to that request completes the wind. Until then, only a batch moves the
// checkpoint, and the job is either asked to wind or held.
pub spec fn ShopHearing.only_answer_completes_wind(self, now: Shop, next: Request?) -> Bool {
  every was in @was.jobs {
    if was.machine == @machine and was.status() is :winding(stitch) {
      any job in now.jobs {
        job.order == was.order
          and if was.is_wound_by(@report, @asked) {
            job.sewn == stitch and job.status() is :needs_thread(_)
          } else {
            job.sewn == (if was.is_reported_at(@report, was.sent) { was.sent } else { was.sewn })
              and (job.status() is :held(_)
                or (next is some(:wind(_)) and not was.is_wind_for_it(@asked)))
          }
      }
    }
  }
}
