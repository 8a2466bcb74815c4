// What `Job.hear` and `Shop.hear` promise, with a part for each topic. Each rule is a claim of one
// of those two functions, and none of this is run.
//
// A rule is a method of what the call was given. Its `now` is the job or the shop afterward, and
// its `next` is the request that was returned.
part hearing/batches, hearing/winds, hearing/loads, hearing/holds, hearing/progress

import ./design { Word }
import ./job { BatchSize, Job }
import ./protocol { Report, Request }
import ./shop { Shop }

pub spec data JobHearing {
  was: Job,
  report: Report,
  asked: Request,
  batch_size: BatchSize,
  has_quit: Bool,
}

pub spec data ShopHearing {
  was: Shop,
  machine: Word,
  report: Report,
  asked: Request,
  has_quit: Bool,
}

spec fn JobHearing.is_at_checkpoint(self) -> Bool { @was.is_reported_at(@report, @was.sewn) }

spec fn JobHearing.is_at_batch_end(self) -> Bool { @was.is_reported_at(@report, @was.sent) }

spec fn JobHearing.agrees(self) -> Bool { @is_at_checkpoint() or @is_at_batch_end() }

spec fn JobHearing.is_winding(self) -> Bool { @was.stage is :winding(_) }

spec fn JobHearing.completes_wind(self) -> Bool { @was.is_wound_by(@report, @asked) }

// Whether the machine has a design that a reload replaced, and hasn't just been asked to load the
// corrected one.
spec fn JobHearing.needs_correcting(self) -> Bool {
  @was.is_reported_in_replaced(@report)
    and @was.stage is :active | :rechecking
    and @asked != :load(@was.order.id, @was.order.outline.digest)
}
