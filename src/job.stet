// One job on one machine: what it may be sent next, and when it has to wait for the operator.
import json { Json }
import ./design { Outline, Word }
import ./hearing { JobHearing }
import ./protocol { Batch, Checkpoint, JobId, Report, Request }

pub type BatchSize = Int where it >= 1

// A design that the operator has queued. `name` is the file that it came from.
pub data Order is Json { id: JobId, name: Text, outline: Outline }

// Why a job is held for the operator.
pub type Hold =
  | other_machine(Word)
  | no_design
  | other_design
  | other_stitch(Size)
  | batch_refused
  | damaged_copy
  | unreachable
  | paused
  | wind_refused(Size)

// A job is `rechecking` from when the operator releases it until its machine next reports. It's
// `winding` from when they name a stitch until its machine acknowledges that.
pub type Stage = active | held(Hold) | rechecking | winding(Size)

pub type Status =
  | loading
  | needs_thread(Word)
  | sewing
  | held(Hold)
  | rechecking
  | winding(Size)
  | finished

// Why the operator can't pause or wind a job.
pub type Obstacle =
  | no_job
  | finished
  | not_started
  | already_held
  | not_paused
  | past(highest: Size)

// A Job is saved, so its fields have no defaults, which would stand in for parts that were lost.
pub type Job {
  pub readonly order: Order,
  pub readonly machine: Word,
  pub readonly stage: Stage,
  // Whether the job has started. Ask `has_started`, since this is only its name in jobs.json.
  pub readonly is_loaded: Bool,
  // The last checkpoint that the machine acknowledged.
  pub readonly sewn: Size,
  // Where the outstanding batch ends, or `sewn` if there is none.
  pub readonly sent: Size,
  // The stitch at which the operator confirmed the thread that's in use. It's only saved if they
  // have.
  pub readonly confirmed_at: Size?,
  // The furthest checkpoint that the job has reached. It's only saved while the job is behind it.
  pub readonly wound_from: Size?,
  // The digests of the designs that reloads have replaced, any of which the machine may still have.
  // They're only saved until it acknowledges the corrected one.
  pub readonly replaced: List<Word>?,
  // True if the job has begun, though no batch has counted. It's only saved while that's the
  // case, so ask `has_begun`.
  pub readonly is_begun: Bool?,
}
  claim @sewn <= @sent <= @order.outline.size
  claim if @wound_from is some(furthest) { @sewn < furthest <= @order.outline.size }
  // A wind is to a stitch of the design that the job has reached, and no thread outlasts it.
  claim if @stage is :winding(stitch) {
    stitch <= (@wound_from else @sewn)
      and stitch < @order.outline.size
      and @is_loaded
      and @confirmed_at is none
  }
  // An outstanding batch doesn't cross a thread change.
  claim every change in @order.outline.changes { not (@sewn < change.at < @sent) }
  // A confirmation doesn't outlast its thread.
  claim if @confirmed_at is some(at) {
    at <= @sewn and every change in @order.outline.changes { not (at < change.at <= @sewn) }
  }
  // Nothing is sewn, and no thread is confirmed, until the machine has the corrected design.
  claim if @replaced is not none { @sent == 0 and @wound_from is none and @confirmed_at is none }
  claim every method { @machine == old @machine }
  claim every method except [reload] { @order == old @order }
  // A job that has begun has begun for good, and never takes another design.
  claim every method {
    if old @has_begun() { @has_begun() and @order == old @order }
  }
  claim every method except [hear] { @has_started() == old @has_started() }
  claim every method except [reload, hear, wind_machine] { @replaced == old @replaced }
  // Only a machine's report moves the checkpoint. The other three are private parts of `hear`.
  claim every method except [hear, move_to, settle, wind_machine] {
    @sewn == old @sewn and @sent <= old @sent
  }
  // The furthest checkpoint is never forgotten, and only a checkpoint raises it.
  claim every method { @furthest() == max(old @furthest(), @sewn) }
  // Only the operator names a stitch to wind to.
  claim every method except [wind] {
    if @stage is :winding(_) { @stage == old @stage }
  }
  // Only the operator confirms a thread or ends a hold.
  claim every method except [confirm_thread] {
    @confirmed_at is none or @confirmed_at == old @confirmed_at
  }
  claim every method except [release, wind] {
    if old @stage is :held(_) { @stage == old @stage }
  }
  // However a hold comes about, the thread has to be confirmed again.
  claim every method {
    if old @stage is not :held(_) and @stage is :held(_) { @confirmed_at is none }
  }

pub Job is Json

pub fn Job.new(order: Order, machine: Word) -> Job {
  Job {
    order,
    machine,
    stage: :active,
    is_loaded: false,
    sewn: 0,
    sent: 0,
    confirmed_at: none,
    wound_from: none,
    replaced: none,
    is_begun: none,
  }
}

// Whether the machine has ever acknowledged having this job's design, or one that it replaced.
// Nothing need have been sewn.
pub fn Job.has_started(self) -> Bool { @is_loaded }

// The furthest checkpoint that the job has ever reached.
pub fn Job.furthest(self) -> Size { @wound_from else @sewn }

// Whether the garment has to be taken to have stitches of the job. Once a batch has counted, the
// furthest checkpoint shows that, and until then `is_begun` does.
pub fn Job.has_begun(self) -> Bool {
  @furthest() > 0 or @is_begun == true or @does_hold_show_begun()
}

fn Job.mark_begun(edit self) {
  if @furthest() == 0 { @is_begun = true }
}

// Earlier spoolers didn't save `is_begun`, so in their state this hold may be the only sign.
fn Job.does_hold_show_begun(self) -> Bool { @stage is :held(:other_stitch(_)) }

// Call this before ending a hold, or the job could stop counting as begun.
fn Job.remember_what_hold_shows(edit self) {
  if @does_hold_show_begun() { @mark_begun() }
}

// Whether a reload has to leave the job alone. This is wider than having begun, and needn't last:
// an outstanding batch may turn out not to have been sewn, and a wind ends.
fn Job.is_tied_to_design(self) -> Bool { @has_begun() or @sent > 0 or @stage is :winding(_) }

// Whether the design has this stitch in this color: some change to it comes at or before the
// stitch, and no other comes between them.
pub spec fn is_color_of(outline: Outline, stitch: Int, color: Str) -> Bool {
  any change in outline.changes {
    change.color == color
      and change.at <= stitch
      and every other in outline.changes { not (change.at < other.at <= stitch) }
  }
}

pub fn Job.status(self) -> Status {
  // The thread that's asked for is the next stitch's, even if that's partway through a color.
  claim if result is :needs_thread(color) { is_color_of(@order.outline, @sewn, color) }

  // Other claims are worded in terms of the status, so these say what each one means.
  spec is_under_way = @stage is :active and @has_started() and @replaced is none
  spec has_stitches_left = @sewn < @order.outline.size
  claim match result {
    :held(reason) => @stage == :held(reason)
    :rechecking => @stage is :rechecking
    :winding(stitch) => @stage == :winding(stitch)
    :loading => @stage is :active and not is_under_way
    :needs_thread(_) => is_under_way and has_stitches_left and @confirmed_at is none
    :sewing => is_under_way and has_stitches_left and @confirmed_at is not none
    :finished => is_under_way and not has_stitches_left
  }

  match @stage {
    :held(reason) => :held(reason)
    :rechecking => :rechecking
    :winding(stitch) => :winding(stitch)
    :active if not @has_started() or @replaced is not none => :loading
    :active if @sewn == @order.outline.size => :finished
    :active if @confirmed_at is none => :needs_thread(color_at(@order.outline, @sewn))
    :active => :sewing
  }
}

fn color_at(outline: Outline, stitch: Size) -> Word {
  claim is_color_of(outline, stitch, result)

  change = outline.changes.filter(change => change.at <= stitch).max_by(change => change.at)
    else panic("the first change is at stitch 0")
  change.color
}

// Returns where a batch that starts at `from` has to end.
fn batch_end(outline: Outline, from: Size, batch_size: BatchSize) -> Size {
  require from < outline.size
  claim from < result <= outline.size and result - from <= batch_size
  claim every change in outline.changes { not (from < change.at < result) }

  var end = from + min(batch_size, outline.size - from)
  for change in outline.changes {
    if from < change.at < end { end = change.at }
  }

  end
}

fn Job.checkpoint(self) -> Checkpoint {
  Checkpoint { job: @order.id, digest: @order.outline.digest, sewn: @sewn }
}

// Returns the checkpoint that the report acknowledges, or fails with the way that it disagrees.
fn Job.acknowledged_by(self, report: Report, asked: Request) -> Size fails Hold {
  if report.machine != @machine { fail Hold.other_machine(report.machine) }
  at = report.checkpoint else fail Hold.no_design
  if at.job != @order.id or at.digest != @order.outline.digest { fail Hold.other_design }

  // The answer to the outstanding batch may have been lost, or the batch may never have arrived.
  if at.sewn != @sent and at.sewn != @sewn { fail Hold.other_stitch(at.sewn) }
  if asked is :sew(_) and at.sewn != @sent { fail Hold.batch_refused }
  at.sewn
}

// Whether the job's own machine says that it's at the start of a design that a reload replaced.
fn Job.has_replaced_design(self, report: Report) -> Bool {
  at = report.checkpoint else return false
  digests = @replaced else return false
  is_replaced = at.digest != @order.outline.digest and digests.has(at.digest)
  report.machine == @machine and at.job == @order.id and at.sewn == 0 and is_replaced
}

// Whether the job's own machine says that it has sewn some of the job, or leaves it open whether it
// sewed any of the outstanding batch.
fn Job.may_be_sewn_by(self, report: Report) -> Bool {
  if report.machine != @machine { return false }
  if @sewn < @sent {
    return report.checkpoint != Checkpoint { ..@checkpoint(), sewn: 0 }
  }

  at = report.checkpoint else return false
  is_its_design =
    at.digest == @order.outline.digest or (@replaced is some(digests) and digests.has(at.digest))
  at.job == @order.id and is_its_design and at.sewn > 0
}

// Until it has been asked to load this job, a machine is free to hold nothing, or an earlier one.
// After a reload, it's free to hold the old design until it has been asked to load the new one.
fn Job.is_yet_to_load(self, report: Report, asked: Request) -> Bool {
  if @has_replaced_design(report) { return asked != :load(@order.id, @order.outline.digest) }

  was_asked = asked is :load(job, _) and job == @order.id
  has_job = report.checkpoint?.job == @order.id
  not @has_started() and report.machine == @machine and not was_asked and not has_job
}

// Whether the job's own machine says that it's at this stitch of exactly this job's design.
pub spec fn Job.is_reported_at(self, report: Report, stitch: Int) -> Bool {
  report.machine == @machine
    and report.checkpoint is some(at)
    and at.job == @order.id
    and at.digest == @order.outline.digest
    and at.sewn == stitch
}

// Whether it says that it's at stitch 0 of a design that a reload has taken from this job.
pub spec fn Job.is_reported_in_replaced(self, report: Report) -> Bool {
  report.machine == @machine
    and report.checkpoint is some(at)
    and at.job == @order.id
    and at.digest != @order.outline.digest
    and at.sewn == 0
    and @replaced is some(digests)
    and digests.has(at.digest)
}

// Whether this is the request to wind this job, in its design, to the stitch that was last named.
pub spec fn Job.is_wind_for_it(self, request: Request) -> Bool {
  request is :wind(to)
    and to.job == @order.id
    and to.digest == @order.outline.digest
    and @stage == :winding(to.sewn)
}

// Whether the report is the answer to that request, and acknowledges its stitch.
pub spec fn Job.is_wound_by(self, report: Report, asked: Request) -> Bool {
  @is_wind_for_it(asked) and @stage is :winding(stitch) and @is_reported_at(report, stitch)
}

// Takes the machine's answer to `asked`, and returns what to send it next, if anything. This is the
// only source of batches, so each one directly follows a report that agreed. Once the operator has
// quit, a report still counts, but starts no batch.
pub fn Job.hear(
  edit self,
  report: Report,
  asked: Request,
  batch_size: BatchSize,
  has_quit: Bool = false,
) -> Request? {
  // src/hearing/ has these rules in full, with a file for each topic.
  spec heard = JobHearing { was: old self, report, asked, batch_size, has_quit }

  // Batches
  claim heard.batch_starts_at_report(self, result)
  claim heard.batch_is_in_confirmed_thread(self, result)
  claim heard.thread_stays_confirmed(self)
  claim heard.only_batch_counts_as_sent(self, result)
  claim heard.batch_counts_at_its_end(self)
  claim heard.skips_no_stitch(self)
  claim heard.settles_batch(self, result)

  // Winds
  claim heard.wind_is_sent_just_when_due(result)
  claim heard.wind_is_to_named_stitch(self, result)
  claim heard.answer_completes_wind(self)
  claim heard.other_report_holds_wind(self, result)

  // Loads
  claim heard.load_is_of_own_design(self, result)
  claim heard.only_agreement_starts_job(self)
  claim heard.started_job_is_not_loaded_again(self, result)
  claim heard.correction_is_loaded(self, result)
  claim heard.correction_is_awaited(self)

  // Holds
  claim heard.disagreement_holds_started_job(self)
  claim heard.disagreement_holds_or_loads(self, result)
  claim heard.unsewn_batch_holds_job(self)
  claim heard.batch_end_is_not_held(self)
  claim heard.reconnection_is_not_held(self)
  claim heard.own_disagreement_drops_batch(self)
  claim heard.held_job_is_sent_nothing(self, result)
  claim heard.held_job_ignores_other_machine(self)

  // Progress
  claim heard.never_waits_needlessly(self, result)
  claim heard.begins_just_when_it_may_be_sewn(self)
  claim heard.remembers_sent_stitches(self)

  if @may_be_sewn_by(report) { @mark_begun() }

  // The hold stays, but a machine that has come back says what became of the outstanding batch.
  if @stage is :held(_) {
    @settle(report, asked)
    return none
  }

  if @stage is :winding(stitch) {
    @settle(report, asked)
    return @wind_machine(stitch, report, asked)
  }

  @stage = :active
  if @is_yet_to_load(report, asked) { return :load(@order.id, @order.outline.digest) }
  sewn = @acknowledged_by(report, asked) catch reason {
    @hold(reason)
    return none
  }

  if sewn != @sewn and @order.outline.changes.any(change => change.at == sewn) {
    @confirmed_at = none
  }

  (@is_loaded, @replaced) = (true, none)
  @move_to(sewn)
  if has_quit or @status() is not :sewing { return none }
  @sent = batch_end(@order.outline, @sewn, batch_size)
  :sew(Batch { start: @checkpoint(), to: @sent })
}

// Makes this stitch the checkpoint, with no batch outstanding.
fn Job.move_to(edit self, stitch: Size) {
  proved require stitch <= @order.outline.size
  proved require @replaced is none or stitch == 0
  proved require if @confirmed_at is some(at) {
    at <= stitch and every change in @order.outline.changes { not (at < change.at <= stitch) }
  }

  furthest = @furthest()
  (@sewn, @sent) = (stitch, stitch)
  @wound_from = if stitch < furthest { furthest } else { none }
  if stitch > 0 { @is_begun = none }
}

// If the report is from the job's own machine, counts the outstanding batch or forgets it.
fn Job.settle(edit self, report: Report, asked: Request) {
  if report.machine != @machine { return }
  sewn = @acknowledged_by(report, asked) catch _ { @sewn }
  @confirmed_at = none
  @move_to(sewn)
}

// Returns the request to wind to `stitch`, unless the report completes the wind or holds the job.
fn Job.wind_machine(edit self, stitch: Size, report: Report, asked: Request) -> Request? {
  proved require @stage == :winding(stitch)

  target = Checkpoint { ..@checkpoint(), sewn: stitch }
  if report.machine != @machine {
    @hold(:other_machine(report.machine))
  } else if asked == :wind(target) and report.checkpoint == target {
    (@stage, @replaced) = (:active, none)
    @move_to(stitch)
  } else if asked == :wind(target) {
    @hold(:wind_refused(stitch))
  } else if report.checkpoint is some(at)
      and (at.job != target.job or at.digest != target.digest)
      and not @has_replaced_design(report) {
    @hold(:other_design)
  } else {
    return :wind(target)
  }

  none
}

// Returns false unless the job is waiting for this color.
pub fn Job.confirm_thread(edit self, color: Str) -> Bool {
  claim result == ((old self).status() is :needs_thread(needed) and needed == color)
  claim if result { @status() is :sewing and @confirmed_at == @sewn } else { self == old self }

  // The operator can't confirm any color but the next stitch's.
  claim if result { is_color_of(@order.outline, @sewn, color) }

  :needs_thread(needed) = @status() else return false
  if needed != color { return false }
  @confirmed_at = @sewn
  true
}

// A job that's already held keeps its first reason.
pub fn Job.hold(edit self, reason: Hold) {
  claim @stage is :held(_)
  claim if old @stage is :held(_) { self == old self } else { @stage == :held(reason) }

  // A batch that was sewn during a silence or a pause still counts when the job is retried.
  claim if reason is :unreachable | :paused { @sent == old @sent }

  if @stage is :held(_) { return }
  @stage = :held(reason)

  // The operator may rethread the machine while they sort it out.
  @confirmed_at = none

  // Unless we just haven't heard from the right machine, the outstanding batch wasn't sewn as it
  // was sent. Accepting its end later could skip stitches.
  if reason is not :unreachable | :other_machine(_) | :paused { @sent = @sewn }
}

pub spec fn Job.can_be_paused(self) -> Bool {
  @has_started() and @status() is not :finished | :held(_)
}

// Returns none once the job is paused.
pub fn Job.pause(edit self) -> Obstacle? {
  claim (result is none) == (old self).can_be_paused()
  claim self
    == if result is none {
      Job { ..old self, stage: :held(:paused), confirmed_at: none }
    } else {
      old self
    }

  if @status() is :finished { return :finished }
  if not @has_started() { return :not_started }
  if @stage is :held(_) { return :already_held }
  @hold(:paused)
  none
}

pub spec fn Job.can_be_wound_to(self, stitch: Int) -> Bool {
  @has_started()
    and @status() is :held(_) | :needs_thread(_) | :winding(_)
    and stitch <= @furthest()
    and stitch < @order.outline.size
}

// Returns none once the job is being wound to this stitch. The checkpoint doesn't move yet.
pub fn Job.wind(edit self, stitch: Size) -> Obstacle? {
  claim (result is none) == (old self).can_be_wound_to(stitch)
  claim self
    == if result is none {
      Job { ..old self, stage: :winding(stitch), confirmed_at: none, is_begun: @is_begun }
    } else {
      old self
    }

  claim @has_begun() == old @has_begun()

  if @status() is :finished { return :finished }
  if not @has_started() { return :not_started }
  if @status() is :loading | :sewing | :rechecking { return :not_paused }
  highest = min(@furthest(), @order.outline.size - 1)
  if stitch > highest { return :past(highest) }
  @remember_what_hold_shows()
  (@stage, @confirmed_at) = (:winding(stitch), none)
  none
}

// Has the machine's next report checked again. Returns false if the job isn't held.
pub fn Job.release(edit self) -> Bool {
  claim result == (old @stage is :held(_))
  claim self
    == if result { Job { ..old self, stage: :rechecking, is_begun: @is_begun } } else { old self }
  claim @has_begun() == old @has_begun()

  if @stage is not :held(_) { return false }
  @remember_what_hold_shows()
  @stage = :rechecking
  true
}

// Whether `now` is this job after a reload. If it takes the design, it has no thread, and has to be
// loaded again, but it keeps its number, its machine and any hold.
pub spec fn Job.is_reloaded_as(self, now: Job, outline: Outline) -> Bool {
  is_unsewn = not @has_begun() and @sent == 0 and @stage is not :winding(_)
  if is_unsewn and @order.outline.digest != outline.digest {
    now.order == Order { ..@order, outline }
      and (now.machine, now.stage, now.has_started()) == (@machine, @stage, @has_started())
      and now.replaced is not none
  } else {
    now == self
  }
}

// Takes the corrected design, unless the job has it already, or is tied to the one that it has. A
// checkpoint means nothing in another design.
pub fn Job.reload(edit self, outline: Outline) {
  claim (old self).is_reloaded_as(self, outline)

  // Only a design that the job has had is ever loaded over.
  claim if self != old self {
    @replaced is some(digests)
      and digests == (old @replaced else []) + [(old @order).outline.digest]
  }

  if @order.outline.digest == outline.digest or @is_tied_to_design() { return }
  var replaced = @replaced else List<Word>()
  replaced.push(@order.outline.digest)
  @replaced = replaced
  @order.outline = outline

  // The corrected design may start in another color.
  @confirmed_at = none
}
