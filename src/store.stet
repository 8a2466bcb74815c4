// The state folder, and the one way to change the shop. A change is on the disk before anyone acts
// on it, so a stop at any moment loses nothing.
//
//     jobs.json    the Shop
//     job-N.copy   job N's design file, as it was when the job was added or last reloaded
import io
import json
import semaphore
import tasks
import ./design { Design, Outline }
import ./protocol { JobId }
import ./screen
import ./shop { Shop }

// The shop as it was last saved.
pub shared port Saved = Latest {
  get,
  set,
  has_design,
  has_work_for,
  is_held,
  stopping,
  set_stopping,
}

pub const changed = tasks.Notify.new()

// A change waits for the disk, so changes take turns.
pub shared port Turn = semaphore.Semaphore

// `stopping` is the job whose pause, wind or cancel has been typed, but isn't saved yet.
pub type Latest { shop: Shop, stopping: JobId? = none }

fn Latest.get(self) -> Shop { @shop }

fn Latest.set(edit self, take shop: Shop) {
  @shop = shop
  changed.wake_all()
}

fn Latest.has_design(self, id: JobId, digest: Str) -> Bool { @shop.has_design(id, digest) }

fn Latest.has_work_for(self, machine: Str) -> Bool { @shop.has_work_for(machine) }

fn Latest.is_held(self, machine: Str) -> Bool { @shop.is_held(machine) }

fn Latest.stopping(self) -> JobId? { @stopping }

fn Latest.set_stopping(edit self, id: JobId?) { @stopping = id }

pub type Store { folder: Path, lock: io.Lock }

// `missing` means that the folder has a job's copy, but no jobs.json.
pub type OpenError = in_use | damaged(json.Error) | missing

pub fn Store.open(folder: Path) -> Store {
  io.make_folders(folder)
  lock = io.lock("{folder}/", 0s) catch io.Error { reason: :busy, .. } { fail OpenError.in_use }
  Store { folder, lock }
}

pub fn Store.load(self) -> Latest {
  // Only a missing file is an empty shop. Any other is the one that was read.
  claim if succeeds {
    io.read failed io.Error { reason: :missing, .. }
      or (last json.decode_saved<Shop> returned shop and shop == result.shop)
  }

  // Either way it's now durable, so no stop can leave a copy without a jobs.json.
  claim if succeeds {
    last Store.save(_, saved) returned _ and saved == result.shop
  }

  // No job is forgotten: the shop only starts afresh in a folder that has no job's copy.
  claim before Shop.new() {
    last io.list_names(folder) returned names
      and folder == @folder
      and every id: JobId { not names.has(copy_name(id)) }
  }

  // A folder that's refused is left as it was.
  claim if fails OpenError {
    Store.save never called and Store.remove_unused_copies never called
  }

  claim before io.read(path, _) { path == @jobs_path() }
  claim before json.decode_saved<Shop>(source) { last io.read returned bytes and bytes == source }

  // A job's copy outlasts it on the disk.
  claim before Store.remove_unused_copies(_, shop) {
    last Store.save(_, saved) returned _ and saved == shop
  }

  saved = io.read(@jobs_path()) catch io.Error { reason: :missing, .. } {
    if io.list_names(@folder).any(name => job_of_copy(name) is not none) { fail OpenError.missing }
    empty = Shop.new()
    @save(empty)
    return Latest { shop: empty }
  }

  shop = json.decode_saved<Shop>(saved) catch e { fail OpenError.damaged(e) }

  // The last run may have stopped before its last save was durable.
  @save(shop)
  @remove_unused_copies(shop)
  Latest { shop }
}

fn Store.jobs_path(self) -> Path { "{@folder}/jobs.json" }

fn copy_name(id: JobId) -> Text { "job-{id}.copy" }

fn job_of_copy(name: Str) -> JobId? {
  id = try protocol.parse_job_id(try (try name.strip_prefix("job-")).strip_suffix(".copy"))
  if name == copy_name(id) { id } else { none }  // job-02.copy isn't job 2's.
}

fn Store.copy_path(self, id: JobId) -> Path { "{@folder}/{copy_name(id)}" }

fn Store.save(self, shop: Shop) {
  // It only returns once this shop would survive a power cut.
  claim if succeeds {
    last io.save(path, bytes, durable) returned _
      and path == @jobs_path()
      and bytes == json.encode(shop).bytes
      and durable
  }

  io.save(@jobs_path(), json.encode(shop))
}

fn Store.remove_unused_copies(self, shop: Shop) {
  // The folder may have other people's files in it, and a job can't be sewn without its copy.
  claim before io.remove(path, _) {
    any id: JobId { path == @copy_path(id) and not shop.has(id) }
  }

  var used = Set.of(shop.queue.map(order => order.id))
  used.extend(shop.jobs.map(job => job.order.id))
  for name in io.list_names(@folder) {
    if job_of_copy(name) is some(id) and not used.has(id) {
      io.remove(@copy_path(id), durable: false)
    }
  }
}

// A shutdown doesn't interrupt this, so an acknowledgement that has been read is always saved.
pub fn Store.change<R: Owned>(self, apply: fn(edit Shop) -> R fails io.Error) -> R {
  // Nobody sees a change until it's on the disk.
  claim before Saved.set(shop) { last Store.save(_, saved) returned _ and saved == shop } except [
    apply,
  ]

  // A job's copy outlasts it on the disk.
  claim before Store.remove_unused_copies(_, shop) {
    last Store.save(_, saved) returned _ and saved == shop
  } except [apply]

  tasks.uncanceled(forever, () => semaphore.with_permit(Turn, () => {
    was = Saved.get()
    var now = copy was
    result = apply(edit now)
    if now != was {
      @save(now)
      Saved.set(now)
      screen.show_changes(was, now)
      if now.size() < was.size() { @remove_unused_copies(now) }
    }

    result
  })) catch tasks.CancelReason(_) {
    panic("an uncanceled wait with no limit always gets its turn")
  }
}

// Queues a design, and keeps a copy of its file, so that a later edit can't change the job.
pub fn Store.add(self, name: Str, outline: Outline, file: [u8]) -> JobId {
  // No job is saved without its copy.
  claim before Store.save(_, _) {
    last Shop.add returned id and any io.save(path, bytes, durable) returned _ {
      path == @copy_path(id) and bytes == file and durable
    }
  }

  @change((edit shop) => {
    id = shop.add(name, outline)
    io.save(@copy_path(id), file)
    id
  })
}

// Gives the design to the jobs of this name that can take it, and returns them in order of number.
//
// The shop is saved before the copies, so that no stop leaves a job needing a design that has been
// overwritten. It can leave one with its old copy, which the next reload finds and replaces.
pub fn Store.reload(self, name: Str, outline: Outline, file: [u8]) -> List<JobId> {
  // A copy is only replaced once the saved job has this design, so a job that keeps its old design
  // keeps its copy.
  claim before io.save(path, bytes, durable) {
    path == @jobs_path()
      or (last Saved.has_design(id, digest) returned true
        and digest == outline.digest
        and path == @copy_path(id)
        and bytes == file
        and durable)
  }

  // Each job that's returned has its new copy on the disk.
  claim if succeeds {
    every id in result {
      any io.save(path, bytes, durable) returned _ {
        path == @copy_path(id) and bytes == file and durable
      }
    }
  }

  earlier = @change((edit shop) => {
    orders = shop.unfinished(name)
    shop.reload(name, outline)
    orders
  })

  // The machines carry on meanwhile. None of them needs a reloaded job's copy until the operator's
  // next command confirms its thread or winds it.
  var corrected = List<JobId>()
  tasks.uncanceled(
    forever,
    () => for order in earlier {
      is_stale = order.outline.digest != outline.digest or not @has_copy(order.id, file)
      if is_stale and Saved.has_design(order.id, outline.digest) {
        io.save(@copy_path(order.id), file)
        corrected.push(order.id)
      }
    },
  )

  corrected
}

// A copy that can't be read is no more use than a wrong one.
fn Store.has_copy(self, id: JobId, file: [u8]) -> Bool {
  (io.read(@copy_path(id)) == file) catch _ { false }
}

// Makes a change that may stop this job. No batch or wind of it is sent from now until that's
// saved, which may have to wait for its turn.
pub fn Store.stop<R: Owned>(self, id: JobId, apply: fn(edit Shop) -> R fails io.Error) -> R {
  Saved.set_stopping(id)
  result = @change(apply)
  Saved.set_stopping(none)
  result
}

// Returns none if the job's copy can't be read as a design, or the task is canceled.
pub fn Store.read_copy(self, id: JobId) -> Design? {
  design.parse_on_thread(io.read(@copy_path(id))) catch _ { none }
}
