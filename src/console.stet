// The operator's commands, which are typed one to a line.
import io
import tasks
import ./design { Outline }
import ./job { Obstacle, Order }
import ./protocol { JobId }
import ./screen { say }
import ./shop { Shop }
import ./store { Saved, Store }

type Command =
  | add(file: Text)
  | reload(file: Text)
  | thread(machine: Text, color: Text)
  | pause(JobId)
  | wind(JobId, stitch: Size)
  | retry(JobId)
  | cancel(JobId)
  | status
  | help

type Refusal { message: Text }

const help = "commands: add FILE, reload FILE, thread MACHINE COLOR, pause JOB, wind JOB STITCH, retry JOB, cancel JOB, status, quit"

fn parse(line: Str) -> Command? {
  match line.words().list() {
    ["add", _, ..] => :add(line.trim().trim_prefix("add").trim())  // The name may have spaces.
    ["reload", _, ..] => :reload(line.trim().trim_prefix("reload").trim())
    ["thread", machine, color] => :thread(machine, color)
    ["pause", id] => :pause(try protocol.parse_job_id(id))
    ["wind", id, stitch] => :wind(try protocol.parse_job_id(id), try parse_stitch(stitch))
    ["retry", id] => :retry(try protocol.parse_job_id(id))
    ["cancel", id] => :cancel(try protocol.parse_job_id(id))
    ["status"] => :status
    ["help"] => :help
    else => none
  }
}

// A number that's too large to read is past the end of any design, and is refused as such.
fn parse_stitch(word: Str) -> Size? {
  if not word.bytes.all(byte => byte.is_digit()) { return none }
  Size.of(word.parse_digits(10) else Int.max_value()) else Size.largest()
}

// Carries out commands until `quit`, the end of the input or a cancel. Returns false if any of them
// was refused.
pub fn run(store: Store, designs: Path) -> Bool {
  var input = io.stdin(), were_all_done = true
  while not tasks.is_canceled() {
    bytes = (input.read_line() catch io.Error { reason: :canceled, .. } { none }) else break
    line = bytes.utf8_lossy()
    if line.is_blank() { continue }
    if line.trim() == "quit" { break }
    carry_out(store, designs, line) catch Refusal { message } {
      say(message)
      were_all_done = false
    }
  }

  were_all_done
}

fn carry_out(store: Store, designs: Path, line: Str) {
  // Nothing is confirmed, reloaded, paused, wound, retried or canceled but what this line names.
  claim before Shop.confirm_thread(_, machine, color) {
    parse(line) is some(:thread(named, typed)) and named == machine and typed == color
  }

  claim before Shop.reload(_, name, _) { parse(line) is some(:reload(typed)) and typed == name }
  claim before Shop.pause(_, id) { parse(line) == :pause(id) }
  claim before Shop.wind(_, id, stitch) { parse(line) == :wind(id, stitch) }
  claim before Shop.release(_, id) { parse(line) == :retry(id) }
  claim before Shop.cancel(_, id) { parse(line) == :cancel(id) }

  command = parse(line) else fail Refusal { message: help }
  match command {
    :add(name) => add(store, designs, name)
    :reload(name) => reload(store, designs, name)
    :thread(machine, color) => if not store.change(
      (edit shop) => shop.confirm_thread(machine, color)
    ) {
      fail Refusal { message: "{machine} isn't waiting for {color}" }
    }
    :pause(id) => if store.stop(id, (edit shop) => shop.pause(id)) is some(obstacle) {
      fail refusal(id, obstacle)
    }
    :wind(id, stitch) => wind(store, id, stitch)
    :retry(id) => if not store.change((edit shop) => shop.release(id)) {
      fail Refusal { message: "job {id} isn't held" }
    }
    :cancel(id) => {
      if not store.stop(id, (edit shop) => shop.cancel(id)) { fail refusal(id, :no_job) }
      say("job {id} is canceled")
    }
    :status => screen.show_shop(Saved.get())
    :help => say(help)
  }
}

fn wind(store: Store, id: JobId, stitch: Size) {
  obstacle = store.stop(id, (edit shop) => {
    // Naming the same stitch again changes nothing, so it wouldn't be shown otherwise.
    for job in shop.jobs {
      if job.order.id == id and job.status() == :winding(stitch) { screen.show_job(job) }
    }

    shop.wind(id, stitch)
  })

  if obstacle is some(found) { fail refusal(id, found) }
}

fn refusal(id: JobId, obstacle: Obstacle) -> Refusal {
  message: Text = match obstacle {
    :no_job => "there is no job {id}"
    :finished => "job {id} is finished"
    :not_started => "job {id} hasn't started"
    :already_held => "job {id} is already held"
    :not_paused => "job {id} has to be paused first"
    :past(highest) => "job {id} can't be wound past stitch {highest}"
  }

  Refusal { message }
}

fn add(store: Store, designs: Path, name: Str) {
  // A job's outline and its copy are of the same reading of the file.
  claim before Store.add(_, _, outline, file) {
    last design.parse_on_thread(bytes) returned some(parsed)
      and bytes == file
      and parsed.outline == outline
  }

  (file, outline) = read_design(designs, name, "add")
  id = store.add(name, outline, file)
  screen.show_order(Order { id, name, outline })
}

fn reload(store: Store, designs: Path, name: Str) {
  // The jobs' outline and their copies are of the same reading of the file.
  claim before Store.reload(_, _, outline, file) {
    last design.parse_on_thread(bytes) returned some(parsed)
      and bytes == file
      and parsed.outline == outline
  }

  no_job = Refusal { message: "no unfinished job was added as {name}" }
  if Saved.get().unfinished(name).is_empty() { fail no_job }
  (file, outline) = read_design(designs, name, "reload")
  corrected = store.reload(name, outline, file)

  // The machines have carried on, so the last of the jobs may have finished by now.
  orders = Saved.get().unfinished(name)

  // The operator is told that each of these "has begun", even if it's only tied to its old design
  // by an outstanding batch or a wind.
  tied = orders.filter(order => order.outline.digest != outline.digest)
  if corrected.is_empty() {
    if orders.is_empty() { fail no_job }
    if tied.first() is some(order) { fail cannot("reload", name, "job {order.id} has begun") }
    say("{name} hasn't changed")
  }

  for id in corrected {
    say("job {id} ({name}) now has the corrected design, with {screen.stitch_count(outline)}")
  }

  for order in tied {
    say("job {order.id} ({name}) has begun, so it keeps its old design")
  }
}

// Returns the file's contents and their outline. `verb` is the command that a refusal names.
fn read_design(designs: Path, name: Str, verb: Str) -> (List<u8>, Outline) {
  path = designs.inside(name) else fail cannot(verb, name, "it isn't in the designs folder")
  file = io.read(path) catch e { fail cannot(verb, name, "{e.unquoted()}") }
  parsed = (design.parse_on_thread(file) catch e {
    fail cannot(verb, name, "line {e.line_number}: {e.problem.message}")
  }) else fail cannot(verb, name, "the spooler is shutting down")

  (file, parsed.outline)
}

fn cannot(verb: Str, name: Str, reason: Str) -> Refusal {
  Refusal { message: "can't {verb} {name}: {reason}" }
}
