// Plays the machines, from the README's account of the protocol. They obey whatever they're sent,
// and fail the test at any stitch that would spoil a garment.
import codec
import net
import sha256
import streams
import tasks
import server/scenarios { HostProcess, start_command, wait }
import ./main

// Stitch n is at (n, 0) in the rose and (n, 1) in the tulip, so a machine can tell if one is
// skipped, repeated or from the wrong design.
pub const rose = "thread red\n0 0\n1 0\n2 0\n3 0\n4 0\nthread green\n5 0\n6 0\nend\n"
pub const marked_rose = "\u{feff}{rose}"
pub const rose_colors: List<Text> = ["red", "red", "red", "red", "red", "green", "green"]
pub const tulip = "thread blue\n0 1\nthread gold\n1 1\n2 1\n3 1\n4 1\n5 1\nthread blue\n6 1\nend\n"
const tulip_colors: List<Text> = ["blue", "gold", "gold", "gold", "gold", "gold", "blue"]

// This has 120 red stitches, and stitch n is at (n, 2).
pub const banner = "thread red\n{List.filled_by(120, n => "{n} 2\n").join("")}end\n"

pub fn digest_of(design: Str) -> Text { codec.hex(sha256.sha256(design)) }

// Returns stitch n of the design that has this digest, and its color.
fn expected_stitch(digest: Str, n: Int) -> (Text, Text) {
  if digest == digest_of(tulip) { return ("{n},1", tulip_colors[n]) }
  if digest == digest_of(banner) { return ("{n},2", "red") }
  expect digest == digest_of(rose) or digest == digest_of(marked_rose)
  ("{n},0", rose_colors[n])
}

pub const names: List<Text> = ["left", "right"]
pub const left = 0
pub const right = 1

// What a machine does with its next batch or wind.
pub type Mishap =
  | hangs_up_before
  | hangs_up_after
  | hangs_up_in_mid_answer
  | stops_after_one_stitch
  | refuses_batch
  | garbles_answer

pub data FakeMachine {
  name: Text,
  stitch_time: Duration = 1s,
  load_time: Duration? = none,
  mishap: Mishap? = none,
  // It ignores the requests that start with this.
  ignores: Text? = none,
  // It sends its answer twice once `requests` has this size.
  repeats_at: Int? = none,
  // It hangs up on a connection that has been quiet for this long.
  quiet_limit: Duration = forever,
  hangs_up_by_reset: Bool = false,
  job: Text? = none,
  digest: Text = "",
  sewn: Int = 0,
  thread: Text = "",
  is_busy: Bool = false,
  connections: Int = 0,
  connected_at: List<Moment> = [],
  // Each request that it has been sent, and when.
  requests: List<(Text, Moment)> = [],
}

pub shared port Floor = Workshop { machine, set, accept, load, sew, wind, garments, digest_on }

// `garments` has the stitch that each job's garment needs next, and `furthest` has the most that
// this has ever been. `digests` has the design of each garment's first stitch.
pub type Workshop {
  machines: List<FakeMachine>,
  garments: Map<Text, Int> = Map(),
  furthest: Map<Text, Int> = Map(),
  digests: Map<Text, Text> = Map(),
}

pub fn Workshop.new() -> Workshop {
  Workshop { machines: names.map(name => FakeMachine { name }) }
}

fn Workshop.machine(self, index: Int) -> FakeMachine { @machines[index] }

fn Workshop.set(edit self, index: Int, take machine: FakeMachine) { @machines[index] = machine }

fn Workshop.garments(self) -> Map<Text, Int> { @garments }

fn Workshop.digest_on(self, job: Str) -> Text? { @digests.get(job) }

fn Workshop.accept(edit self, index: Int) -> Int {
  @machines[index].connections += 1
  @machines[index].connections
}

fn Workshop.load(edit self, index: Int, job: Str, digest: Str) {
  expect not @garments.has(job)  // A job that has begun is never started again, on any machine.
  @machines[index] = FakeMachine { ..@machines[index], job, digest, sewn: 0, thread: "" }
}

fn Workshop.sew(edit self, index: Int, job: Str, digest: Str, stitch: Str) {
  edit machine = @machines[index]
  expect machine.job == job and machine.digest == digest
  expect @digests.get_or_insert(job, digest) == digest
  edit on_garment = @garments.get_or_insert(job, 0)
  (place, color) = expected_stitch(digest, on_garment)
  expect stitch == place and machine.sewn == on_garment
  expect machine.thread == color
  on_garment += 1
  machine.sewn += 1
  @furthest[job] = max(@furthest.get(job) else 0, machine.sewn)
}

// The thread comes off, so a stitch that's sent before the operator puts one on fails the test.
fn Workshop.wind(edit self, index: Int, job: Str, digest: Str, to: Int, stitch: Str) {
  expect to <= (@furthest.get(job) else 0) and stitch == expected_stitch(digest, to).0
  @machines[index] = FakeMachine { ..@machines[index], job, digest, sewn: to, thread: "" }
  @garments[job] = to
}

pub fn change_machine(index: Int, change: nonblocking fn(edit FakeMachine)) {
  var machine = Floor.machine(index)
  change(edit machine)
  Floor.set(index, machine)
}

// The machine hangs up at its next request.
pub fn drop_connection(index: Int) { change_machine(index, machine => machine.connections += 1) }

fn obey(index: Int, request: Str) {
  words = request.words().list()
  change_machine(index, machine => machine.is_busy = true)
  match words {
    ["status"] => {}
    ["load", job, digest] => {
      Floor.load(index, job, digest)
      if Floor.machine(index).load_time is some(time) { _ = tasks.sleep(time) }
    }
    ["sew", job, digest, from, _, ..] => {
      expect from.to_int() == Floor.machine(index).sewn
      for stitch in words[4..] {
        _ = tasks.sleep(Floor.machine(index).stitch_time)
        Floor.sew(index, job, digest, stitch)
      }
    }
    ["wind", job, digest, to, stitch] => {
      _ = tasks.sleep(Floor.machine(index).stitch_time)
      Floor.wind(index, job, digest, to.to_int() else panic("not a stitch: {to}"), stitch)
    }
    else => panic("unknown request: {request}")
  }

  change_machine(index, machine => machine.is_busy = false)
}

fn report(machine: FakeMachine) -> Text {
  job = machine.job else return "{machine.name} idle\n"
  "{machine.name} at {job} {machine.digest} {machine.sewn}\n"
}

fn serve(index: Int, connection: net.Conn) {
  number = Floor.accept(index)
  now = Clock.now()
  change_machine(index, machine => machine.connected_at.push(now))
  var lines = streams.LineReader.new(1000)
  if Floor.machine(index).hangs_up_by_reset { net.Net.reset_on_close(connection) }
  while tasks.limit_waits(
    Floor.machine(index).quiet_limit,
    () => connection.next_line(edit lines),
  ) {
    while Floor.machine(index).is_busy and tasks.sleep(100ms) is :woke {}
    if Floor.machine(index).connections != number { return }  // A newer one has replaced it.
    request = lines.line().utf8_lossy()
    sent_at = Clock.now()
    change_machine(index, machine => machine.requests.push((request, sent_at)))
    if Floor.machine(index).ignores is some(start) and request.starts_with(start) { continue }
    is_work = request.starts_with("sew") or request.starts_with("wind")
    mishap = if is_work { Floor.machine(index).mishap } else { none }
    if mishap is not none { change_machine(index, machine => machine.mishap = none) }
    if mishap is some(:hangs_up_before) { return }
    if mishap is some(:stops_after_one_stitch) {
      return obey(index, request.words().list()[..5].join(" "))
    }

    if mishap is not some(:refuses_batch) { obey(index, request) }
    if mishap is some(:hangs_up_after) { return }

    // What's left could pass for a report, if the line weren't checked for its end.
    if mishap is some(:hangs_up_in_mid_answer) { return connection.add("{names[index]} idle") }
    if mishap is some(:garbles_answer) { connection.add("? ") }
    state = Floor.machine(index)
    connection.add(report(state))
    if state.repeats_at == state.requests.size { connection.add(report(state)) }
  }
}

fn run_machines() {
  tasks.each_index(names.size, index => {
    port = net.Port.of(7000 + index) else panic("it's in range")
    listener = net.listen("127.0.0.1", port) catch e { panic("{e}") }
    tasks.workers(() => listener.next_client(), client => serve(index, client) catch _ {})
  })
}

const left_json = `{"name": "left", "host": "127.0.0.1", "port": 7000}`
const right_json = `{"name": "right", "host": "127.0.0.1", "port": 7001}`

pub fn in_workshop(scene: fn()) {
  one = "\{\"machines\": [{left_json}]}"
  two = "\{\"machines\": [{left_json}, {right_json}]}"
  files: [(Str, [u8])] = [
    ("designs/rose", rose),
    ("designs/tulip", tulip),
    ("designs/banner", banner),
    ("machines-1.json", one),
    ("machines-2.json", two),
  ]
  scenarios.run(main.main, autostart: false, files: files, beside: run_machines, scene)
}

// One machine is the left one. An option that's none is left out, so the spooler's default applies.
pub fn start_spooler(machines: Int = 1, batch: Int? = 3, timeout: Duration? = none) -> HostProcess {
  var arguments = "--designs designs --state state"
  if machines > 0 { arguments.add(" --machines machines-{machines}.json") }
  if batch is some(size) { arguments.add(" --batch {size}") }
  if timeout is some(limit) { arguments.add(" --timeout {limit}") }
  process = start_command(arguments)
  wait(500ms)
  process
}

pub fn enter(spooler: HostProcess, command: Str) {
  spooler.type_text("{command}\n")
  wait(500ms)
}

// Puts a thread on the machine, and tells the spooler.
pub fn thread(spooler: HostProcess, index: Int, color: Str) {
  change_machine(index, machine => machine.thread = color)
  enter(spooler, "thread {names[index]} {color}")
}

pub fn sewn(job: Int) -> Int { Floor.garments().get("{job}") else 0 }

pub fn last_line(spooler: HostProcess) -> Text { spooler.stdout().lines().last() else "" }
