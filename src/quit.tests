// Quits while the machines in workshop.tests are sewing.
import unix
import server/scenarios { HostProcess, read_file, set_disk_fault, wait }
import ./operator { start_rose }
import ./workshop {
  Floor, Mishap, Workshop, change_machine, enter, in_workshop, last_line, left, right, sewn,
  start_spooler, thread,
}

with scenarios, Floor = Workshop.new()

const waiting = "left: waiting for it to finish its batch\n"

// Leaves the left machine at the start of its second batch, which is stitches 3 to 5.
fn start_second_batch(mishap: Mishap? = none, ignores: Text? = none) -> HostProcess {
  spooler = start_spooler(timeout: 30s)
  start_rose(spooler)
  change_machine(left, machine => (machine.mishap, machine.ignores) = (mishap, ignores))
  wait(3s)
  spooler
}

fn quit(spooler: HostProcess, is_typed: Bool) {
  if is_typed { spooler.type_text("quit\nstatus\n") } else { spooler.close_input() }
}

// Returns what's printed from the quit on.
fn quit_within(spooler: HostProcess, limit: Duration) -> Text {
  seen = spooler.stdout().size
  quit(spooler, each(true, false))
  expect spooler.wait_for_exit(limit) == 0
  spooler.stdout()[seen..]
}

fn is_saved_as_sewing(checkpoint: Int, sent: Int) -> Bool {
  saved = read_file("state/jobs.json") else panic("the job was saved")
  saved.contains("\"active\",\"is_loaded\":true,\"sewn\":{checkpoint},\"sent\":{sent}")
}

test "a batch that's out at a quit counts, even if its machine is then switched off" {
  in_workshop(() => {
    expect quit_within(start_second_batch(), 2s)
      == "{waiting}left: job 1 (rose) is waiting at stitch 5 of 7. Thread green, and type: thread left green\n"

    change_machine(left, machine => machine.job = none)
    second = start_spooler()
    enter(second, "wind 1 5")
    wait(1s)
    thread(second, left, "green")
    expect quit_within(second, 2s) == "{waiting}left: job 1 (rose) is finished\n" and sewn(1) == 7
  })
}

test "the answer that a quit waits for leaves no further batch outstanding" {
  in_workshop(() => {
    first = start_spooler()
    start_rose(first)
    expect quit_within(first, 3s) == waiting and is_saved_as_sewing(3, 3)

    change_machine(left, machine => machine.sewn = 5)
    expect last_line(start_spooler()).contains("HELD at stitch 3 of 7: the machine is at stitch 5")
  })
}

test "a wrong answer that a quit waits for holds the job as usual" {
  in_workshop(() => {
    spooler = start_second_batch()
    change_machine(left, machine => machine.name = "right")
    expect quit_within(spooler, 2s)
      == "{waiting}left: job 1 (rose) is HELD at stitch 3 of 7: the machine at its address is right. Type retry 1, wind 1 STITCH or cancel 1\n"
  })
}

test "a failed connection ends a quit's wait, and leaves the batch outstanding" {
  in_workshop(() => {
    mishap: Mishap =
      each(:hangs_up_after, :hangs_up_in_mid_answer, :garbles_answer, :stops_after_one_stitch)
    expect quit_within(start_second_batch(mishap), 2s) == waiting
    expect is_saved_as_sewing(3, 5) and Floor.machine(left).connections == 1
  })
}

test "a quit only waits for what's left of the batch's time, and even an eighth timeout holds nothing" {
  in_workshop(() => {
    spooler = start_second_batch(ignores: "sew")
    attempt = each(1, 8)
    expect scenarios.becomes_true(10m, () => Floor.machine(left).connections == attempt)
    wait(10s)
    began = Clock.now()
    expect quit_within(spooler, 21s) == waiting and Clock.now() - began > 15s
    expect is_saved_as_sewing(3, 5) and Floor.machine(left).connections == attempt
  })
}

test "a signal doesn't wait for a batch, even after a quit" {
  in_workshop(() => {
    spooler = start_second_batch(ignores: "sew")
    has_quit = each(false, true)
    if has_quit { enter(spooler, "quit") }
    (signal, exit_code) = each<(unix.SignalKind, Int)>((:term, 143), (:int, 130), (:hup, 129))
    spooler.signal(signal)
    expect spooler.wait_for_exit(1s) == exit_code
    expect spooler.stdout().ends_with(waiting) == has_quit and is_saved_as_sewing(3, 5)
  })
}

test "a quit doesn't wait for the answer to a load or a wind" {
  in_workshop(() => {
    change_machine(left, machine => machine.ignores = each("load", "wind"))
    spooler = start_spooler()
    enter(spooler, "add rose")
    if Floor.machine(left).job is not none { enter(spooler, "wind 1 0") }
    expect quit_within(spooler, 1s) == ""
  })
}

type Tenths = Int where 0 <= it <= 80
type DiskTenths = Int where 0 <= it <= 5

test "whenever the operator quits, nothing more is sent, and all that was sewn is saved" (
  delay: Tenths,
  disk_delay: DiskTenths,
  is_typed: Bool,
) {
  in_workshop(() => {
    // The right machine's batch outlasts the left one's next poll.
    change_machine(right, machine => machine.stitch_time = 7s)
    spooler = start_spooler(machines: 2)
    enter(spooler, "add rose\nadd rose")
    if disk_delay > 0 { set_disk_fault(:slow(100ms * disk_delay)) }
    for index in [left, right] { thread(spooler, index, "red") }

    // A quit isn't read until the commands before it are done.
    expect scenarios.becomes_true(1m, () => spooler.stdout().count("is sewing") == 2)
    wait(100ms * delay)

    // A request that's already on its way takes a moment to arrive.
    quit(spooler, is_typed)
    wait(20ms)
    at_quit = [left, right].map(index => Floor.machine(index))
    expect spooler.wait_for_exit(1m) == 0
    set_disk_fault(:ok)
    wait(1m)

    saved = start_spooler(machines: 0).stdout()
    for index, was in at_quit {
      now = Floor.machine(index)
      expect now.requests == was.requests and now.connections == was.connections
      expect saved.lines().any(
        line => line.starts_with("{now.name}: job") and line.contains("at stitch {now.sewn} of")
      )
      if was.is_busy {
        expect spooler.stdout().count(waiting.replace("left", now.name)) == 1
      }
    }
  })
}
