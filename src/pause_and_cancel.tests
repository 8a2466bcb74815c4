// Pauses and cancels jobs on the machines in workshop.tests.
import server/scenarios { HostProcess, power_loss, set_disk_fault, wait }
import ./operator { finish_rose, finish_rose_from, start_rose }
import ./workshop {
  FakeMachine, Floor, Workshop, change_machine, enter, in_workshop, last_line, left, right, sewn,
  start_spooler, thread,
}

with scenarios, Floor = Workshop.new()

fn is_paused_at(spooler: HostProcess, stitch: Int) -> Bool {
  last_line(spooler)
    .starts_with("left: job 1 (rose) is HELD at stitch {stitch} of 7: the operator paused it.")
}

test "a pause counts the outstanding batch, and a retry asks for the thread again" {
  in_workshop(() => {
    spooler = start_spooler()
    start_rose(spooler)
    enter(spooler, "pause 1")
    expect is_paused_at(spooler, 0)

    // The retry may come before the batch's answer.
    if each(false, true) {
      wait(1m)
      expect sewn(1) == 3 and is_paused_at(spooler, 3)
    }

    enter(spooler, "retry 1")
    finish_rose_from(spooler, 3)
  })
}

test "a pause and its outstanding batch outlast a power cut" {
  in_workshop(() => {
    first = start_spooler()
    start_rose(first)
    enter(first, "pause 1")
    power_loss()
    spooler = start_spooler()
    wait(1m)
    expect sewn(1) == 3 and is_paused_at(spooler, 3)
    enter(spooler, "retry 1")
    finish_rose_from(spooler, 3)
  })
}

test "a batch whose design is still being read isn't sent after a pause, even with a retry" {
  in_workshop(() => {
    spooler = start_spooler()
    enter(spooler, "add rose")
    set_disk_fault(:stalled("state/job-1.copy"))
    thread(spooler, left, "red")
    enter(spooler, each("pause 1", "pause 1\nretry 1"))
    set_disk_fault(:ok)
    wait(1m)
    expect sewn(1) == 0
    expect spooler.stdout().contains("HELD at stitch 0 of 7: the operator paused it")
  })
}

test "a retry doesn't wait for the machine's next try, even if the pause came during that delay" {
  in_workshop(() => {
    spooler = start_spooler(timeout: 5s)
    enter(spooler, "add rose")
    change_machine(left, machine => machine.ignores = "")
    expect scenarios.becomes_true(2m, () => last_line(spooler).ends_with("trying again in 32s"))
    change_machine(left, machine => machine.ignores = none)
    enter(spooler, "pause 1\nretry 1")
    expect last_line(spooler).ends_with("thread left red")
  })
}

test "a pause is refused for a job that's missing, hasn't started or is held" {
  in_workshop(() => {
    change_machine(left, machine => machine.ignores = "load")
    spooler = start_spooler(timeout: 5s)
    enter(spooler, "add rose\nadd rose")
    enter(spooler, "pause 1\npause 2\npause 3")
    expect spooler.stdout()
      .ends_with("job 1 hasn't started\njob 2 hasn't started\nthere is no job 3\n")

    change_machine(left, machine => machine.ignores = none)
    wait(10s)
    enter(spooler, "pause 1\npause 1")
    expect last_line(spooler) == "job 1 is already held"
  })
}

test "a job that's canceled gets no further batch" {
  in_workshop(() => {
    spooler = start_spooler()
    start_rose(spooler)
    enter(spooler, "cancel 1\nadd rose")
    wait(1m)
    expect sewn(1) == 3
      and last_line(spooler).starts_with("left: job 2 (rose) is waiting at stitch 0")
  })
}

test "a job that's canceled while an acknowledgement is being saved gets no further batch" {
  in_workshop(() => {
    spooler = start_spooler()
    start_rose(spooler)
    set_disk_fault(:slow(1s))
    wait(3s)
    enter(spooler, "cancel 1")
    wait(1m)
    expect sewn(1) == 3 and last_line(spooler) == "job 1 is canceled"
  })
}

test "a cancel that's refused doesn't stop the job that later gets that number" {
  in_workshop(() => {
    spooler = start_spooler()
    enter(spooler, "cancel 1")
    start_rose(spooler)
    finish_rose(spooler)
  })
}

type Tenths = Int where 0 <= it <= 120
type DiskTenths = Int where 1 <= it <= 10

// When a command is typed, how slow the disk is, and which machine's job it names.
data Timing { delay: Tenths, disk_delay: DiskTenths, is_left: Bool }

// Types `pause` or `cancel` for one of two jobs that are being sewn. No batch of it may follow, and
// the other has to go on. Returns the stopped job's machine and number, and all that was printed.
fn stop_one_of_two(command: Str, timing: Timing) -> (FakeMachine, Text, Text) {
  spooler = start_spooler(machines: 2, batch: 1)
  enter(spooler, "add rose\nadd rose")
  (stopped, other) = if timing.is_left { (left, right) } else { (right, left) }
  job = Floor.machine(stopped).job else panic("each machine has a job")
  for index in [left, right] { thread(spooler, index, "red") }
  set_disk_fault(:slow(100ms * timing.disk_delay))
  wait(100ms * timing.delay)

  // A batch that's already on its way takes a moment to arrive.
  deadline = Clock.now() + 20ms
  enter(spooler, "{command} {job}")
  wait(2m)
  machine = Floor.machine(stopped)
  expect machine.requests.all(((line, at)) => at <= deadline or line == "status")
  expect Floor.machine(other).sewn == 5
  (machine, job, spooler.stdout())
}

test "whenever a job is paused, no batch follows, and the other machine's job goes on" (
  timing: Timing,
) {
  in_workshop(() => {
    (machine, _, printed) = stop_one_of_two("pause", timing)
    expect printed.contains("HELD at stitch {machine.sewn} of 7: the operator paused it")
  })
}

test "whenever a job is canceled, no batch follows, and the other machine's job goes on" (
  timing: Timing,
) {
  in_workshop(() => {
    (_, job, printed) = stop_one_of_two("cancel", timing)
    expect printed.contains("job {job} is canceled")
  })
}
