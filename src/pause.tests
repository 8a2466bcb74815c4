// Pauses jobs on the machines in workshop.tests.
import server/scenarios { HostProcess, power_loss, set_disk_fault, wait }
import ./workshop {
  Floor, Workshop, change_machine, enter, in_workshop, last_line, left, right, sewn, start_spooler,
  thread,
}

with scenarios, Floor = Workshop.new()

// Leaves job 1 on the left machine, which is partway through the first three stitches.
fn start_rose() -> HostProcess {
  spooler = start_spooler()
  enter(spooler, "add rose")
  thread(spooler, left, "red")
  spooler
}

fn is_paused_at(spooler: HostProcess, stitch: Int) -> Bool {
  last_line(spooler)
    .starts_with("left: job 1 (rose) is HELD at stitch {stitch} of 7: the operator paused it.")
}

// The job has to wait for its thread, and then sew the rest of the red stitches.
fn expect_wait_at(spooler: HostProcess, stitch: Int) {
  wait(1m)
  expect sewn(1) == stitch
    and last_line(spooler)
      .ends_with("at stitch {stitch} of 7. Thread red, and type: thread left red")
  thread(spooler, left, "red")
  wait(1m)
  expect sewn(1) == 5 and last_line(spooler).ends_with("thread left green")
}

test "a pause counts the outstanding batch, and a retry asks for the thread again" {
  in_workshop(() => {
    spooler = start_rose()
    enter(spooler, "pause 1")
    expect is_paused_at(spooler, 0)

    // The retry may come before the batch's answer.
    if each(false, true) {
      wait(1m)
      expect sewn(1) == 3 and is_paused_at(spooler, 3)
    }

    enter(spooler, "retry 1")
    expect_wait_at(spooler, 3)
  })
}

test "a pause and its outstanding batch outlast a power cut" {
  in_workshop(() => {
    enter(start_rose(), "pause 1")
    power_loss()
    spooler = start_spooler()
    wait(1m)
    expect sewn(1) == 3 and is_paused_at(spooler, 3)
    enter(spooler, "retry 1")
    expect_wait_at(spooler, 3)
  })
}

test "a batch whose design is still being read isn't sent after a pause, even with a retry" {
  in_workshop(() => {
    spooler = start_spooler()
    enter(spooler, "add rose")
    set_disk_fault(:stalled("state/job-1.copy"))
    thread(spooler, left, "red")
    enter(spooler, each("pause 1", "pause 1\nretry 1"))
    set_disk_fault(:ok)
    wait(1m)
    expect sewn(1) == 0
    expect spooler.stdout().contains("HELD at stitch 0 of 7: the operator paused it")
  })
}

test "a retry doesn't wait for the machine's next try, even if the pause came during that delay" {
  in_workshop(() => {
    spooler = start_spooler(timeout: 5s)
    enter(spooler, "add rose")
    change_machine(left, machine => machine.ignores = "")
    expect scenarios.becomes_true(2m, () => last_line(spooler).ends_with("trying again in 32s"))
    change_machine(left, machine => machine.ignores = none)
    enter(spooler, "pause 1\nretry 1")
    expect last_line(spooler).ends_with("thread left red")
  })
}

test "a pause is refused for a job that's missing, hasn't started or is held" {
  in_workshop(() => {
    change_machine(left, machine => machine.ignores = "load")
    spooler = start_spooler(timeout: 5s)
    enter(spooler, "add rose\nadd rose")
    enter(spooler, "pause 1\npause 2\npause 3")
    expect spooler.stdout()
      .ends_with("job 1 hasn't started\njob 2 hasn't started\nthere is no job 3\n")

    change_machine(left, machine => machine.ignores = none)
    wait(10s)
    enter(spooler, "pause 1\npause 1")
    expect last_line(spooler) == "job 1 is already held"
  })
}

type Tenths = Int where 0 <= it <= 120
type DiskTenths = Int where 1 <= it <= 10

test "whenever a job is paused, no batch follows, and the other machine's job goes on" (
  delay: Tenths,
  disk_delay: DiskTenths,
  is_left: Bool,
) {
  in_workshop(() => {
    spooler = start_spooler(machines: 2, batch: 1)
    enter(spooler, "add rose\nadd rose")
    (paused, other) = if is_left { (left, right) } else { (right, left) }
    job = Floor.machine(paused).job else panic("each machine has a job")
    for index in [left, right] { thread(spooler, index, "red") }
    set_disk_fault(:slow(100ms * disk_delay))
    wait(100ms * delay)

    // A batch that's already on its way takes a moment to arrive.
    deadline = Clock.now() + 20ms
    enter(spooler, "pause {job}")
    wait(2m)
    machine = Floor.machine(paused)
    expect machine.requests.all(((line, at)) => at <= deadline or line == "status")
    expect Floor.machine(other).sewn == 5
    expect spooler.stdout().contains("HELD at stitch {machine.sewn} of 7: the operator paused it")
  })
}
