// Holds the spooler to the times and counts that README.md and NOTES.md give.
import server/scenarios { HostProcess, wait, write_file }
import ./operator { start_rose }
import ./workshop {
  Floor, Mishap, Workshop, change_machine, drop_connection, enter, in_workshop, last_line, left,
  right, sewn, start_spooler, thread,
}

with scenarios, Floor = Workshop.new()

// What's printed at each failure of a run.
const delays: List<Text> = [
  "in 1s", "in 2s", "in 4s", "in 8s", "in 16s", "in 32s", "in 60s", "every 60s",
]

fn retry_notices(spooler: HostProcess) -> List<Text> {
  spooler.stdout().lines().filter(line => line.contains("trying again")).map(line => "{line}")
}

type Idleness = no_job | needs_thread | held

test "a machine with nothing to sew is asked for its status every 10 s" {
  in_workshop(() => {
    spooler = start_spooler()
    idleness = each(Idleness.all)
    if idleness is not :no_job { enter(spooler, "add rose") }
    if idleness is :held { change_machine(left, machine => machine.sewn = 1) }

    // The operator does nothing, so only a poll can find the disagreement.
    wait(10s)
    expect last_line(spooler).contains("HELD") == (idleness is :held)

    change_machine(left, machine => machine.requests = [])
    wait(1m)
    requests = Floor.machine(left).requests
    expect requests.size == 6 and requests.all(((line, _)) => line == "status")
    for i in 1..requests.size {
      expect (requests[i].1 - requests[i - 1].1 + 500ms).seconds() == 10
    }
  })
}

test "separate failures never add up to a hold, or to a longer delay" {
  in_workshop(() => {
    spooler = start_spooler(timeout: 5s)
    enter(spooler, "add rose")
    for count in 1..=12 {
      change_machine(left, machine => machine.ignores = "")
      expect scenarios.becomes_true(20s, () => retry_notices(spooler).size == count)
      change_machine(left, machine => machine.ignores = none)
      wait(30s)
    }

    notices = retry_notices(spooler)
    expect notices.size == 12 and notices.all(line => line.ends_with("trying again in 1s"))
    expect not spooler.stdout().contains("HELD")
    thread(spooler, left, "red")
    wait(6s)
    expect sewn(1) == 5
  })
}

test "a machine that closes quiet connections waits at a thread change without a word" {
  in_workshop(() => {
    change_machine(left, machine => machine.quiet_limit = 5s)
    spooler = start_spooler()
    start_rose(spooler)
    wait(10m)
    expect retry_notices(spooler).is_empty() and last_line(spooler).ends_with("thread left green")
    thread(spooler, left, "green")
    wait(2s)
    expect last_line(spooler) == "left: job 1 (rose) is finished"
  })
}

test "however and whenever a machine closes quiet connections, the operator sees no difference" {
  in_workshop(() => {
    (limit, by_reset) = (each(200ms, 5s, 10s), each(false, true))
    change_machine(
      left,
      machine => (machine.quiet_limit, machine.hangs_up_by_reset) = (limit, by_reset),
    )

    // The right machine keeps its connection, and is given the same work.
    spooler = start_spooler(machines: 2)
    wait(4m)
    enter(spooler, "add rose\nadd rose")
    for step in [
      "red", "pause 1\npause 2", "retry 1\nretry 2", "wind 1 2\nwind 2 2", "red", "green",
    ] {
      wait(4m)
      if step.has(' ') {
        enter(spooler, step)
      } else {
        for index in [left, right] { thread(spooler, index, step) }
      }
    }

    wait(5s)
    expect lines_about(spooler, left) == lines_about(spooler, right)
    expect sewn(1) == 7 and sewn(2) == 7
  })
}

// Leaves out the machine's name and its job's number.
fn lines_about(spooler: HostProcess, index: Int) -> List<Text> {
  machine = Floor.machine(index)
  job = machine.job else panic("each machine has had a job")
  lines = spooler.stdout().lines().filter(line => line.starts_with(machine.name))
  lines.map(line => line.replace(machine.name, "").replace("stitch ", "#").replace(" {job}", ""))
}

test "a closed quiet connection ends a run of failures, and a failure of the new one counts" {
  in_workshop(() => {
    change_machine(left, machine => machine.ignores = "")
    spooler = start_spooler(timeout: 2s)
    expect scenarios.becomes_true(1m, () => retry_notices(spooler).size == 3)
    change_machine(left, machine => machine.ignores = none)
    expect scenarios.becomes_true(1m, () => last_line(spooler) == "left: answering again")

    drop_connection(left)
    change_machine(left, machine => machine.ignores = "")
    wait(12.5s)
    expect retry_notices(spooler)[3..] == ["left: no answer in 2s; trying again in 1s"]
  })
}

test "a job is held at the eighth failure in a row, and later ones aren't printed" {
  in_workshop(() => {
    spooler = start_spooler(timeout: 5s)
    enter(spooler, "add rose")
    change_machine(left, machine => machine.ignores = "")
    expect scenarios.becomes_true(2m, () => retry_notices(spooler).size == 7)
    wait(1m)
    expect not spooler.stdout().contains("HELD")
    wait(6s)
    expect last_line(spooler).contains("HELD at stitch 0 of 7: the machine stopped answering")

    wait(5m)
    expect retry_notices(spooler)
      == delays.map(delay => "left: no answer in 5s; trying again {delay}")

    // If the machine is still silent, a retry ends in the same hold at its first failure.
    enter(spooler, "retry 1")
    expect last_line(spooler).ends_with("will be checked again at stitch 0 of 7")
    wait(10s)
    expect last_line(spooler).contains("HELD at stitch 0 of 7: the machine stopped answering")
  })
}

// The left machine takes 1.2 s over each batch of the banner, and is given 1 s.
fn start_slow_banner() -> HostProcess {
  change_machine(left, machine => machine.stitch_time = 120ms)
  spooler = start_spooler(batch: 10, timeout: 1s)
  enter(spooler, "add banner")
  spooler
}

test "a machine that's late with every batch finishes its job" {
  in_workshop(() => {
    spooler = start_slow_banner()
    thread(spooler, left, "red")
    wait(30s)
    expect retry_notices(spooler) == List.filled(12, "left: no answer in 1s; trying again in 1s")
    expect sewn(1) == 120 and last_line(spooler) == "left: job 1 (banner) is finished"
  })
}

// The ways that a connection can fail before its second answer.
table Failure   | ignores: Text? | mishap: Mishap? {
  silent        | ""             | none
  ignores_batch | "sew"          | none
  loses_batch   | none           | :hangs_up_before
  late          | none           | none
}

type Failures = List<Failure> where it.size <= 11

fn set_failure(failure: Failure) {
  change_machine(left, machine => {
    machine.ignores = failure.ignores
    machine.mishap = failure.mishap
  })
}

test "only the failures since the checkpoint last moved count toward a delay or a hold" (
  failures: Failures,
) {
  in_workshop(() => {
    spooler = start_slow_banner()
    change_machine(left, machine => machine.thread = "red")
    spooler.type_text("thread left red\n")

    var in_a_row = 0, has_progress_to_report = false
    for i, failure in failures {
      set_failure(failure)
      if failure is not :silent {
        if has_progress_to_report { in_a_row = 0 }
        has_progress_to_report = failure is :late
      }

      in_a_row += 1
      expect scenarios.becomes_true(2m, () => retry_notices(spooler).size == i + 1)
      expect retry_notices(spooler)[i].ends_with("trying again {delays[in_a_row - 1]}")
      wait(100ms)
      expect spooler.stdout().contains("HELD") == (in_a_row == 8)
      if in_a_row == 8 { break }
    }
  })
}

test "while one machine goes silent and is held, the other's job goes on" {
  in_workshop(() => {
    spooler = start_spooler(machines: 2, timeout: 5s)
    enter(spooler, "add rose\nadd rose")
    (silent, healthy) = each((left, right), (right, left))
    change_machine(silent, machine => machine.ignores = "")
    thread(spooler, healthy, "red")
    wait(4m)
    expect Floor.machine(healthy).sewn == 5
    expect spooler.stdout().count("HELD") == 1
      and last_line(spooler).starts_with(workshop.names[silent])

    thread(spooler, healthy, "green")
    wait(2s)
    expect Floor.machine(healthy).sewn == 7
  })
}

test "by default a batch has 100 stitches, and a machine has a minute to sew it" {
  in_workshop(() => {
    write_file("designs/long", "thread red\n{"0 0\n".repeat(150)}end\n")
    change_machine(left, machine => machine.ignores = "sew")
    spooler = start_spooler(batch: none)
    enter(spooler, "add long")
    thread(spooler, left, "red")
    expect Floor.machine(left).requests.last()?.0.count(",") == 100
    wait(59s)
    expect retry_notices(spooler).is_empty()
    wait(1s)
    expect retry_notices(spooler) == ["left: no answer in 60s; trying again in 1s"]
  })
}

test "a shutdown doesn't wait for a silent machine, or for its next retry" {
  in_workshop(() => {
    change_machine(left, machine => machine.ignores = "")
    spooler = start_spooler(timeout: 5s)
    wait(each(1s, 40s))
    notices = retry_notices(spooler)
    spooler.type_text("quit\n")
    expect spooler.wait_for_exit(1s) == 0

    // Counting the shutdown as a failure could hold a job.
    expect retry_notices(spooler) == notices
  })
}
