// These tests run the real main against the machines in workshop.tests.
import server/scenarios { HostProcess, read_file, wait, write_file }
import ./operator { attend_and_wind, finish_rose, start_rose }
import ./workshop {
  Floor, Mishap, Workshop, change_machine, sewn, enter, in_workshop, last_line, left, right, rose,
  start_spooler, thread, tulip,
}

with scenarios, Floor = Workshop.new()

test "a job is sewn from start to end" {
  in_workshop(() => {
    spooler = start_spooler()
    enter(spooler, "add rose")
    thread(spooler, left, "red")
    wait(1m)
    enter(spooler, "thread left red")
    enter(spooler, "retry 1")
    thread(spooler, left, "green")
    wait(5s)
    enter(spooler, "status")
    expect spooler.stdout() == """
      there are no jobs
      job 1 (rose) is queued, with 7 stitches
      left: job 1 (rose) is loading
      left: job 1 (rose) is waiting at stitch 0 of 7. Hoop the garment, thread red, and type: thread left red
      left: job 1 (rose) is sewing at stitch 0 of 7
      left: job 1 (rose) is waiting at stitch 5 of 7. Thread green, and type: thread left green
      left isn't waiting for red
      job 1 isn't held
      left: job 1 (rose) is sewing at stitch 5 of 7
      left: job 1 (rose) is finished
      there are no jobs

      """
    expect Floor.garments() == Map.of_pairs([("1", 7)]) and read_file("state/job-1.copy") is none
  })
}

test "a design with a byte-order mark is sewn like any other, under its whole file's digest" {
  in_workshop(() => {
    write_file("designs/rose", workshop.marked_rose)
    spooler = start_spooler()
    start_rose(spooler)
    wait(1m)
    finish_rose(spooler)
    expect Floor.machine(left).digest == workshop.digest_of(workshop.marked_rose)
  })
}

test "while one machine waits for its thread, the other works through the queue" {
  in_workshop(() => {
    spooler = start_spooler(machines: 2)
    enter(spooler, "add rose\nadd rose\nadd rose")
    thread(spooler, left, "red")
    for _ in 0..2 {
      for color in ["red", "green"] {
        thread(spooler, right, color)
        wait(6s)
      }
    }

    expect Floor.garments().values().sorted() == [5, 7, 7]
    thread(spooler, left, "green")
    wait(5s)
    expect Floor.garments().values() == [7, 7, 7]
  })
}

// Confirms each of these threads in turn, and leaves time for its stitches.
fn sew_colors(spooler: HostProcess, colors: [Str]) {
  for color in colors {
    prompt = spooler.stdout().lines().last_where(line => line.starts_with("left: ")) else ""
    expect prompt.ends_with("thread left {color}")
    thread(spooler, left, color)
    wait(6s)
  }
}

test "one machine sews different designs in turn, even from a file of the same name" {
  in_workshop(() => {
    spooler = start_spooler()
    enter(spooler, "add rose\nadd tulip\nadd rose")
    write_file("designs/rose", tulip)
    enter(spooler, "add rose")
    for job, design in [rose, tulip, rose, tulip] {
      expect Floor.machine(left).digest == workshop.digest_of(design)
      if design == rose {
        sew_colors(spooler, ["red", "green"])
      } else {
        sew_colors(spooler, ["blue", "gold", "blue"])
      }

      expect sewn(job + 1) == 7
    }

    expect last_line(spooler) == "left: job 4 (rose) is finished"
  })
}

test "a job that's retried partway through its second color asks for that thread" {
  in_workshop(() => {
    spooler = start_spooler()
    enter(spooler, "add tulip")
    sew_colors(spooler, ["blue"])
    thread(spooler, left, "gold")
    change_machine(left, machine => machine.mishap = :refuses_batch)
    wait(6s)
    enter(spooler, "retry 1")
    expect last_line(spooler)
      == "left: job 1 (tulip) is waiting at stitch 4 of 7. Thread gold, and type: thread left gold"
    sew_colors(spooler, ["gold", "blue"])
    expect sewn(1) == 7
  })
}

test "a connection that drops just before a thread change doesn't skip it" {
  in_workshop(() => {
    spooler = start_spooler()
    start_rose(spooler)
    mishap: Mishap =
      each(:hangs_up_before, :hangs_up_after, :hangs_up_in_mid_answer, :garbles_answer)
    change_machine(left, machine => machine.mishap = mishap)
    finish_rose(spooler)
    expect Floor.machine(left).connections == 2
  })
}

test "a machine that stops inside a batch is held, however often it's retried" {
  in_workshop(() => {
    spooler = start_spooler()
    start_rose(spooler)
    change_machine(left, machine => machine.mishap = :stops_after_one_stitch)
    for _ in 0..2 {
      wait(1m)
      expect sewn(1) == 4
        and last_line(spooler)
          == "left: job 1 (rose) is HELD at stitch 3 of 7: the machine is at stitch 4. Type retry 1, wind 1 STITCH or cancel 1"
      enter(spooler, "retry 1")
    }

    enter(spooler, "cancel 1\nadd rose")
    expect last_line(spooler).starts_with("left: job 2 (rose) is waiting at stitch 0")
  })
}

test "a machine that answers a batch without sewing it is held" {
  in_workshop(() => {
    spooler = start_spooler()
    start_rose(spooler)
    change_machine(left, machine => machine.mishap = :refuses_batch)
    wait(1m)
    expect sewn(1) == 3
      and last_line(spooler)
        .contains("HELD at stitch 3 of 7: the machine didn't sew its last batch")

    enter(spooler, "retry 1")
    thread(spooler, left, "red")
    finish_rose(spooler)
  })
}

test "after a repeated answer holds a job, one wind gets it going" {
  in_workshop(() => {
    spooler = start_spooler()
    enter(spooler, "add rose")
    change_machine(left, machine => machine.repeats_at = machine.requests.size + 1)
    thread(spooler, left, "red")
    wait(each(0s, 1m))
    expect last_line(spooler)
      .contains("HELD at stitch 0 of 7: the machine didn't sew its last batch")

    enter(spooler, "wind 1 0")
    wait(5s)
    thread(spooler, left, "red")
    finish_rose(spooler)
    expect Floor.machine(left).connections == 2 and not spooler.stdout().contains("again")
  })
}

test "whichever answer is repeated, it costs one hold at most, and every job is finished" {
  in_workshop(() => {
    number = each(1..=24)
    change_machine(left, machine => machine.repeats_at = number)

    // This operator doesn't look whether the hoop has stopped before they thread the machine.
    change_machine(left, machine => machine.stitch_time = 100ms)
    spooler = start_spooler()
    enter(spooler, "add rose\nadd tulip")
    enter(spooler, "wind 1 0")
    attend_and_wind(spooler, 25)
    expect sewn(1) == 7 and sewn(2) == 7 and spooler.stdout().count("is finished") == 2
    expect spooler.stdout().count("HELD") <= 1 and not spooler.stdout().contains("trying again")
  })
}

test "a hold by a machine that has just come back changes the connection once, without a word" {
  in_workshop(() => {
    spooler = start_spooler()
    start_rose(spooler)
    change_machine(left, machine => machine.mishap = :stops_after_one_stitch)
    wait(5m)
    expect Floor.machine(left).connections == 3 and spooler.stdout().ends_with("""
      left: it closed the connection; trying again in 1s
      left: answering again
      left: job 1 (rose) is HELD at stitch 3 of 7: the machine is at stitch 4. Type retry 1, wind 1 STITCH or cancel 1

      """)
  })
}

test "a batch that was sewn before another machine took the address still counts" {
  in_workshop(() => {
    spooler = start_spooler()
    start_rose(spooler)
    change_machine(left, machine => machine.mishap = :hangs_up_after)
    wait(3s)
    change_machine(left, machine => machine.name = "right")
    wait(10s)
    expect sewn(1) == 5
      and spooler.stdout().contains("HELD at stitch 3 of 7: the machine at its address is right")

    change_machine(left, machine => machine.name = "left")
    enter(spooler, "retry 1")
    expect last_line(spooler).ends_with("thread left green")
    finish_rose(spooler)
  })
}

test "another machine at a machine's address is hung up on, and given no job" {
  in_workshop(() => {
    change_machine(left, machine => machine.name = "right")
    spooler = start_spooler()
    enter(spooler, "add rose")
    wait(1m)
    machine = Floor.machine(left)
    expect machine.requests.map(((line, _)) => line) == List.filled(machine.connections, "status")
    expect last_line(spooler) == "left: the machine at its address is right; trying again in 32s"
  })
}

test "an answer that's far too long is dropped, and doesn't hold the job" {
  in_workshop(() => {
    spooler = start_spooler()
    start_rose(spooler)
    change_machine(left, machine => machine.name = "x".repeat(2000))
    wait(10s)
    change_machine(left, machine => machine.name = "left")
    wait(10s)
    expect not spooler.stdout().contains("xxx")
    finish_rose(spooler)
  })
}

table Meddling | reason: Str {
  other_design | "the machine has another job or design loaded"
  other_job    | "the machine has another job or design loaded"
  cleared      | "the machine has no design loaded"
  wound_on     | "the machine is at stitch 6"
  swapped      | "the machine at its address is right"
}

test "a machine that's meddled with during a thread change is held until it's put right" {
  in_workshop(() => {
    spooler = start_spooler()
    start_rose(spooler)
    wait(6s)
    proper = Floor.machine(left)
    meddling = each(Meddling.all)
    change_machine(left, machine => match meddling {
      :other_design => machine.digest += "0"
      :other_job => machine.job = "2"
      :cleared => machine.job = none
      :wound_on => machine.sewn = 6
      :swapped => machine.name = "right"
    })

    thread(spooler, left, "green")
    wait(1m)
    expect sewn(1) == 5
      and spooler.stdout().contains("is HELD at stitch 5 of 7: {meddling.reason}.")

    change_machine(left, machine => machine = workshop.FakeMachine {
      ..proper,
      connections: machine.connections,
    })

    wait(1m)
    expect sewn(1) == 5
    enter(spooler, "retry 1")
    finish_rose(spooler)
  })
}

test "editing a design doesn't change a job that has been added" {
  in_workshop(() => {
    spooler = start_spooler()
    enter(spooler, "add rose")
    write_file("designs/rose", rose.replace("3 0", "3 9"))
    thread(spooler, left, "red")
    finish_rose(spooler)
  })
}

test "a job whose copy of the design is damaged is held" {
  in_workshop(() => {
    spooler = start_spooler()
    enter(spooler, "add rose")
    write_file("state/job-1.copy", each(rose.replace("1 0", "1 9"), ""))
    thread(spooler, left, "red")
    expect last_line(spooler).contains("HELD at stitch 0 of 7: the spooler's copy")

    write_file("state/job-1.copy", rose)
    enter(spooler, "retry 1")
    thread(spooler, left, "red")
    finish_rose(spooler)
  })
}

test "a silent machine is retried with growing delays, and its job is then held" {
  in_workshop(() => {
    spooler = start_spooler(timeout: 5s)
    start_rose(spooler)
    change_machine(left, machine => machine.ignores = each("", "sew"))
    wait(3m)
    expect last_line(spooler).contains("HELD at stitch 3 of 7: the machine stopped answering")

    // Each attempt lasts for the timeout.
    times = Floor.machine(left).connected_at
    delays = List.filled_by(6, i => (times[i + 2] - times[i + 1] - 5s + 500ms).seconds())
    expect delays == [2, 4, 8, 16, 32, 60]

    change_machine(left, machine => machine.ignores = none)
    wait(5m)
    expect sewn(1) == 3 and last_line(spooler) == "left: answering again"
    enter(spooler, "retry 1")
    thread(spooler, left, "red")
    finish_rose(spooler)
  })
}

test "a batch that was sewn before a long silence counts, and a retry doesn't wait" {
  in_workshop(() => {
    spooler = start_spooler(timeout: 5s)
    start_rose(spooler)
    change_machine(left, machine => machine.mishap = :hangs_up_after)
    wait(3s)
    change_machine(left, machine => machine.ignores = "")
    wait(3m)
    expect last_line(spooler).contains("HELD at stitch 3 of 7: the machine stopped answering")

    change_machine(left, machine => machine.ignores = none)
    enter(spooler, "retry 1")
    expect last_line(spooler).ends_with("thread left green")
    finish_rose(spooler)
  })
}

// The last two red stitches meet with a mishap, and the machine is silent until its job is held.
// It then answers again, before the operator has done anything.
fn hold_in_mid_batch(spooler: HostProcess, mishap: Mishap) {
  start_rose(spooler)
  change_machine(left, machine => machine.mishap = mishap)
  wait(3s)
  change_machine(left, machine => machine.ignores = "")
  wait(3m)
  expect last_line(spooler).contains("HELD at stitch 3 of 7: the machine stopped answering")
  change_machine(left, machine => machine.ignores = none)
  wait(2m)
}

test "a held machine that has reported a broken batch can't be wound on past it" {
  in_workshop(() => {
    spooler = start_spooler(timeout: 5s)
    hold_in_mid_batch(spooler, each(:hangs_up_before, :stops_after_one_stitch))
    change_machine(left, machine => machine.sewn = 5)
    enter(spooler, "retry 1")
    expect last_line(spooler).contains("HELD at stitch 3 of 7: the machine is at stitch 5")
  })
}

test "a held machine that has acknowledged its batch can't be wound back to sew it again" {
  in_workshop(() => {
    spooler = start_spooler(timeout: 5s)
    hold_in_mid_batch(spooler, :hangs_up_after)
    expect last_line(spooler).contains("HELD at stitch 5 of 7: the machine stopped answering")
    change_machine(left, machine => machine.sewn = 3)
    enter(spooler, "retry 1")
    expect last_line(spooler).contains("HELD at stitch 5 of 7: the machine is at stitch 3")

    change_machine(left, machine => machine.sewn = 5)
    enter(spooler, "retry 1")
    finish_rose(spooler)
  })
}

test "a silent machine doesn't stop another, and takes no job" {
  in_workshop(() => {
    change_machine(right, machine => machine.ignores = "")
    spooler = start_spooler(machines: 2)
    enter(spooler, "add rose\nadd rose")
    thread(spooler, left, "red")
    wait(6s)
    thread(spooler, left, "green")
    wait(3s)
    expect sewn(1) == 7 and last_line(spooler).starts_with("left: job 2 (rose) is waiting")
  })
}

test "a job waits for a machine that has been taken off the list" {
  in_workshop(() => {
    enter(start_spooler(), "add rose")
    scenarios.kill()
    spooler = start_spooler(machines: 0)
    expect last_line(spooler) == "left: not in the list of machines, so job 1 has to wait"
  })
}
