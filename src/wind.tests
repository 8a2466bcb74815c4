// Winds jobs on the machines in workshop.tests.
import server/scenarios { HostProcess, kill, power_loss, set_disk_fault, wait, write_file }
import ./operator { attend, attend_and_wind, finish_rose_from, start_rose }
import ./steps { Side, Step, has_printed_refusal, take_step }
import ./workshop {
  Floor, Mishap, Workshop, change_machine, enter, in_workshop, last_line, left, rose, sewn,
  start_spooler, thread,
}

with scenarios, Floor = Workshop.new()

// Leaves job 1 on the left machine, waiting for green at stitch 5.
fn sew_red() -> HostProcess {
  spooler = start_spooler(timeout: 5s)
  start_rose(spooler)
  wait(6s)
  change_machine(left, machine => machine.requests = [])
  spooler
}

// What the machine has been sent, with the digest left out.
fn requests() -> List<Text> {
  Floor.machine(left).requests.map(((line, _)) => line.replace(" {workshop.digest_of(rose)}", ""))
}

fn expect_hold(spooler: HostProcess, reason: Str) {
  expect spooler.stdout().lines().last_where(line => line.starts_with("left: job"))
    == "left: job 1 (rose) is HELD at stitch 5 of 7: {reason}. Type retry 1, wind 1 STITCH or cancel 1"
}

test "a wind follows a status at once, wherever the machine is in the design, or if it's idle" {
  in_workshop(() => {
    spooler = sew_red()
    (job, place) = each(("1", 5), ("1", 2), ("1", 6), ("", 0))
    change_machine(left, machine => {
      machine.job = if job == "" { none } else { job }
      machine.sewn = place
    })

    enter(spooler, "wind 1 2")
    expect requests() == ["status", "wind 1 2 2,0"]
    expect last_line(spooler) == "left: job 1 (rose) is being wound to stitch 2 of 7"
    finish_rose_from(spooler, 2)
  })
}

test "a batch that's outstanding at a wind counts toward the furthest checkpoint" {
  in_workshop(() => {
    spooler = sew_red()
    thread(spooler, left, "green")
    enter(spooler, "pause 1\nwind 1 6\nwind 1 1")
    expect spooler.stdout().contains("job 1 can't be wound past stitch 5")
    wait(5s)
    expect requests() == ["status", "sew 1 5 5,0 6,0", "wind 1 1 1,0"]

    power_loss()
    second = start_spooler()
    enter(second, "wind 1 6")
    wait(5s)
    expect last_line(second)
      .ends_with("at stitch 6 of 7. Thread green, and type: thread left green")
    enter(second, "wind 1 4")
    finish_rose_from(second, 4)
  })
}

test "a wind whose answer is lost is sent again after the next status" {
  in_workshop(() => {
    spooler = sew_red()
    mishap: Mishap =
      each(:hangs_up_before, :hangs_up_after, :hangs_up_in_mid_answer, :garbles_answer)
    change_machine(left, machine => machine.mishap = mishap)
    enter(spooler, "wind 1 2")
    wait(5s)
    expect requests() == ["status", "wind 1 2 2,0", "status", "wind 1 2 2,0"]
    finish_rose_from(spooler, 2)
  })
}

test "a wind that's cut short by a kill or a power cut is sent again at the next start" {
  in_workshop(() => {
    enter(sew_red(), "wind 1 2")
    if each(false, true) { kill() } else { power_loss() }
    spooler = start_spooler()
    wait(5s)
    expect requests() == ["status", "wind 1 2 2,0", "status", "wind 1 2 2,0"]
    finish_rose_from(spooler, 2)
  })
}

test "a stitch that's named while the machine is moving replaces the old one" {
  in_workshop(() => {
    spooler = sew_red()
    enter(spooler, "wind 1 2")
    enter(spooler, "wind 1 4")
    finish_rose_from(spooler, 4)
    expect not spooler.stdout().contains("waiting at stitch 2")
  })
}

test "a pause while the machine is moving leaves the checkpoint where it was" {
  in_workshop(() => {
    spooler = sew_red()
    enter(spooler, "wind 1 2")
    enter(spooler, "pause 1")
    wait(1m)
    expect_hold(spooler, "the operator paused it")
    enter(spooler, "retry 1")
    expect_hold(spooler, "the machine is at stitch 2")
    enter(spooler, "wind 1 2")
    finish_rose_from(spooler, 2)
  })
}

test "a machine that doesn't wind, or never answers, is held and isn't asked again" {
  in_workshop(() => {
    spooler = sew_red()
    is_silent = each(false, true)
    change_machine(left, machine => if is_silent {
      machine.ignores = "wind"
    } else {
      machine.mishap = :refuses_batch
    })

    enter(spooler, "wind 1 2")
    wait(5m)
    change_machine(left, machine => machine.ignores = none)
    wait(2m)
    expect_hold(
      spooler,
      if is_silent {
        "the machine stopped answering"
      } else {
        "the machine didn't wind to stitch 2"
      },
    )
    expect requests().count(line => line != "status") == if is_silent { 8 } else { 1 }
    enter(spooler, "wind 1 2")
    finish_rose_from(spooler, 2)
  })
}

table Meddling | reason: Str {
  other_design | "the machine has another job or design loaded"
  other_job    | "the machine has another job or design loaded"
  swapped      | "the machine at its address is right"
  damaged_copy | "the spooler's copy of the design is damaged or can't be read"
}

test "no wind is sent to another machine, over another job or design, or from a damaged copy" {
  in_workshop(() => {
    enter(sew_red(), "quit")
    spooler = start_spooler()
    meddling = each(Meddling.all)
    match meddling {
      :other_design => change_machine(left, machine => machine.digest += "0")
      :other_job => change_machine(left, machine => machine.job = "2")
      :swapped => change_machine(left, machine => machine.name = "right")
      :damaged_copy => write_file("state/job-1.copy", rose.replace("2 0", "2 9"))
    }

    enter(spooler, "wind 1 2")
    wait(1m)
    expect_hold(spooler, meddling.reason)
    expect requests().all(line => line == "status")
  })
}

test "a job that's held for another job or design is wound once its machine is idle" {
  in_workshop(() => {
    spooler = sew_red()
    is_other_job = each(false, true)
    change_machine(left, machine => if is_other_job {
      machine.job = "2"
    } else {
      machine.digest += "0"
    })

    wait(1m)
    expect_hold(spooler, "the machine has another job or design loaded")

    change_machine(left, machine => machine.job = none)
    workshop.drop_connection(left)
    enter(spooler, "wind 1 4")
    finish_rose_from(spooler, 4)
  })
}

test "a wind whose design is still being read isn't sent once it's dropped or replaced" {
  in_workshop(() => {
    enter(sew_red(), "quit")
    spooler = start_spooler()
    set_disk_fault(:stalled("state/job-1.copy"))
    enter(spooler, "wind 1 2")
    command = each("pause 1", "cancel 1", "wind 1 3")
    enter(spooler, command)
    set_disk_fault(:ok)
    wait(1m)
    expect requests().filter(line => line != "status").join("")
      == if command == "wind 1 3" { "wind 1 3 3,0" } else { "" }
  })
}

test "a wind for a machine that's still silent is dropped at its next failure" {
  in_workshop(() => {
    spooler = sew_red()
    change_machine(left, machine => machine.ignores = "")
    wait(5m)
    enter(spooler, "wind 1 4")
    wait(10s)
    change_machine(left, machine => machine.ignores = none)
    wait(5m)
    expect_hold(spooler, "the machine stopped answering")
    expect requests().all(line => line == "status")
  })
}

test "a machine that was off until its job was held finishes its garment after a wind" {
  in_workshop(() => {
    spooler = sew_red()
    change_machine(left, machine => machine.ignores = "")
    expect scenarios.becomes_true(5m, () => last_line(spooler).contains("HELD"))
    expect_hold(spooler, "the machine stopped answering")
    change_machine(left, machine => (machine.ignores, machine.job) = (none, none))
    wait(each(0s, 2m))
    enter(spooler, "wind 1 4")
    finish_rose_from(spooler, 4)
  })
}

test "whatever fails while jobs are paused and wound, no stitch is skipped or in the wrong thread" {
  in_workshop(() => {
    first = start_spooler(machines: 2)
    enter(first, "add rose\nadd tulip")
    attend(first, 3)
    simulate(() => {
      enter(first, "pause 1\nwind 1 2\npause 2\nwind 2 0")
      attend_and_wind(first, 2)
    })

    kill()
    second = start_spooler(machines: 2)
    attend_and_wind(second, 16)
    enter(second, "status")
    expect last_line(second) == "there are no jobs" and sewn(1) == 7 and sewn(2) == 7
  })
}

type Stitch = Int where 0 <= it <= 7

type Rescue =
  | step(Step)
  | pause(Side)
  | wind(Side, Stitch)
  | pause_and_wind(Side, Stitch)
  | retry(Side)
  | lose_place(Side)
  | break_thread(Side)

type Rescues = List<Rescue> where it.size <= 12

test "pauses, winds, mishaps and restarts in any order leave every job finished with no gap" (
  rescues: Rescues,
) {
  in_workshop(() => {
    var spooler = start_spooler(machines: 2)
    enter(spooler, "add tulip\nadd rose")
    attend(spooler, 2)
    for rescue in rescues {
      match rescue {
        :step(step) => take_step(edit spooler, step, has_printed_refusal(spooler))
        :pause(side) => enter(spooler, "pause {side + 1}")
        :wind(side, stitch) => enter(spooler, "wind {side + 1} {stitch}")
        :pause_and_wind(side, stitch) =>
          enter(spooler, "pause {side + 1}\nwind {side + 1} {stitch}")
        :retry(side) => enter(spooler, "retry {side + 1}")
        :lose_place(side) =>
          change_machine(side, machine => if not machine.is_busy { machine.job = none })
        :break_thread(side) =>
          change_machine(side, machine => machine.mishap = :stops_after_one_stitch)
      }
    }

    attend_and_wind(spooler, 30)
    enter(spooler, "status")
    expect last_line(spooler) == "there are no jobs" and sewn(1) == 7 and sewn(2) == 7
  })
}
