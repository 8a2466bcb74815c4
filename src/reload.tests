// Reloads jobs on the machines in workshop.tests. The rose's file is corrected to be the tulip.
import server/scenarios { HostProcess, kill, power_loss, set_disk_fault, wait, write_file }
import ./operator { attend }
import ./steps { Side, Step, has_printed_refusal, take_step }
import ./workshop {
  Floor, Workshop, change_machine, digest_of, enter, in_workshop, last_line, left, right, rose,
  sewn, start_spooler, thread, tulip,
}

with scenarios, Floor = Workshop.new()

fn reload(spooler: HostProcess) {
  write_file("designs/rose", tulip)
  enter(spooler, "reload rose")
}

// The job has to be waiting for its first thread, and is then sewn to its end.
fn sew_corrected(spooler: HostProcess, index: Int, job: Int) {
  wait(1m)
  name = workshop.names[index]
  expect sewn(job) == 0
  expect spooler.stdout().lines().last_where(line => line.starts_with("{name}: job"))
    == "{name}: job {job} (rose) is waiting at stitch 0 of 7. Hoop the garment, thread blue, and type: thread {name} blue"
  expect Floor.machine(index).digest == digest_of(tulip)
  for color in ["blue", "gold", "blue"] {
    thread(spooler, index, color)
    wait(6s)
  }

  expect sewn(job) == 7
}

test "the garment that's being sewn is finished in its old design, and the rest are corrected" {
  in_workshop(() => {
    var spooler = start_spooler(machines: 2)
    enter(spooler, "add rose\nadd rose\nadd rose")
    (busy, waiting) = if Floor.machine(left).job == "1" { (left, right) } else { (right, left) }
    thread(spooler, busy, "red")
    wait(each(0s, 3s, 6s))
    reload(spooler)
    expect spooler.stdout().contains("job 1 (rose) has begun, so it keeps its old design")
    expect not spooler.stdout().contains("HELD")

    // After a restart, the old design has to come from the job's copy.
    if each(false, true) {
      power_loss()
      spooler = start_spooler(machines: 2)
    }

    wait(10s)
    expect Floor.machine(busy).digest == digest_of(rose)
    thread(spooler, busy, "green")
    wait(5s)
    expect sewn(1) == 7
    sew_corrected(spooler, waiting, 2)
    sew_corrected(spooler, busy, 3)
  })
}

test "a thread that was confirmed for the old design doesn't start the corrected one" {
  in_workshop(() => {
    var spooler = start_spooler(timeout: 5s)
    enter(spooler, "add rose")
    change_machine(left, machine => machine.ignores = "")
    thread(spooler, left, "red")
    reload(spooler)
    change_machine(left, machine => machine.ignores = none)
    if each(false, true) {
      kill()
      spooler = start_spooler()
    }

    sew_corrected(spooler, left, 1)
  })
}

test "a reload while the old design is on its way to the machine is followed by the new one" {
  in_workshop(() => {
    spooler = start_spooler(timeout: 5s)
    if each(false, true) {
      change_machine(left, machine => machine.ignores = "load")
      enter(spooler, "add rose")
      change_machine(left, machine => machine.ignores = none)
    } else {
      // The machine has loaded the design, and its answer is late.
      change_machine(left, machine => machine.load_time = 2s)
      enter(spooler, "add rose")
    }

    reload(spooler)
    sew_corrected(spooler, left, 1)
  })
}

test "a held job takes the corrected design, but its machine gets nothing until the operator says" {
  in_workshop(() => {
    spooler = start_spooler()
    enter(spooler, "add rose")
    enter(spooler, "pause 1")
    reload(spooler)
    wait(1m)
    expect last_line(spooler) == "job 1 (rose) now has the corrected design, with 7 stitches"
    expect Floor.machine(left).digest == digest_of(rose)
    enter(spooler, each("retry 1", "wind 1 0"))
    sew_corrected(spooler, left, 1)
  })
}

test "a wind whose old design is still being read isn't sent after a reload" {
  in_workshop(() => {
    spooler = start_spooler()
    enter(spooler, "add rose")
    write_file("designs/rose", tulip)
    set_disk_fault(:stalled("state/job-1.copy"))
    enter(spooler, "wind 1 0")
    enter(spooler, "pause 1\nreload rose\nwind 1 0")
    set_disk_fault(:ok)
    sew_corrected(spooler, left, 1)
    winds = Floor.machine(left).requests.filter(((line, _)) => line.starts_with("wind"))
    expect winds.map(((line, _)) => line) == ["wind 1 {digest_of(tulip)} 0 0,1"]
  })
}

test "a machine is fed while a reload writes its copies, and a shutdown lets it finish them" {
  in_workshop(() => {
    spooler = start_spooler()
    enter(spooler, "add banner\n{"add rose\n".repeat(20)}")
    wait(5s)
    thread(spooler, left, "red")
    change_machine(left, machine => machine.stitch_time = 100ms)
    wait(2s)
    set_disk_fault(:slow(100ms))
    reload(spooler)
    wait(1s)
    before = sewn(1)
    wait(1s)
    expect sewn(1) > before and not spooler.stdout().contains("corrected")

    spooler.signal(:term)
    expect spooler.wait_for_exit(10s) == 143 and spooler.stdout().count("corrected") == 20
  })
}

test "a job that a kill left with its old copy is held, and is sewn after another reload" {
  in_workshop(() => {
    first = start_spooler()
    enter(first, "add rose")
    reload(first)
    kill()
    write_file("state/job-1.copy", rose)

    second = start_spooler()
    thread(second, left, "blue")
    expect last_line(second).contains("HELD at stitch 0 of 7: the spooler's copy")
    reload(second)
    expect last_line(second) == "job 1 (rose) now has the corrected design, with 7 stitches"
    enter(second, "retry 1")
    sew_corrected(second, left, 1)
  })
}

// What follows when a machine stops inside a job's first batch.
type Sequel = loses_power | is_wound | is_retried_in_silence | was_paused

test "a job whose machine stopped inside its first batch is finished in its old design" {
  in_workshop(() => {
    var spooler = start_spooler()
    enter(spooler, "add rose")
    change_machine(left, machine => machine.mishap = :stops_after_one_stitch)
    thread(spooler, left, "red")
    sequel = each(Sequel.all)
    if sequel is :was_paused { enter(spooler, "pause 1") }
    expect scenarios.becomes_true(1s, () => sewn(1) == 1)
    if sequel is :loses_power { change_machine(left, machine => machine.job = none) }
    wait(5s)
    if sequel is :is_wound { enter(spooler, "wind 1 0") }
    if sequel is :is_retried_in_silence {
      change_machine(left, machine => machine.ignores = "")
      enter(spooler, "retry 1")
    }

    wait(5s)
    if each(false, true) {
      kill()
      spooler = start_spooler()
    }

    reload(spooler)
    expect last_line(spooler) == "can't reload rose: job 1 has begun"

    change_machine(left, machine => machine.ignores = none)
    wait(2m)
    enter(spooler, "wind 1 0")
    wait(5s)
    expect last_line(spooler).ends_with("Hoop the garment, thread red, and type: thread left red")
    for color in ["red", "green"] {
      thread(spooler, left, color)
      wait(6s)
    }

    expect sewn(1) == 7 and Floor.digest_on("1") == digest_of(rose)
  })
}

test "a job whose machine says that it sewed none of its first batch takes the corrected design" {
  in_workshop(() => {
    spooler = start_spooler()
    enter(spooler, "add rose")
    change_machine(left, machine => machine.mishap = each(:refuses_batch, :hangs_up_before))
    thread(spooler, left, "red")
    enter(spooler, "pause 1")
    wait(5s)
    reload(spooler)
    enter(spooler, "retry 1")
    sew_corrected(spooler, left, 1)
  })
}

test "whatever fails during a reload, each garment is sewn whole in one design" {
  in_workshop(() => {
    first = start_spooler(machines: 2)
    enter(first, "add rose\nadd rose\nadd rose")
    thread(first, left, "red")
    write_file("designs/rose", tulip)
    simulate(() => {
      enter(first, "reload rose")
      attend(first, 1)
    })

    kill()
    second = start_spooler(machines: 2)
    enter(second, "reload rose")
    attend(second, 20)
    expect [1, 2, 3].all(job => sewn(job) == 7)
    expect Floor.digest_on("3") == digest_of(tulip)
  })
}

type Correction = step(Step) | reload(is_tulip: Bool) | pause_and_reload(Side, is_tulip: Bool)
type Corrections = List<Correction> where it.size <= 12

test "reloads, drops and restarts in any order leave each garment in the design last printed" (
  corrections: Corrections,
) {
  in_workshop(() => {
    var spooler = start_spooler(machines: 2)
    enter(spooler, "add rose\nadd rose\nadd rose")
    var designs: List<Text> = List.filled(3, rose)
    for correction in corrections {
      (command, is_tulip) = match correction {
        :step(step) => {
          take_step(edit spooler, step, has_printed_refusal(spooler))
          continue
        }
        :reload(is_tulip) => ("reload rose", is_tulip)
        :pause_and_reload(side, is_tulip) =>
          ("pause {side + 1}\nreload rose\nretry {side + 1}", is_tulip)
      }

      design = if is_tulip { tulip } else { rose }
      write_file("designs/rose", design)
      seen = spooler.stdout().size
      enter(spooler, command)
      for i in 0..3 {
        if spooler.stdout()[seen..].contains("job {i + 1} (rose) now has") { designs[i] = design }
      }
    }

    attend(spooler, 24)
    for i, design in designs {
      expect sewn(i + 1) == 7 and Floor.digest_on("{i + 1}") == digest_of(design)
    }
  })
}
