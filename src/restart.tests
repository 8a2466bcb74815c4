// Stops the spooler in every way, and starts it again. The machines in workshop.tests fail a test
// at any stitch that's skipped, repeated or in the wrong thread.
import server/scenarios {
  HostProcess, kill, power_loss, read_file, set_disk_fault, wait, write_file,
}
import ./operator { start_rose }
import ./workshop {
  Floor, Workshop, change_machine, enter, in_workshop, last_line, left, names, rose_colors, sewn,
  start_spooler, thread,
}

with scenarios, Floor = Workshop.new()

table Stop     | exit_code: Int? {
  quit         | 0
  end_of_input | 0
  sigterm      | 143
  sigint       | 130
  sighup       | 129
  killed       | none
  power_cut    | none
}

fn ask_to_stop(spooler: HostProcess, how: Stop) {
  match how {
    :quit => spooler.type_text("quit\n")
    :end_of_input => spooler.close_input()
    :sigterm => spooler.signal(:term)
    :sigint => spooler.signal(:int)
    :sighup => spooler.signal(:hup)
    :killed => kill()
    :power_cut => power_loss()
  }
}

fn stop(spooler: HostProcess, how: Stop, has_refused: Bool = false) {
  ask_to_stop(spooler, how)
  exit_code = how.exit_code else return

  // Only the operator's own stop waits for a batch, which takes up to 3 s.
  limit = if how is :quit | :end_of_input { 4s } else { 1s }
  expect spooler.wait_for_exit(limit) == if exit_code == 0 and has_refused { 3 } else { exit_code }
}

test "sending stops at a shutdown, and the next start carries on up to the thread change" {
  in_workshop(() => {
    first = start_spooler()
    enter(first, "add rose\nadd rose")
    thread(first, left, "red")
    (delay, stitches) = each((0s, 3), (3s, 5), (6s, 5))
    wait(delay)
    stop(first, each(Stop.all))
    wait(1m)
    expect sewn(1) == stitches

    // The batches needn't be the same size as before.
    second = start_spooler(batch: 1)
    wait(1m)
    expect sewn(1) == 5 and second.stdout().contains("thread left green")
    thread(second, left, "green")
    wait(5s)
    expect sewn(1) == 7 and last_line(second).starts_with("left: job 2 (rose) is waiting")
  })
}

test "a shutdown while a design is being read sends no batch, and doesn't hold the job" {
  in_workshop(() => {
    first = start_spooler()
    enter(first, "add rose")

    // The read may come to nothing, as one that's cut short does.
    if each(false, true) { write_file("state/job-1.copy", "") }
    set_disk_fault(:stalled("state/job-1.copy"))
    thread(first, left, "red")
    how: Stop = each(:quit, :end_of_input, :sigterm)
    ask_to_stop(first, how)
    wait(1s)
    set_disk_fault(:ok)
    expect first.wait_for_exit(1s) == how.exit_code
    wait(1m)
    expect sewn(1) == 0 and not first.stdout().contains("HELD")

    write_file("state/job-1.copy", workshop.rose)
    second = start_spooler()
    wait(1m)
    expect sewn(1) == 5 and last_line(second).ends_with("thread left green")
  })
}

test "a shutdown while an acknowledgement is being saved keeps it, and sends no more" {
  in_workshop(() => {
    first = start_spooler()
    start_rose(first)
    set_disk_fault(:slow(1s))
    wait(3s)
    how: Stop = each(:quit, :sigterm)
    ask_to_stop(first, how)
    expect first.wait_for_exit(5s) == how.exit_code
    set_disk_fault(:ok)
    wait(1m)
    expect sewn(1) == 3
    expect start_spooler(machines: 0).stdout().contains("at stitch 3 of 7")
  })
}

test "a hold outlasts a restart" {
  in_workshop(() => {
    first = start_spooler()
    enter(first, "add rose")
    change_machine(left, machine => machine.sewn = 1)
    thread(first, left, "red")
    stop(first, :power_cut)

    change_machine(left, machine => machine.sewn = 0)
    second = start_spooler()
    wait(1m)
    expect sewn(1) == 0 and last_line(second).contains("HELD at stitch 0")
  })
}

test "a saved job whose thread changes aren't its design's is held" {
  in_workshop(() => {
    first = start_spooler()
    enter(first, "add rose")
    stop(first, :quit)
    saved = read_file("state/jobs.json") else panic("the job was saved")
    write_file("state/jobs.json", saved.replace(`"at":5`, `"at":6`))

    second = start_spooler()
    thread(second, left, "red")
    wait(1m)
    expect sewn(1) == 0 and last_line(second).contains("HELD at stitch 0 of 7: the spooler's copy")
  })
}

test "a job that an earlier spooler added with a hidden thread change is held" {
  in_workshop(() => {
    first = start_spooler(machines: 0)
    enter(first, "add rose")
    stop(first, :quit)
    hidden = workshop.rose.replace("thread green", "# leaf\rthread green")
    saved = (read_file("state/jobs.json") else panic("the job was saved"))
      .replace(`,{"at":5,"color":"green"}`, "")
      .replace(workshop.digest_of(workshop.rose), workshop.digest_of(hidden))
    write_file("state/jobs.json", saved)
    write_file("state/job-1.copy", hidden)

    second = start_spooler()
    thread(second, left, "red")
    expect last_line(second).contains("HELD at stitch 0 of 7: the spooler's copy")
    wait(1m)
    expect sewn(1) == 0
  })
}

test "if progress can't be saved, nothing more is sent" {
  in_workshop(() => {
    first = start_spooler()
    start_rose(first)
    set_disk_fault(:full)
    expect first.wait_for_exit(1m) == 1 and first.stderr().contains("jobs.json")
    wait(1m)
    expect sewn(1) == 3

    set_disk_fault(:ok)
    second = start_spooler()
    wait(1m)
    expect sewn(1) == 5 and last_line(second).ends_with("thread left green")
  })
}

// Plays an operator who does only what the screen asks. A failed read of a design rightly holds
// its job, so they retry that. They leave any other hold, which would fail the test.
fn attend(spooler: HostProcess, rounds: Int) {
  for _ in 0..rounds {
    for index, name in names {
      latest =
        spooler.stdout().lines().last_where(line => line.starts_with("{name}: job")) else continue
      if latest.cut_text("type: thread {name} ").1 is some(color) { thread(spooler, index, color) }
      if latest.contains("can't be read") { enter(spooler, "retry {latest.words().list()[2]}") }
    }

    wait(2s)
  }
}

test "whatever fails, every job is sewn exactly once" {
  in_workshop(() => {
    first = start_spooler(machines: 2)
    enter(first, "add rose\nadd tulip\nadd rose")
    simulate(() => attend(first, 6))
    kill()

    second = start_spooler(machines: 2)
    attend(second, 16)
    enter(second, "status")
    expect last_line(second) == "there are no jobs"
    expect [1, 2, 3].all(job => sewn(job) == rose_colors.size)
  })
}

type Side = Int where 0 <= it <= 1
type Pause = Int where 0 <= it <= 8

// None of these is a disagreement, so none may hold a job.
type Step =
  | attend
  | pause(half_seconds: Pause)
  | lose_batch(Side)
  | lose_answer(Side)
  | drop(Side)
  | restart(Stop)

type Steps = List<Step> where it.size <= 12

fn take_step(edit spooler: HostProcess, step: Step, has_refused: Bool = false) {
  match step {
    :attend => attend(spooler, 2)
    :pause(half_seconds) => wait(500ms * half_seconds)
    :lose_batch(side) => change_machine(side, machine => machine.mishap = :hangs_up_before)
    :lose_answer(side) => change_machine(side, machine => machine.mishap = :hangs_up_after)
    :drop(side) => workshop.drop_connection(side)
    :restart(how) => {
      stop(spooler, how, has_refused)
      spooler = start_spooler(machines: 2)
    }
  }
}

test "drops and restarts in any order leave every job sewn exactly once" (steps: Steps) {
  in_workshop(() => {
    var spooler = start_spooler(machines: 2)
    enter(spooler, "add tulip\nadd rose\nadd rose")
    attend(spooler, 1)
    for step in steps { take_step(edit spooler, step) }
    attend(spooler, 20)
    expect not spooler.stdout().contains("HELD")
    expect [1, 2, 3].all(job => sewn(job) == 7)
  })
}

// Plays an operator who answers any hold by winding the job to the stitch that its garment needs,
// or to the checkpoint if that's earlier.
fn attend_and_wind(spooler: HostProcess, rounds: Int) {
  for _ in 0..rounds {
    for name in names {
      latest =
        spooler.stdout().lines().last_where(line => line.starts_with("{name}: job")) else continue
      [_, _, job, _, "is", "HELD", _, _, checkpoint, ..] = latest.words().list() else continue
      needed = Floor.garments().get(job) else 0
      stitch = min(min(needed, checkpoint.to_int() else panic("{latest}")), 6)
      enter(spooler, if latest.contains("STITCH") { "wind {job} {stitch}" } else { "retry {job}" })
    }

    attend(spooler, 1)
  }
}

test "whatever fails while jobs are paused and wound, no stitch is skipped or in the wrong thread" {
  in_workshop(() => {
    first = start_spooler(machines: 2)
    enter(first, "add rose\nadd tulip")
    attend(first, 3)
    simulate(() => {
      enter(first, "pause 1\nwind 1 2\npause 2\nwind 2 0")
      attend_and_wind(first, 2)
    })

    kill()
    second = start_spooler(machines: 2)
    attend_and_wind(second, 16)
    enter(second, "status")
    expect last_line(second) == "there are no jobs" and sewn(1) == 7 and sewn(2) == 7
  })
}

test "whichever answer is repeated, it costs one hold at most, and every job is finished" {
  in_workshop(() => {
    number = each(1..=24)
    change_machine(left, machine => machine.repeats_at = number)

    // This operator doesn't look whether the hoop has stopped before they thread the machine.
    change_machine(left, machine => machine.stitch_time = 100ms)
    spooler = start_spooler()
    enter(spooler, "add rose\nadd tulip")
    enter(spooler, "wind 1 0")
    attend_and_wind(spooler, 25)
    expect sewn(1) == 7 and sewn(2) == 7 and spooler.stdout().count("is finished") == 2
    expect spooler.stdout().count("HELD") <= 1 and not spooler.stdout().contains("trying again")
  })
}

type Stitch = Int where 0 <= it <= 7

type Rescue =
  | step(Step)
  | pause(Side)
  | wind(Side, Stitch)
  | pause_and_wind(Side, Stitch)
  | retry(Side)
  | lose_place(Side)
  | break_thread(Side)

// A drawn command may come at the wrong moment, which changes the exit code.
const refusals: List<Text> = [
  "there is no job",
  "job 1 is finished",
  "job 2 is finished",
  "isn't waiting for",
  "is already held",
  "has to be paused first",
  "can't be wound past",
  "isn't held",
  "can't reload",
  "no unfinished job",
]

type Rescues = List<Rescue> where it.size <= 12

test "pauses, winds, mishaps and restarts in any order leave every job finished with no gap" (
  rescues: Rescues,
) {
  in_workshop(() => {
    var spooler = start_spooler(machines: 2)
    enter(spooler, "add tulip\nadd rose")
    attend(spooler, 2)
    for rescue in rescues {
      match rescue {
        :step(step) => {
          has_refused = refusals.any(refusal => spooler.stdout().contains(refusal))
          take_step(edit spooler, step, has_refused)
        }
        :pause(side) => enter(spooler, "pause {side + 1}")
        :wind(side, stitch) => enter(spooler, "wind {side + 1} {stitch}")
        :pause_and_wind(side, stitch) =>
          enter(spooler, "pause {side + 1}\nwind {side + 1} {stitch}")
        :retry(side) => enter(spooler, "retry {side + 1}")
        :lose_place(side) =>
          change_machine(side, machine => if not machine.is_busy { machine.job = none })
        :break_thread(side) =>
          change_machine(side, machine => machine.mishap = :stops_after_one_stitch)
      }
    }

    attend_and_wind(spooler, 30)
    enter(spooler, "status")
    expect last_line(spooler) == "there are no jobs" and sewn(1) == 7 and sewn(2) == 7
  })
}

test "whatever fails during a reload, each garment is sewn whole in one design" {
  in_workshop(() => {
    first = start_spooler(machines: 2)
    enter(first, "add rose\nadd rose\nadd rose")
    thread(first, left, "red")
    write_file("designs/rose", workshop.tulip)
    simulate(() => {
      enter(first, "reload rose")
      attend(first, 1)
    })

    kill()
    second = start_spooler(machines: 2)
    enter(second, "reload rose")
    attend(second, 20)
    expect [1, 2, 3].all(job => sewn(job) == 7)
    expect Floor.digest_on("3") == workshop.digest_of(workshop.tulip)
  })
}

type Correction = step(Step) | reload(is_tulip: Bool) | pause_and_reload(Side, is_tulip: Bool)
type Corrections = List<Correction> where it.size <= 12

test "reloads, drops and restarts in any order leave each garment in the design last printed" (
  corrections: Corrections,
) {
  in_workshop(() => {
    var spooler = start_spooler(machines: 2)
    enter(spooler, "add rose\nadd rose\nadd rose")
    var designs: List<Text> = List.filled(3, workshop.rose)
    for correction in corrections {
      (command, is_tulip) = match correction {
        :step(step) => {
          has_refused = refusals.any(refusal => spooler.stdout().contains(refusal))
          take_step(edit spooler, step, has_refused)
          continue
        }
        :reload(is_tulip) => ("reload rose", is_tulip)
        :pause_and_reload(side, is_tulip) =>
          ("pause {side + 1}\nreload rose\nretry {side + 1}", is_tulip)
      }

      design = if is_tulip { workshop.tulip } else { workshop.rose }
      write_file("designs/rose", design)
      seen = spooler.stdout().size
      enter(spooler, command)
      for i in 0..3 {
        if spooler.stdout()[seen..].contains("job {i + 1} (rose) now has") { designs[i] = design }
      }
    }

    attend(spooler, 24)
    for i, design in designs {
      expect sewn(i + 1) == 7 and Floor.digest_on("{i + 1}") == workshop.digest_of(design)
    }
  })
}
