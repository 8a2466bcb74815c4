// Plays the operator of the machines in workshop.tests, in the stretches that many tests share.
import server/scenarios { HostProcess, kill, power_loss, wait }
import ./workshop { Floor, enter, last_line, left, names, sewn, thread }

// Leaves job 1 on the left machine, which is partway through the first three stitches.
pub fn start_rose(spooler: HostProcess) {
  enter(spooler, "add rose")
  thread(spooler, left, "red")
}

// Job 1 has to get as far as its green thread by itself, and is then sewn to its end.
pub fn finish_rose(spooler: HostProcess) {
  wait(1m)
  expect sewn(1) == 5 and last_line(spooler).ends_with("thread left green")
  thread(spooler, left, "green")
  wait(5s)
  expect sewn(1) == 7 and last_line(spooler) == "left: job 1 (rose) is finished"
}

// Job 1 has to wait for its red thread at this stitch, and is then given it and finished.
pub fn finish_rose_from(spooler: HostProcess, stitch: Int) {
  wait(1m)
  expect sewn(1) == stitch
    and last_line(spooler)
      == "left: job 1 (rose) is waiting at stitch {stitch} of 7. Thread red, and type: thread left red"
  thread(spooler, left, "red")
  finish_rose(spooler)
}

// Plays an operator who does only what the screen asks. A failed read of a design rightly holds
// its job, so they retry that. They leave any other hold, which would fail the test.
pub fn attend(spooler: HostProcess, rounds: Int) {
  for _ in 0..rounds {
    for index, name in names {
      latest =
        spooler.stdout().lines().last_where(line => line.starts_with("{name}: job")) else continue
      if latest.cut_text("type: thread {name} ").1 is some(color) { thread(spooler, index, color) }
      if latest.contains("can't be read") { enter(spooler, "retry {latest.words().list()[2]}") }
    }

    wait(2s)
  }
}

// Plays an operator who answers any hold by winding the job to the stitch that its garment needs,
// or to the checkpoint if that's earlier.
pub fn attend_and_wind(spooler: HostProcess, rounds: Int) {
  for _ in 0..rounds {
    for name in names {
      latest =
        spooler.stdout().lines().last_where(line => line.starts_with("{name}: job")) else continue
      [_, _, job, _, "is", "HELD", _, _, checkpoint, ..] = latest.words().list() else continue
      needed = Floor.garments().get(job) else 0
      stitch = min(min(needed, checkpoint.to_int() else panic("{latest}")), 6)
      enter(spooler, if latest.contains("STITCH") { "wind {job} {stitch}" } else { "retry {job}" })
    }

    attend(spooler, 1)
  }
}

pub table Stop | exit_code: Int? {
  quit         | 0
  end_of_input | 0
  sigterm      | 143
  sigint       | 130
  sighup       | 129
  killed       | none
  power_cut    | none
}

pub fn ask_to_stop(spooler: HostProcess, how: Stop) {
  match how {
    :quit => spooler.type_text("quit\n")
    :end_of_input => spooler.close_input()
    :sigterm => spooler.signal(:term)
    :sigint => spooler.signal(:int)
    :sighup => spooler.signal(:hup)
    :killed => kill()
    :power_cut => power_loss()
  }
}

pub fn stop(spooler: HostProcess, how: Stop, has_refused: Bool = false) {
  ask_to_stop(spooler, how)
  exit_code = how.exit_code else return

  // Only the operator's own stop waits for a batch, which takes up to 3 s.
  limit = if how is :quit | :end_of_input { 4s } else { 1s }
  expect spooler.wait_for_exit(limit) == if exit_code == 0 and has_refused { 3 } else { exit_code }
}
