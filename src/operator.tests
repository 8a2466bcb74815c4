// Plays the operator of the machines in workshop.tests, in the stretches that many tests share.
import server/scenarios { HostProcess, wait }
import ./workshop { enter, last_line, left, sewn, thread }

// Leaves job 1 on the left machine, which is partway through the first three stitches.
pub fn start_rose(spooler: HostProcess) {
  enter(spooler, "add rose")
  thread(spooler, left, "red")
}

// Job 1 has to get as far as its green thread by itself, and is then sewn to its end.
pub fn finish_rose(spooler: HostProcess) {
  wait(1m)
  expect sewn(1) == 5 and last_line(spooler).ends_with("thread left green")
  thread(spooler, left, "green")
  wait(5s)
  expect sewn(1) == 7 and last_line(spooler) == "left: job 1 (rose) is finished"
}

// Job 1 has to wait for its red thread at this stitch, and is then given it and finished.
pub fn finish_rose_from(spooler: HostProcess, stitch: Int) {
  wait(1m)
  expect sewn(1) == stitch
    and last_line(spooler)
      == "left: job 1 (rose) is waiting at stitch {stitch} of 7. Thread red, and type: thread left red"
  thread(spooler, left, "red")
  finish_rose(spooler)
}
