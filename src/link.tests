// These tests run the real main against the machines in workshop.tests.
import server/scenarios { HostProcess, read_file, wait, write_file }
import ./workshop {
  Floor, Workshop, enter, in_workshop, last_line, left, right, rose, start_spooler, thread,
  two_machines,
}

with scenarios, Floor = Workshop.new()

test "a job is sewn from start to end" {
  in_workshop(() => {
    spooler = start_spooler()
    enter(spooler, "add rose")
    thread(spooler, left, "red")
    wait(1m)
    enter(spooler, "thread left red")
    enter(spooler, "retry 1")
    thread(spooler, left, "green")
    wait(5s)
    enter(spooler, "status")
    expect spooler.stdout() == """
      there are no jobs
      job 1 (rose) is queued, with 7 stitches
      left: job 1 (rose) is loading
      left: job 1 (rose) is waiting at stitch 0 of 7. Hoop the garment, thread red, and type: thread left red
      left: job 1 (rose) is sewing at stitch 0 of 7
      left: job 1 (rose) is waiting at stitch 5 of 7. Thread green, and type: thread left green
      left isn't waiting for red
      job 1 isn't held
      left: job 1 (rose) is sewing at stitch 5 of 7
      left: job 1 (rose) is finished
      there are no jobs

      """
    expect Floor.garments() == Map.of_pairs([("1", 7)]) and read_file("state/job-1.copy") is none
  })
}
