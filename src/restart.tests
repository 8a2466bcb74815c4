// Stops the spooler in every way, and starts it again. The machines in workshop.tests fail a test
// at any stitch that's skipped, repeated or in the wrong thread.
import server/scenarios { kill, read_file, set_disk_fault, wait, write_file }
import ./operator { Stop, ask_to_stop, attend, start_rose, stop }
import ./steps { Step, take_step }
import ./workshop {
  Floor, Workshop, change_machine, enter, in_workshop, last_line, left, rose_colors, sewn,
  start_spooler, thread,
}

with scenarios, Floor = Workshop.new()

test "sending stops at a shutdown, and the next start carries on up to the thread change" {
  in_workshop(() => {
    first = start_spooler()
    enter(first, "add rose\nadd rose")
    thread(first, left, "red")
    (delay, stitches) = each((0s, 3), (3s, 5), (6s, 5))
    wait(delay)
    stop(first, each(Stop.all))
    wait(1m)
    expect sewn(1) == stitches

    // The batches needn't be the same size as before.
    second = start_spooler(batch: 1)
    wait(1m)
    expect sewn(1) == 5 and second.stdout().contains("thread left green")
    thread(second, left, "green")
    wait(5s)
    expect sewn(1) == 7 and last_line(second).starts_with("left: job 2 (rose) is waiting")
  })
}

test "a shutdown while a design is being read sends no batch, and doesn't hold the job" {
  in_workshop(() => {
    first = start_spooler()
    enter(first, "add rose")

    // The read may come to nothing, as one that's cut short does.
    if each(false, true) { write_file("state/job-1.copy", "") }
    set_disk_fault(:stalled("state/job-1.copy"))
    thread(first, left, "red")
    how: Stop = each(:quit, :end_of_input, :sigterm)
    ask_to_stop(first, how)
    wait(1s)
    set_disk_fault(:ok)
    expect first.wait_for_exit(1s) == how.exit_code
    wait(1m)
    expect sewn(1) == 0 and not first.stdout().contains("HELD")

    write_file("state/job-1.copy", workshop.rose)
    second = start_spooler()
    wait(1m)
    expect sewn(1) == 5 and last_line(second).ends_with("thread left green")
  })
}

test "a shutdown while an acknowledgement is being saved keeps it, and sends no more" {
  in_workshop(() => {
    first = start_spooler()
    start_rose(first)
    set_disk_fault(:slow(1s))
    wait(3s)
    how: Stop = each(:quit, :sigterm)
    ask_to_stop(first, how)
    expect first.wait_for_exit(5s) == how.exit_code
    set_disk_fault(:ok)
    wait(1m)
    expect sewn(1) == 3
    expect start_spooler(machines: 0).stdout().contains("at stitch 3 of 7")
  })
}

test "a hold outlasts a restart" {
  in_workshop(() => {
    first = start_spooler()
    enter(first, "add rose")
    change_machine(left, machine => machine.sewn = 1)
    thread(first, left, "red")
    stop(first, :power_cut)

    change_machine(left, machine => machine.sewn = 0)
    second = start_spooler()
    wait(1m)
    expect sewn(1) == 0 and last_line(second).contains("HELD at stitch 0")
  })
}

test "a saved job whose thread changes aren't its design's is held" {
  in_workshop(() => {
    first = start_spooler()
    enter(first, "add rose")
    stop(first, :quit)
    saved = read_file("state/jobs.json") else panic("the job was saved")
    write_file("state/jobs.json", saved.replace(`"at":5`, `"at":6`))

    second = start_spooler()
    thread(second, left, "red")
    wait(1m)
    expect sewn(1) == 0 and last_line(second).contains("HELD at stitch 0 of 7: the spooler's copy")
  })
}

test "a job that an earlier spooler added with a hidden thread change is held" {
  in_workshop(() => {
    first = start_spooler(machines: 0)
    enter(first, "add rose")
    stop(first, :quit)
    hidden = workshop.rose.replace("thread green", "# leaf\rthread green")
    saved = (read_file("state/jobs.json") else panic("the job was saved"))
      .replace(`,{"at":5,"color":"green"}`, "")
      .replace(workshop.digest_of(workshop.rose), workshop.digest_of(hidden))
    write_file("state/jobs.json", saved)
    write_file("state/job-1.copy", hidden)

    second = start_spooler()
    thread(second, left, "red")
    expect last_line(second).contains("HELD at stitch 0 of 7: the spooler's copy")
    wait(1m)
    expect sewn(1) == 0
  })
}

test "if progress can't be saved, nothing more is sent" {
  in_workshop(() => {
    first = start_spooler()
    start_rose(first)
    set_disk_fault(:full)
    expect first.wait_for_exit(1m) == 1 and first.stderr().contains("jobs.json")
    wait(1m)
    expect sewn(1) == 3

    set_disk_fault(:ok)
    second = start_spooler()
    wait(1m)
    expect sewn(1) == 5 and last_line(second).ends_with("thread left green")
  })
}

test "whatever fails, every job is sewn exactly once" {
  in_workshop(() => {
    first = start_spooler(machines: 2)
    enter(first, "add rose\nadd tulip\nadd rose")
    simulate(() => attend(first, 6))
    kill()

    second = start_spooler(machines: 2)
    attend(second, 16)
    enter(second, "status")
    expect last_line(second) == "there are no jobs"
    expect [1, 2, 3].all(job => sewn(job) == rose_colors.size)
  })
}

type Steps = List<Step> where it.size <= 12

test "drops and restarts in any order leave every job sewn exactly once" (steps: Steps) {
  in_workshop(() => {
    var spooler = start_spooler(machines: 2)
    enter(spooler, "add tulip\nadd rose\nadd rose")
    attend(spooler, 1)
    for step in steps { take_step(edit spooler, step) }
    attend(spooler, 20)
    expect not spooler.stdout().contains("HELD")
    expect [1, 2, 3].all(job => sewn(job) == 7)
  })
}
