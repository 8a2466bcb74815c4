// Which state folders a start accepts, and which it refuses.
import server/scenarios { main_host, run_command, write_file }
import ./main

with scenarios

const rose = "thread red\n0 0\n1 1\nthread blue\n2 2\nend\n"
const spooler = "--designs designs --state state"

// These are written out, since they have to stay as earlier spoolers saved them.
fn order(id: Int) -> Text {
  digest = "4ca7718d413abf92c11feb5b6f22b4fe04d60263fb6c7a9b42ea266fa95f0af3"
  changes = `[{"at":0,"color":"red"},{"at":2,"color":"blue"}]`
  outline = "\{\"digest\":\"{digest}\",\"size\":3,\"changes\":{changes}}"
  "\{\"id\":{id},\"name\":\"rose\",\"outline\":{outline}}"
}

// Job 1 is on the left machine, in this state, and job 2 is queued.
fn two_jobs(state: Str) -> Text {
  job = "\{\"order\":{order(1)},\"machine\":\"left\",{state}}"
  "\{\"next_id\":3,\"queue\":[{order(2)}],\"jobs\":[{job}]}"
}

const waiting = `"stage":"active","is_loaded":true,"sewn":2,"sent":2`

// The state folder starts with a design in each of these files.
fn with_state_files(names: [Str], scene: fn()) {
  scenarios.run(main.main, autostart: false, files: [("designs/rose", rose)], () => {
    for name in names { write_file("state/{name}", rose) }
    scene()
  })
}

fn with_two_copies(scene: fn()) { with_state_files(["job-1.copy", "job-2.copy"], scene) }

// Expects a start to be refused and to change no file, and returns its message.
fn refusal() -> Text {
  files = main_host().edit_disk(disk => copy disk.files)
  result = run_command(spooler, input: "add rose\n")
  expect result.exit_code == 1 and result.stdout == ""
  expect main_host().edit_disk(disk => disk.files == files)
  result.stderr
}

test "a jobs.json with no parts, no queue or no stage for a job is refused" {
  with_two_copies(() => {
    no_queue = two_jobs(waiting).replace("\"queue\":[{order(2)}],", "")
    no_stage = two_jobs(`"is_loaded":true,"sewn":2,"sent":2`)
    write_file("state/jobs.json", each("\{}", no_queue, no_stage))
    expect refusal().starts_with("spooler: jobs.json is damaged: ")
  })
}

test "a complete jobs.json opens, and takes another job" {
  with_two_copies(() => {
    write_file("state/jobs.json", two_jobs(waiting))
    result = run_command(spooler, input: "add rose\n")
    expect result.exit_code == 0 and result.stdout == """
      left: job 1 (rose) is waiting at stitch 2 of 3. Thread blue, and type: thread left blue
      job 2 (rose) is queued, with 3 stitches
      left: not in the list of machines, so job 1 has to wait
      job 3 (rose) is queued, with 3 stitches

      """
  })
}
