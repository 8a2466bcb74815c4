// Which state folders a start accepts, and which it refuses.
import json
import server/scenarios { CommandResult, main_host, power_loss, read_file, run_command, write_file }
import ./main
import ./protocol { JobId }
import ./saved_forms { ten_stitches, three_stitches }

with scenarios

const spooler = "--designs designs --state state"

// Job 1 is on the left machine, in this state, and job 2 is queued.
fn two_jobs(state: Str) -> Text { three_stitches.jobs_json([state], queued: 1) }

const waiting = `"stage":"active","is_loaded":true,"sewn":2,"sent":2`
const sewing = `"stage":"active","is_loaded":true,"sewn":0,"sent":2,"confirmed_at":0`

const winding = `"stage":{"winding":0},"is_loaded":true,"sewn":1,"sent":1,"wound_from":2`
const reloaded = `"stage":"active","is_loaded":true,"sewn":0,"sent":0,"replaced":["abc"]`
const begun = `"stage":"active","is_loaded":true,"sewn":0,"sent":0,"is_begun":true`

fn held(reason: Str) -> Text {
  "\"stage\":\{\"held\":{reason}},\"is_loaded\":true,\"sewn\":1,\"sent\":1"
}

// The state folder starts with a design in each of these files.
fn with_state_files(names: [Str], scene: fn()) {
  scenarios.run(main.main, autostart: false, files: [("designs/rose", three_stitches.file)], () => {
    for name in names { write_file("state/{name}", three_stitches.file) }
    scene()
  })
}

fn with_two_copies(scene: fn()) { with_state_files(["job-1.copy", "job-2.copy"], scene) }

// Expects a start to be refused and to change no file, and returns its message.
fn refusal() -> Text {
  files = main_host().edit_disk(disk => copy disk.files)
  result = run_command(spooler, input: "add rose\n")
  expect result.exit_code == 1 and result.stdout == ""
  expect main_host().edit_disk(disk => disk.files == files)
  result.stderr
}

test "a jobs.json with no parts, no queue or no stage for a job is refused" {
  with_two_copies(() => {
    no_queue = two_jobs(waiting).replace("\"queue\":[{three_stitches.order(2)}],", "")
    no_stage = two_jobs(`"is_loaded":true,"sewn":2,"sent":2`)
    write_file("state/jobs.json", each("\{}", no_queue, no_stage))
    expect refusal().starts_with("spooler: jobs.json is damaged: ")
  })
}

test "a complete jobs.json opens, and takes another job" {
  with_two_copies(() => {
    write_file("state/jobs.json", two_jobs(waiting))
    result = run_command(spooler, input: "add rose\n")
    expect result.exit_code == 0 and result.stdout == """
      left: job 1 (rose) is waiting at stitch 2 of 3. Thread blue, and type: thread left blue
      job 2 (rose) is queued, with 3 stitches
      left: not in the list of machines, so job 1 has to wait
      job 3 (rose) is queued, with 3 stitches

      """
  })
}

test "every kind of jobs.json that has been saved so far opens, and nothing in it is lost" {
  with_two_copies(() => {
    states: List<Text> = [
      waiting,
      sewing,
      `"stage":"active","is_loaded":false,"sewn":0,"sent":0`,
      `"stage":"active","is_loaded":true,"sewn":3,"sent":3,"confirmed_at":2`,
      `"stage":"rechecking","is_loaded":true,"sewn":0,"sent":2`,
      held(`{"other_machine":"right"}`),
      held(`"no_design"`),
      held(`"other_design"`),
      held(`{"other_stitch":2}`),
      held(`"batch_refused"`),
      held(`"damaged_copy"`),
      held(`"unreachable"`),
      held(`"paused"`),
      held(`{"wind_refused":0}`),
      `"stage":{"held":{"other_stitch":1}},"is_loaded":true,"sewn":0,"sent":0`,
      winding,
      reloaded,
      begun,
    ]
    for saved in states.map(state => two_jobs(state)) + [`{"next_id":3,"queue":[],"jobs":[]}`] {
      write_file("state/jobs.json", saved)
      expect run_command(spooler).exit_code == 0 and read_file("state/jobs.json") == saved
    }
  })
}

// The path to each member of each object, at any depth.
fn parts_of(tree: json.Tree, path: List<Text> = []) -> List<List<Text>> {
  var parts = List<List<Text>>()
  match tree {
    :object(fields) => for i, name in fields.names {
      parts.push(path + [name])
      parts.append(parts_of(fields.values[i], path + [name]))
    }
    :list(items) => for i, item in items { parts.append(parts_of(item, path + ["{i}"])) }
    else => {}
  }

  parts
}

test "jobs.json is refused if any part that's always written is left out or null" {
  with_two_copies(() => {
    // A start saves the file again, so the parts are those that this spooler writes.
    state = each(sewing, winding, reloaded, begun, held(`{"other_stitch":2}`))
    write_file("state/jobs.json", two_jobs(state))
    _ = run_command(spooler)
    whole = json.parse(read_file("state/jobs.json") else panic("it was just saved")).tree()

    is_null = each(false, true)
    for part in parts_of(whole) {
      var damaged = copy whole
      expect if is_null { damaged.put_at(part, :null) } else { damaged.remove_at(part) is not none }
      write_file("state/jobs.json", damaged.json())

      // These are only written once the thread has been confirmed, or the job has been reloaded,
      // stopped in its first batch or wound back.
      if part.last() is some("confirmed_at" | "replaced" | "is_begun") {
        expect run_command(spooler).stdout.contains("type: thread left red")
      } else if part.last() == "wound_from" {
        expect run_command(spooler, input: "wind 1 2\n").stdout.contains("past stitch 1")
      } else {
        expect refusal().starts_with("spooler: jobs.json is damaged: ")
      }
    }
  })
}

test "a saved batch is refused if it crosses a thread change" {
  with_state_files(["job-1.copy"], () => {
    state = `"stage":"active","is_loaded":true,"sewn":3,"sent":7,"confirmed_at":0`
    write_file("state/jobs.json", ten_stitches.jobs_json([state], queued: 0))
    expect refusal().starts_with("spooler: jobs.json is damaged: ")
  })
}

test "a refusal names the parts that break a rule as jobs.json has them" {
  with_two_copies(() => {
    state = `"stage":{"winding":0},"is_loaded":false,"sewn":0,"sent":0`
    write_file("state/jobs.json", two_jobs(state))
    expect refusal().contains(`breaks a rule on "order", "stage", "is_loaded", "sewn"`)
  })
}

test "a saved wind is refused if it could skip a stitch, leave the design or keep a thread" {
  with_two_copies(() => {
    state = each(
      `"stage":{"winding":2},"is_loaded":true,"sewn":1,"sent":2`,
      `"stage":{"winding":3},"is_loaded":true,"sewn":3,"sent":3`,
      `"stage":{"winding":0},"is_loaded":false,"sewn":0,"sent":0`,
      `"stage":{"winding":0},"is_loaded":true,"sewn":1,"sent":1,"confirmed_at":0`,
      `"stage":"active","is_loaded":true,"sewn":1,"sent":1,"wound_from":4`,
    )
    write_file("state/jobs.json", two_jobs(state))
    expect refusal().starts_with("spooler: jobs.json is damaged: ")
  })
}

test "a saved job is refused if it has a stitch or a thread but is yet to load its corrected design" {
  with_two_copies(() => {
    state = each(
      reloaded.replace(`"sent":0`, `"sent":1`),
      "{reloaded},\"confirmed_at\":0",
      "{reloaded},\"wound_from\":1",
    )
    write_file("state/jobs.json", two_jobs(state))
    expect refusal().starts_with("spooler: jobs.json is damaged: ")
  })
}

test "a folder that has a job's copy but no jobs.json is refused" {
  with_state_files(["job-2.copy"], () => {
    expect refusal()
      == "spooler: jobs.json is missing from state, which has a job's copy. "
        + "Put it back, or use another folder\n"
  })
}

test "files that only look like copies don't stop a first start" {
  with_state_files(["job-smith.copy", "job-02.copy"], () => {
    result = run_command(spooler, input: "add rose\n")
    expect result.exit_code == 0
    expect result.stdout == "there are no jobs\njob 1 (rose) is queued, with 3 stitches\n"
  })
}

test "without jobs.json, any job's copy stops a start, and no other file does" (id: JobId) {
  others: List<Text> = [
    "job-0{id}.copy",
    "job-+{id}.copy",
    "job--{id}.copy",
    "job-{id}.copy.bak",
    "my-job-{id}.copy",
    "job-{id}",
    "job-0.copy",
    "job-.copy",
  ]
  with_state_files(others.map(name => name[..]), () => {
    if each(false, true) {
      write_file("state/job-{id}.copy", three_stitches.file)
      expect refusal().starts_with("spooler: jobs.json is missing")
    } else {
      expect run_command(spooler) == CommandResult { stdout: "there are no jobs\n" }
    }
  })
}

test "whatever fails during a new folder's first commands, the next start isn't refused" {
  with_state_files([], () => {
    simulate(() => _ = run_command(spooler, input: "add rose\ncancel 1\nadd rose\n"))
    if each(false, true) { power_loss() }
    expect run_command(spooler).exit_code == 0
  })
}
