// What `pause`, `wind`, `retry` and `reload` print, with no machines, starting from state that
// earlier spoolers saved. The tests of `add` are in main.tests.
import server/scenarios { main_host, read_file, run_command, write_file }
import ./main
import ./saved_forms { ten_stitches }

with scenarios

const original = ten_stitches.file
const choices = "Type retry 1, wind 1 STITCH or cancel 1"
const help = "commands: add FILE, reload FILE, thread MACHINE COLOR, pause JOB, wind JOB STITCH, retry JOB, cancel JOB, status, quit"

const at_start = `"stage":"active","is_loaded":true,"sewn":0,"sent":0`
const sewing = `"stage":"active","is_loaded":true,"sewn":2,"sent":4,"confirmed_at":0`
const finished = `"stage":"active","is_loaded":true,"sewn":10,"sent":10,"confirmed_at":5`

// Jobs in these states are on these machines, and `queued` more follow them.
fn with_jobs(states: [Str], queued: Size, machines: [Str] = ["left", "right"], scene: fn()) {
  scenarios.run(main.main, autostart: false, files: [("designs/rose", original)], () => {
    write_file("state/jobs.json", ten_stitches.jobs_json(states, queued, machines))
    for id in 1..=states.size + queued { write_file("state/job-{id}.copy", original) }
    scene()
  })
}

fn output_of(input: Str, exit_code: Int) -> Text {
  result = run_command("--designs designs --state state", input: input)
  expect result.exit_code == exit_code and result.stderr == ""
  result.stdout
}

test "a held job is wound, and the wind outlasts a restart until it's replaced or dropped" {
  with_jobs([`"stage":{"held":{"other_stitch":7}},"is_loaded":true,"sewn":6,"sent":6`], 0, () => {
    expect output_of("wind 1 4\nstatus\n", 0) == """
      left: job 1 (rose) is HELD at stitch 6 of 10: the machine is at stitch 7. {choices}
      left: not in the list of machines, so job 1 has to wait
      left: job 1 (rose) is being wound to stitch 4 of 10
      left: job 1 (rose) is being wound to stitch 4 of 10

      """
    expect output_of("retry 1\nthread left red\nwind 1 7\nwind 1 6\nwind 1 0\npause 1\n", 3) == """
      left: job 1 (rose) is being wound to stitch 4 of 10
      left: not in the list of machines, so job 1 has to wait
      job 1 isn't held
      left isn't waiting for red
      job 1 can't be wound past stitch 6
      left: job 1 (rose) is being wound to stitch 6 of 10
      left: job 1 (rose) is being wound to stitch 0 of 10
      left: job 1 (rose) is HELD at stitch 6 of 10: the operator paused it. {choices}

      """
  })
}

test "a job that's sewing or being checked again has to be paused before it's wound" {
  with_jobs([sewing], 0, () => {
    expect output_of("wind 1 9\npause 1\npause 1\nwind 1 4\n", 3) == """
      left: job 1 (rose) is sewing at stitch 2 of 10
      left: not in the list of machines, so job 1 has to wait
      job 1 has to be paused first
      left: job 1 (rose) is HELD at stitch 2 of 10: the operator paused it. {choices}
      job 1 is already held
      job 1 can't be wound past stitch 2

      """
    expect output_of("retry 1\nwind 1 2\npause 1\nwind 1 2\ncancel 1\nstatus\n", 3) == """
      left: job 1 (rose) is HELD at stitch 2 of 10: the operator paused it. {choices}
      left: not in the list of machines, so job 1 has to wait
      left: job 1 (rose) will be checked again at stitch 2 of 10
      job 1 has to be paused first
      left: job 1 (rose) is HELD at stitch 2 of 10: the operator paused it. {choices}
      left: job 1 (rose) is being wound to stitch 2 of 10
      job 1 is canceled
      there are no jobs

      """
  })
}

const waiting = `"stage":"active","is_loaded":true,"sewn":5,"sent":5`

test "a job that's waiting for a thread is wound, and no other is" {
  with_jobs([waiting, waiting], 0, () => {
    expect output_of("wind 2 3\nthread left blue\nstatus\n", 0) == """
      left: job 1 (rose) is waiting at stitch 5 of 10. Thread blue, and type: thread left blue
      right: job 2 (rose) is waiting at stitch 5 of 10. Thread blue, and type: thread right blue
      left: not in the list of machines, so job 1 has to wait
      right: not in the list of machines, so job 2 has to wait
      right: job 2 (rose) is being wound to stitch 3 of 10
      left: job 1 (rose) is sewing at stitch 5 of 10
      left: job 1 (rose) is sewing at stitch 5 of 10
      right: job 2 (rose) is being wound to stitch 3 of 10

      """
  })
}

test "a job that's held at its end is wound to its last stitch at most, and a finished one isn't" {
  held = `"stage":{"held":"unreachable"},"is_loaded":true,"sewn":10,"sent":10`
  with_jobs([held, finished], 0, () => {
    expect output_of("wind 1 10\nwind 1 9\npause 2\nwind 2 9\n", 3) == """
      left: job 1 (rose) is HELD at stitch 10 of 10: the machine stopped answering. {choices}
      right: job 2 (rose) is finished
      left: not in the list of machines, so job 1 has to wait
      right: not in the list of machines, so job 2 has to wait
      job 1 can't be wound past stitch 9
      left: job 1 (rose) is being wound to stitch 9 of 10
      job 2 is finished
      job 2 is finished

      """
  })
}

test "a job that hasn't started is neither paused nor wound" {
  loading = `"stage":"active","is_loaded":false,"sewn":0,"sent":0`
  held = `"stage":{"held":"no_design"},"is_loaded":false,"sewn":0,"sent":0`
  with_jobs([loading, held], 1, () => {
    saved = read_file("state/jobs.json")
    expect output_of([1, 2, 3, 4].map(id => "pause {id}\nwind {id} 0\n").join(""), 3) == """
      left: job 1 (rose) is loading
      right: job 2 (rose) is HELD at stitch 0 of 10: the machine has no design loaded. Type retry 2 or cancel 2
      job 3 (rose) is queued, with 10 stitches
      left: not in the list of machines, so job 1 has to wait
      right: not in the list of machines, so job 2 has to wait
      job 1 hasn't started
      job 1 hasn't started
      job 2 hasn't started
      job 2 hasn't started
      job 3 hasn't started
      job 3 hasn't started
      there is no job 4
      there is no job 4

      """
    expect read_file("state/jobs.json") == saved
  })
}

test "a stitch that isn't all digits gets the help line" {
  with_jobs([`"stage":{"held":"no_design"},"is_loaded":true,"sewn":6,"sent":6`], 0, () => {
    expect output_of("help\npause\nwind 1\nwind 1 -2\nwind 1 1,100\nwind left 4\nwind 1 04\n", 3)
      == """
        left: job 1 (rose) is HELD at stitch 6 of 10: the machine has no design loaded. {choices}
        left: not in the list of machines, so job 1 has to wait
        {List.filled(6, help).join("\n")}
        left: job 1 (rose) is being wound to stitch 4 of 10

        """
  })
}

test "a stitch may have any number of digits, and naming it again shows the job again" {
  with_jobs([waiting], 0, () => {
    digits = each(17, 19, 40)
    expect output_of("wind 1 {"9".repeat(digits)}\nwind 1 {"0".repeat(digits)}4\nwind 1 4\n", 3)
      == """
        left: job 1 (rose) is waiting at stitch 5 of 10. Thread blue, and type: thread left blue
        left: not in the list of machines, so job 1 has to wait
        job 1 can't be wound past stitch 5
        left: job 1 (rose) is being wound to stitch 4 of 10
        left: job 1 (rose) is being wound to stitch 4 of 10

        """
  })
}

test "a job that's wound back to stitch 0 doesn't ask for its garment to be hooped again" {
  with_jobs(["{at_start},\"wound_from\":6", at_start], 0, () => {
    expect output_of("thread left red\n", 0) == """
      left: job 1 (rose) is waiting at stitch 0 of 10. Thread red, and type: thread left red
      right: job 2 (rose) is waiting at stitch 0 of 10. Hoop the garment, thread red, and type: thread right red
      left: not in the list of machines, so job 1 has to wait
      right: not in the list of machines, so job 2 has to wait
      left: job 1 (rose) is sewing at stitch 0 of 10

      """
  })
}

test "each hold is explained, and a held job is retried, or wound up to its furthest checkpoint" {
  states: [Str] = [
    `"stage":{"held":{"other_machine":"b"}},"is_loaded":true,"sewn":2,"sent":4`,
    `"stage":{"held":"other_design"},"is_loaded":true,"sewn":5,"sent":5`,
    `"stage":{"held":"batch_refused"},"is_loaded":true,"sewn":3,"sent":3`,
    `"stage":{"held":"damaged_copy"},"is_loaded":true,"sewn":0,"sent":0`,
    `"stage":{"held":{"wind_refused":1}},"is_loaded":true,"sewn":4,"sent":4,"wound_from":7`,
  ]
  with_jobs(states, 0, machines: ["a", "b", "c", "d", "e"], () => {
    expect output_of("retry 1\nthread b blue\nwind 5 8\nwind 5 7\n", 3) == """
      a: job 1 (rose) is HELD at stitch 2 of 10: the machine at its address is b. {choices}
      b: job 2 (rose) is HELD at stitch 5 of 10: the machine has another job or design loaded. Type retry 2, wind 2 STITCH or cancel 2
      c: job 3 (rose) is HELD at stitch 3 of 10: the machine didn't sew its last batch. Type retry 3, wind 3 STITCH or cancel 3
      d: job 4 (rose) is HELD at stitch 0 of 10: the spooler's copy of the design is damaged or can't be read. Type retry 4, wind 4 STITCH or cancel 4
      e: job 5 (rose) is HELD at stitch 4 of 10: the machine didn't wind to stitch 1. Type retry 5, wind 5 STITCH or cancel 5
      a: not in the list of machines, so job 1 has to wait
      b: not in the list of machines, so job 2 has to wait
      c: not in the list of machines, so job 3 has to wait
      d: not in the list of machines, so job 4 has to wait
      e: not in the list of machines, so job 5 has to wait
      a: job 1 (rose) will be checked again at stitch 2 of 10
      b isn't waiting for blue
      job 5 can't be wound past stitch 7
      e: job 5 (rose) is being wound to stitch 7 of 10

      """
  })
}

const corrected =
  "thread red\n0 0\n1 0\n2 0\n3 0\n4 0\n5 0\nthread green\n0 1\n1 1\n2 1\n3 1\n4 1\n5 1\nend\n"

const dot = "thread red\n0 0\nend\n"

// Queues a job for each of these names and designs.
fn with_queue(designs: [(Str, Str)], scene: fn()) {
  with_jobs([], 0, () => {
    for (name, design) in designs {
      write_file("designs/{name}", design)
      _ = output_of("add {name}\n", 0)
    }

    scene()
  })
}

fn edit_saved(from: Str, to: Str) {
  saved = read_file("state/jobs.json") else panic("the jobs have been saved")
  write_file("state/jobs.json", saved.replace(from, to))
}

test "a reload gives the corrected design to each job of that name, once" {
  with_queue([("rose", original), ("dot", dot), ("rose", original)], () => {
    write_file("designs/rose", corrected)
    expect output_of("reload rose\nstatus\n", 0) == """
      job 1 (rose) is queued, with 10 stitches
      job 2 (dot) is queued, with 1 stitch
      job 3 (rose) is queued, with 10 stitches
      job 1 (rose) now has the corrected design, with 12 stitches
      job 3 (rose) now has the corrected design, with 12 stitches
      job 1 (rose) is queued, with 12 stitches
      job 2 (dot) is queued, with 1 stitch
      job 3 (rose) is queued, with 12 stitches

      """
    expect output_of("add rose\nreload rose\nreload dot\n", 0) == """
      job 1 (rose) is queued, with 12 stitches
      job 2 (dot) is queued, with 1 stitch
      job 3 (rose) is queued, with 12 stitches
      job 4 (rose) is queued, with 12 stitches
      rose hasn't changed
      dot hasn't changed

      """
    for i, design in [corrected, dot, corrected] {
      expect read_file("state/job-{i + 1}.copy") == design
    }
  })
}

test "a refused reload gives the first reason that applies, and changes nothing" {
  with_queue([("rose", original), ("dot", dot), ("rose", original)], () => {
    write_file("designs/rose", "thread red\n0 0\n1 zero\nend\n")
    write_file("designs/lily", dot)
    _ = main_host().edit_disk(disk => disk.files.swap_remove("designs/dot"))
    files = main_host().edit_disk(disk => copy disk.files)
    expect output_of("reload rose\nreload dot\nreload lily\nreload tulip\nreload\nstatus\n", 3)
      == """
        job 1 (rose) is queued, with 10 stitches
        job 2 (dot) is queued, with 1 stitch
        job 3 (rose) is queued, with 10 stitches
        can't reload rose: line 3: expected `thread COLOR`, `X Y` or `end`
        can't reload dot: designs/dot: no such file or folder
        no unfinished job was added as lily
        no unfinished job was added as tulip
        {help}
        job 1 (rose) is queued, with 10 stitches
        job 2 (dot) is queued, with 1 stitch
        job 3 (rose) is queued, with 10 stitches

        """
    expect main_host().edit_disk(disk => disk.files == files)
  })
}

test "a reload goes by the exact name, and by the exact contents" {
  designs: [(Str, Str)] = [
    ("rose", original),
    ("rose 2", dot),
    ("alias", original),
    ("rose", corrected),
    ("rose 2", original),
  ]
  with_queue(designs, () => {
    edit_saved("alias", "./rose")
    write_file("designs/rose 2", "# checked\n{dot}")
    expect output_of("reload rose\nreload rose 2\nstatus\n", 0) == """
      job 1 (rose) is queued, with 10 stitches
      job 2 (rose 2) is queued, with 1 stitch
      job 3 (./rose) is queued, with 10 stitches
      job 4 (rose) is queued, with 12 stitches
      job 5 (rose 2) is queued, with 10 stitches
      job 1 (rose) now has the corrected design, with 12 stitches
      job 2 (rose 2) now has the corrected design, with 1 stitch
      job 5 (rose 2) now has the corrected design, with 1 stitch
      job 1 (rose) is queued, with 12 stitches
      job 2 (rose 2) is queued, with 1 stitch
      job 3 (./rose) is queued, with 10 stitches
      job 4 (rose) is queued, with 12 stitches
      job 5 (rose 2) is queued, with 1 stitch

      """
  })
}

test "a reload passes over a finished job, and one of another name that has the same design" {
  with_jobs([finished, sewing], 1, () => {
    order = ten_stitches.order(2)
    edit_saved(order, order.replace("rose", "lily"))
    write_file("designs/rose", corrected)
    expect output_of("reload rose\nstatus\ncancel 3\nreload rose\n", 3) == """
      left: job 1 (rose) is finished
      right: job 2 (lily) is sewing at stitch 2 of 10
      job 3 (rose) is queued, with 10 stitches
      left: not in the list of machines, so job 1 has to wait
      right: not in the list of machines, so job 2 has to wait
      job 3 (rose) now has the corrected design, with 12 stitches
      left: job 1 (rose) is finished
      right: job 2 (lily) is sewing at stitch 2 of 10
      job 3 (rose) is queued, with 12 stitches
      job 3 is canceled
      no unfinished job was added as rose

      """
  })
}

test "a job that has begun keeps its design, and a reload that no job can take is refused" {
  with_jobs([sewing, at_start], 1, () => {
    write_file("designs/rose", corrected)
    expect output_of("reload rose\nreload rose\nstatus\n", 3) == """
      left: job 1 (rose) is sewing at stitch 2 of 10
      right: job 2 (rose) is waiting at stitch 0 of 10. Hoop the garment, thread red, and type: thread right red
      job 3 (rose) is queued, with 10 stitches
      left: not in the list of machines, so job 1 has to wait
      right: not in the list of machines, so job 2 has to wait
      right: job 2 (rose) is loading
      job 2 (rose) now has the corrected design, with 12 stitches
      job 3 (rose) now has the corrected design, with 12 stitches
      job 1 (rose) has begun, so it keeps its old design
      can't reload rose: job 1 has begun
      left: job 1 (rose) is sewing at stitch 2 of 10
      right: job 2 (rose) is loading
      job 3 (rose) is queued, with 12 stitches

      """
    expect read_file("state/job-1.copy") == original and read_file("state/job-2.copy") == corrected
  })
}

test "a reload mends a damaged copy of the same design, even for a job that has begun" {
  with_jobs([sewing], 1, () => {
    write_file("state/job-1.copy", each("", corrected))
    expect output_of("reload rose\nreload rose\n", 0).ends_with(
      "wait\njob 1 (rose) now has the corrected design, with 10 stitches\nrose hasn't changed\n"
    )
    expect read_file("state/job-1.copy") == original
  })
}

test "a job that's held for a damaged copy stays held once a reload has mended it" {
  with_jobs([`"stage":{"held":"damaged_copy"},"is_loaded":true,"sewn":3,"sent":3`], 0, () => {
    write_file("state/job-1.copy", "thread red\n0 0\n")
    expect output_of("reload rose\nreload rose\nstatus\n", 0) == """
      left: job 1 (rose) is HELD at stitch 3 of 10: the spooler's copy of the design is damaged or can't be read. {choices}
      left: not in the list of machines, so job 1 has to wait
      job 1 (rose) now has the corrected design, with 10 stitches
      rose hasn't changed
      left: job 1 (rose) is HELD at stitch 3 of 10: the spooler's copy of the design is damaged or can't be read. {choices}

      """
  })
}

test "a job that has begun keeps its design for good, and one that's being wound only until a hold" {
  states: [Str] = [
    "{at_start},\"is_begun\":true",
    "{at_start},\"is_begun\":false",
    `"stage":{"winding":0},"is_loaded":true,"sewn":0,"sent":0`,
    "{at_start},\"replaced\":[\"abc\"]",
  ]
  with_jobs(states, 0, machines: ["a", "b", "c", "d"], () => {
    write_file("designs/rose", corrected)
    expect output_of("reload rose\nthread b red\nwind 4 0\npause 3\nreload rose\n", 3) == """
      a: job 1 (rose) is waiting at stitch 0 of 10. Hoop the garment, thread red, and type: thread a red
      b: job 2 (rose) is waiting at stitch 0 of 10. Hoop the garment, thread red, and type: thread b red
      c: job 3 (rose) is being wound to stitch 0 of 10
      d: job 4 (rose) is loading
      a: not in the list of machines, so job 1 has to wait
      b: not in the list of machines, so job 2 has to wait
      c: not in the list of machines, so job 3 has to wait
      d: not in the list of machines, so job 4 has to wait
      b: job 2 (rose) is loading
      job 2 (rose) now has the corrected design, with 12 stitches
      job 4 (rose) now has the corrected design, with 12 stitches
      job 1 (rose) has begun, so it keeps its old design
      job 3 (rose) has begun, so it keeps its old design
      b isn't waiting for red
      job 4 has to be paused first
      c: job 3 (rose) is HELD at stitch 0 of 10: the operator paused it. Type retry 3, wind 3 STITCH or cancel 3
      job 3 (rose) now has the corrected design, with 12 stitches
      job 1 (rose) has begun, so it keeps its old design

      """
  })
}

const held_in_first_batch = `"stage":{"held":{"other_stitch":3}},"is_loaded":true,"sewn":0,"sent":0`

test "a job that's held inside its first batch keeps its design after a retry and a restart" {
  with_jobs([held_in_first_batch], 1, () => {
    write_file("designs/rose", corrected)
    expect output_of("retry 1\nreload rose\nstatus\n", 0) == """
      left: job 1 (rose) is HELD at stitch 0 of 10: the machine is at stitch 3. {choices}
      job 2 (rose) is queued, with 10 stitches
      left: not in the list of machines, so job 1 has to wait
      left: job 1 (rose) will be checked again at stitch 0 of 10
      job 2 (rose) now has the corrected design, with 12 stitches
      job 1 (rose) has begun, so it keeps its old design
      left: job 1 (rose) will be checked again at stitch 0 of 10
      job 2 (rose) is queued, with 12 stitches

      """
    expect output_of("cancel 2\nreload rose\npause 1\nreload rose\n", 3) == """
      left: job 1 (rose) will be checked again at stitch 0 of 10
      job 2 (rose) is queued, with 12 stitches
      left: not in the list of machines, so job 1 has to wait
      job 2 is canceled
      can't reload rose: job 1 has begun
      left: job 1 (rose) is HELD at stitch 0 of 10: the operator paused it. {choices}
      can't reload rose: job 1 has begun

      """
  })
}

test "a job that's held inside its first batch keeps its design after a wind is dropped" {
  with_jobs([held_in_first_batch], 0, () => {
    write_file("designs/rose", corrected)
    expect output_of("wind 1 3\nwind 1 0\npause 1\nreload rose\nstatus\n", 3) == """
      left: job 1 (rose) is HELD at stitch 0 of 10: the machine is at stitch 3. {choices}
      left: not in the list of machines, so job 1 has to wait
      job 1 can't be wound past stitch 0
      left: job 1 (rose) is being wound to stitch 0 of 10
      left: job 1 (rose) is HELD at stitch 0 of 10: the operator paused it. {choices}
      can't reload rose: job 1 has begun
      left: job 1 (rose) is HELD at stitch 0 of 10: the operator paused it. {choices}

      """
  })
}

test "confirming a thread doesn't begin a job" {
  with_jobs([at_start], 0, () => {
    write_file("designs/rose", corrected)
    expect output_of("thread left red\npause 1\nreload rose\n", 0) == """
      left: job 1 (rose) is waiting at stitch 0 of 10. Hoop the garment, thread red, and type: thread left red
      left: not in the list of machines, so job 1 has to wait
      left: job 1 (rose) is sewing at stitch 0 of 10
      left: job 1 (rose) is HELD at stitch 0 of 10: the operator paused it. {choices}
      job 1 (rose) now has the corrected design, with 12 stitches

      """
  })
}

test "a job whose first batch is outstanding keeps its design" {
  with_jobs([sewing.replace(`"sewn":2`, `"sewn":0`)], 0, () => {
    write_file("designs/rose", corrected)
    expect output_of("reload rose\nquit\nstatus\n", 3) == """
      left: job 1 (rose) is sewing at stitch 0 of 10
      left: not in the list of machines, so job 1 has to wait
      can't reload rose: job 1 has begun

      """
  })
}

test "a reload refuses a carriage return inside a line" {
  with_jobs([], 1, () => {
    write_file("designs/rose", "thread red\n0 0\n1 0\n# petal\r2 0\nend\n")
    expect output_of("reload rose\nstatus\n", 3) == """
      job 1 (rose) is queued, with 10 stitches
      can't reload rose: line 4: there's a carriage return inside it
      job 1 (rose) is queued, with 10 stitches

      """
  })
}
