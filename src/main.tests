// These tests run the real main on a simulated computer, and play the operator.
import server/scenarios {
  CommandResult, check_all_or_nothing, read_file, run_command, start_command, wait, write_file,
}
import ./workshop { rose }

const spooler = "--designs designs --state state"

fn with_designs(scene: fn()) {
  scenarios.run(main, autostart: false, files: [("designs/rose", rose)], scene)
}

// Starts the spooler, types these lines, and returns what it printed after its opening status.
fn answer_to(input: Str, exit_code: Int = 0) -> Text {
  opening = run_command(spooler).stdout
  result = run_command(spooler, input: input)
  expect result.exit_code == exit_code and result.stderr == ""
  result.stdout.strip_prefix(opening) else panic("it starts with its status")
}

test "the queue is kept for the next start" with scenarios {
  with_designs(() => {
    write_file("designs/small/a dot", "thread red\n0 0\nend")
    expect answer_to("add rose\n\n add  small/a dot \nadd rose\ncancel 1\nquit\nadd rose\n") == """
      job 1 (rose) is queued, with 7 stitches
      job 2 (small/a dot) is queued, with 1 stitch
      job 3 (rose) is queued, with 7 stitches
      job 1 is canceled

      """
    expect answer_to("status") == """
      job 2 (small/a dot) is queued, with 1 stitch
      job 3 (rose) is queued, with 7 stitches

      """
    expect read_file("state/job-1.copy") is none and read_file("state/job-3.copy") == rose
  })
}

test "a job's number isn't used again, even after a restart with no jobs" with scenarios {
  with_designs(() => {
    _ = answer_to("add rose\ncancel 1\n")
    expect answer_to("add rose") == "job 2 (rose) is queued, with 7 stitches\n"
  })
}

test "a start removes the copies that no job uses, and nothing else" with scenarios {
  with_designs(() => {
    _ = answer_to("add rose")
    others = ["job-2.txt", "my.copy", "job-.copy", "job-0.copy", "job-02.copy", "job-old.copy/a"]
    write_file("state/job-2.copy", rose)
    for name in others { write_file("state/{name}", rose) }
    _ = answer_to("status")
    expect read_file("state/job-2.copy") is none
    expect read_file("state/job-1.copy") == rose
    expect others.all(name => read_file("state/{name}") == rose)
  })
}

test "a design that's named like a copy survives in a folder that's also the state's"
    with scenarios {
  with_designs(() => {
    write_file("designs/job-smith.copy", rose)
    for _ in 0..2 {
      result = run_command("--designs designs --state designs", input: "add job-smith.copy\n")
      expect result.exit_code == 0 and read_file("designs/job-smith.copy") == rose
    }
  })
}

test "a refusal at a terminal doesn't change the exit code" with scenarios {
  with_designs(() => {
    process = start_command(spooler, has_terminal: true)
    process.type_text("cancel 1\rquit\r")
    expect process.wait_for_exit(1s) == 0 and process.stdout().contains("there is no job 1")
  })
}

test "a mistaken command is explained, and changes nothing" with scenarios {
  with_designs(() => {
    write_file("designs/half", "thread red\n0 0\n")
    expect answer_to("add half", exit_code: 3)
      == "can't add half: line 2: there's no `end` line, so the file may be incomplete\n"
    expect answer_to("add tulip", exit_code: 3).ends_with("no such file or folder\n")
    expect answer_to("add ../\u{1b}", exit_code: 3)
      == "can't add ../\u{fffd}: it isn't in the designs folder\n"
    expect answer_to("cancel 1", exit_code: 3) == "there is no job 1\n"
    for line in ["sew", "add", "cancel 0", "cancel x"] {
      expect answer_to(line, exit_code: 3).starts_with("commands: ")
    }

    expect answer_to("help").starts_with("commands: ")
    expect answer_to("status") == "there are no jobs\n"
  })
}

test "only a whole design in the designs folder is added, and a refusal uses no number"
    with scenarios {
  with_designs(() => {
    write_file("designs/wide", "thread red\n0 32768\nend\n")
    write_file("designs/bare", "thread red\nthread blue\n0 0\nend\n")
    write_file("designs/more", "thread red\n0 0\nend\n1 1\n")
    write_file("designs/half", "thread red\n0 0\n")
    write_file("designs/edge", "thread red\n-32768 32767\nend\n# done\n")
    write_file("outside", "thread red\n0 0\nend\n")
    commands = "add wide\nadd bare\nadd more\nadd half\nadd ../outside\nadd edge\n"
    expect answer_to(commands, exit_code: 3) == """
      can't add wide: line 2: a coordinate has to be from -32768 to 32767
      can't add bare: line 2: expected a stitch
      can't add more: line 4: nothing may follow `end`
      can't add half: line 2: there's no `end` line, so the file may be incomplete
      can't add ../outside: it isn't in the designs folder
      job 1 (edge) is queued, with 1 stitch

      """
    expect answer_to("cancel 1\n\nstatus\nadd edge\nquit\ncancel 9\n")
      == "job 1 is canceled\nthere are no jobs\njob 2 (edge) is queued, with 1 stitch\n"
  })
}

test "a design may start with a byte-order mark" with scenarios {
  with_designs(() => {
    write_file("designs/rose", "\u{feff}thread red\r\n0 0\r\n1 1\r\nthread blue\r\n2 2\r\nend\r\n")
    write_file("designs/dot", "\u{feff}# one dot\nthread red\n0 0\nend\n")
    expect answer_to("add rose\nadd dot\n")
      == "job 1 (rose) is queued, with 3 stitches\njob 2 (dot) is queued, with 1 stitch\n"
  })
}

test "a byte-order mark anywhere else is a mistake" with scenarios {
  with_designs(() => {
    write_file("designs/late", "\u{feff}thread red\n\u{feff}0 0\nend\n")
    write_file("designs/twice", "\u{feff}\u{feff}thread red\n0 0\n1 1\nthread blue\n2 2\nend\n")
    expect answer_to("add late\nadd twice\n", exit_code: 3) == """
      can't add late: line 2: expected `thread COLOR`, `X Y` or `end`
      can't add twice: line 1: expected `thread COLOR`, `X Y` or `end`

      """
  })
}

test "a design that has a carriage return inside a line isn't added" with scenarios {
  with_designs(() => {
    write_file("designs/leaf", "thread red\n0 0\n# leaf\rthread blue\n1 1\nend\n")
    write_file("designs/mac", "# rose\rthread red\r0 0\rend\r")
    write_file("designs/split", "thread red\r\n0\r0\r\nend\r\n")
    write_file("designs/early", "0 0\n# leaf\r1 1\nend\n")
    expect answer_to("add leaf\nadd mac\nadd split\nadd early\nstatus\n", exit_code: 3) == """
      can't add leaf: line 3: there's a carriage return inside it
      can't add mac: line 1: there's a carriage return inside it
      can't add split: line 2: there's a carriage return inside it
      can't add early: line 1: a `thread` line has to come before the first stitch
      there are no jobs

      """
  })
}

test "carriage returns at a line's ends are allowed" with scenarios {
  with_designs(() => {
    write_file("designs/twice", "# dot\r\r\nthread red\r\r\n0 0\r \r\n\r\r\nend\r\r\n")
    write_file("designs/swapped", "thread red\n\r# two dots\n\r0 0\n\r1 1\n\rend\n\r")
    queued = "job 1 (twice) is queued, with 1 stitch\njob 2 (swapped) is queued, with 2 stitches\n"
    expect answer_to("add twice\nadd swapped\nstatus\n") == queued + queued
  })
}

test "whatever fails, a job is added whole or not at all" with scenarios {
  // The read has a command line of its own, so that it isn't taken for the add and given its input.
  show = "{spooler} --batch 1"
  with_designs(() => check_all_or_nothing(spooler, input: "add rose\n", reads: [show]))
}

test "whatever cuts a reload short, typing it again completes it" with scenarios {
  with_designs(() => {
    _ = answer_to("add rose\nadd rose\n")
    write_file("designs/rose", "thread red\n0 0\nend\n")
    check_all_or_nothing(spooler, input: "reload rose\n", reads: ["{spooler} --batch 1"])
  })
}

test "whatever fails, a reload that has been printed is saved, with its copies" with scenarios {
  with_designs(() => {
    dot = "thread red\n0 0\nend\n"
    _ = answer_to("add rose\nadd rose\n")
    write_file("designs/rose", dot)
    var printed = ""
    simulate(() => printed = run_command(spooler, input: "reload rose\n").stdout)
    if each(false, true) { scenarios.power_loss() }
    if not printed.contains("corrected") { _ = answer_to("reload rose") }

    expect answer_to("status")
      == "job 1 (rose) is queued, with 1 stitch\njob 2 (rose) is queued, with 1 stitch\n"
    expect read_file("state/job-1.copy") == dot and read_file("state/job-2.copy") == dot
  })
}

test "a second spooler is refused" with scenarios {
  with_designs(() => {
    _ = start_command(spooler)
    wait(1s)
    expect run_command(spooler)
      == CommandResult { exit_code: 1, stderr: "spooler: another spooler is using state\n" }
  })
}

test "a damaged state file is refused, and left as it is" with scenarios {
  with_designs(() => {
    write_file("state/jobs.json", `{"next_id":`)
    result = run_command(spooler, input: "add rose\n")
    expect result.exit_code == 1 and result.stderr.contains("jobs.json is damaged")
    expect read_file("state/jobs.json") == `{"next_id":`
  })
}

test "a state file that can't be read isn't taken for an empty shop" with scenarios {
  with_designs(() => {
    write_file("state/jobs.json/in the way", "")
    result = run_command(spooler)
    expect result.exit_code == 1 and result.stdout == "" and result.stderr.contains("jobs.json")
  })
}

test "the spooler stops if nobody can see what it says" with scenarios {
  with_designs(() => {
    process = start_command(spooler)
    wait(1s)
    process.close_output()
    process.type_text("status\n")
    expect process.wait_for_exit(1s) == 1
  })
}

test "a list of machines that makes no sense is refused" with scenarios {
  with_designs(() => {
    machine = `{"name": "left", "host": "127.0.0.1", "port": 7000}`
    write_file("twice", "\{\"machines\": [{machine}, {machine}]}")
    write_file("spaced", "\{\"machines\": [{machine.replace("left", "far left")}]}")
    for file in ["twice", "spaced", "missing"] {
      result = run_command("{spooler} --machines {file}")
      expect result.exit_code == 2 and result.stderr.contains(file)
    }
  })
}

test "two machines of one name, or a batch of no stitches, stop a start before any command"
    with scenarios {
  with_designs(() => {
    machine = `{"name": "left", "host": "127.0.0.1", "port": 7001}`
    write_file("machines.json", "\{\"machines\": [{machine}, {machine.replace("7001", "7002")}]}")
    (option, word) = each(("--machines machines.json", "same"), ("--batch 0", "batch"))
    result = run_command("{spooler} {option}", input: "add rose\n")
    expect result.exit_code == 2 and result.stdout == "" and result.stderr.contains(word)
  })
}
