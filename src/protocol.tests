test "a batch has just its own stitches" {
  stitches = [
    Stitch { x: 0, y: 0 },
    Stitch { x: 1, y: -2 },
    Stitch { x: 3, y: 4 },
    Stitch { x: 5, y: 6 },
  ]
  batch = Batch { start: Checkpoint { job: 7, digest: "abc", sewn: 1 }, to: 3 }
  expect sew_line(batch, stitches) == "sew 7 abc 1 1,-2 3,4\n"
}

test "a wind has the next stitch to sew" {
  stitches = [Stitch { x: 0, y: 0 }, Stitch { x: 1, y: -2 }, Stitch { x: 3, y: 4 }]
  expect wind_line(Checkpoint { job: 7, digest: "abc", sewn: 1 }, stitches) == "wind 7 abc 1 1,-2\n"
}

test "a report is read as it was written" (job: JobId, sewn: Size) {
  expect parse_report("left idle") == Report { machine: "left", checkpoint: none }
  expect parse_report("left at {job} abc {sewn}")
    == Report { machine: "left", checkpoint: Checkpoint { job, digest: "abc", sewn } }
}

test "a report's name and digest are kept exactly" (machine: Word, digest: Word) {
  expect parse_report("{machine} idle") == Report { machine, checkpoint: none }
  expect parse_report("{machine} at 1 {digest} 0")
    == Report { machine, checkpoint: Checkpoint { job: 1, digest, sewn: 0 } }
}

expect parse_report("Left at 1 ABC 0")
  == Report { machine: "Left", checkpoint: Checkpoint { job: 1, digest: "ABC", sewn: 0 } }

test "anything else isn't a report" {
  line = each(
    "",
    "left",
    "left idle now",
    "left at 1 abc",
    "left at 0 abc 1",
    "left at 1 abc -1",
    "left at 1 abc 99999999999999999999",
    "left at 1 abc 1 2",
    "\u{1b}[2J idle",
  )
  expect parse_report(line) is none
}
