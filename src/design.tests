// This has a comment, a blank line, a CR LF, extra spaces and the extreme coordinates.
const untidy = "# A rose\nthread red\n0 0\n-32768 32767\n\nthread green\r\n  5   -5\nend\n"

test "a design has its stitches and thread changes in order" {
  design = parse(untidy)
  expect design.stitches
    == [Stitch { x: 0, y: 0 }, Stitch { x: -32768, y: 32767 }, Stitch { x: 5, y: -5 }]
  expect design.outline.changes
    == [ThreadChange { at: 0, color: "red" }, ThreadChange { at: 2, color: "green" }]
}

// Some stitches in one color.
data Run { color: Word, first: Stitch, rest: List<Stitch> }

test "a design is read as it was written" (first: Run, rest: List<Run>) {
  var file = "", stitches = List<Stitch>(), changes = List<ThreadChange>()
  for run in [first] + rest {
    file.add("thread {run.color}\n")
    changes.push(ThreadChange { at: stitches.size, color: run.color })
    for stitch in [run.first] + run.rest {
      file.add("{stitch.x} {stitch.y}\n")
      stitches.push(stitch)
    }
  }

  design = parse(file + "end\n")
  expect design.stitches == stitches and design.outline.changes == changes
}

test "the digest is what sha256sum prints for the file" {
  expect parse("thread red\n0 0\nend\n").outline.digest
    == "fb784bdcea395ad4a4f5c037fb5c77d4b12eb069b4869d5c76ac1b77fb2d472c"
}

test "a file that's cut short anywhere is refused" {
  size = each(0..untidy.size - 1)
  expect parse(untidy[..size]) fails InvalidDesign { .. }
}

fn mistake_in(file: [u8]) -> (Int, Problem)? {
  _ = parse(file) catch e { return (e.line_number, e.problem) }
  none
}

test mistake_in {
  ""                                  => (1, :no_end)
  "end"                               => (1, :no_stitches)
  "0 0\nend"                          => (1, :no_thread)
  "thread red\nthread blue\n0 0\nend" => (2, :no_stitches)
  "thread red\n0 0\nthread blue\nend" => (4, :no_stitches)
  "thread red\n0 32768\nend"          => (2, :out_of_range)
  "thread red\n0 1.5\nend"            => (2, :unknown_line)
  "thread dark red\n0 0\nend"         => (1, :unknown_line)
  "thread r\u{1b}d\n0 0\nend"         => (1, :unknown_line)
  "thread red\n0 0\nend\n1 1"         => (4, :after_end)
  [0xff]                              => (1, :not_text)
  ['#', ' ', 0xe9]                    => (1, :not_text)
  ['#', '\r', 0xff]                   => (1, :not_text)
  "\r# a \r \r # b\r"                 => (1, :carriage_return)
  "thread red\n0 0\nend\n1\r1"        => (4, :carriage_return)
  "# a\r\u{a0}\nthread red\n0 0\nend" => none
}

// Lines of every kind, so that both good designs and each mistake are drawn.
table Sample | text: Str {
  thread     | "thread red\n0 0\n"
  stitch     | "1 -1\r\n"
  comment    | "# \u{feff}\n"
  blank      | " \n"
  marked     | " \u{feff}2 2\n"
  end        | "end\n"
}

test "a leading byte-order mark changes nothing but the digest" (samples: List<Sample>) {
  file = samples.map(sample => sample.text).join("") + each("", "end")
  marked = "\u{feff}{file}"
  expect mistake_in(marked) == mistake_in(file)
  if mistake_in(file) is none {
    digest = codec.hex(sha256.sha256(marked))
    expect parse(marked).stitches == parse(file).stitches
    expect parse(marked).outline == Outline { ..parse(file).outline, digest }
  }
}

table Content | text: Str {
  thread      | "thread blue\n2 2"
  stitch      | "1 1"
  comment     | "# leaf"
  blank       | " \t"
}

table Ending | text: Str {
  lf         | "\n"
  cr         | "\r"
  cr_lf      | "\r\n"
  lf_cr      | "\n\r"
}

test "however its lines end, a design is read whole or refused" {
  var file = "thread red\n0 0\n", plain = "thread red\n0 0\n"
  for _ in 0..2 {
    content = each(Content.all)
    file.add("{content.text}{each(Ending.all).text}")
    plain.add("{content.text}\n")
  }

  rest = "{each(Content.all).text}\nend"
  design = parse(file + rest) catch _ { return }
  meant = parse(plain + rest)
  expect design.stitches == meant.stitches and design.outline.changes == meant.outline.changes
}
