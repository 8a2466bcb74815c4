// Design files. Each line is one of these, and blank lines and lines that start with # are skipped:
//
//     thread COLOR   the stitches that follow are sewn in this color
//     X Y            a stitch, in tenths of a millimeter from the center of the hoop
//     end            the last line, which shows that the file is complete
import codec
import cores
import json { Json }
import sha256

// Some Windows editors start a file with this.
const byte_order_mark = "\u{feff}"

// A name that the operator can type as one word, and that's safe to print.
pub type Word = Text where is_word(it)

pub data Stitch { x: i16, y: i16 }

// The thread is changed once `at` stitches have been sewn.
pub data ThreadChange is Json { at: Size, color: Word }

// All that scheduling needs to know about a design. The digest is the SHA-256 of its file. The
// first thread counts as a change, so that a job waits for the operator before its first stitch.
pub data Outline is Json { digest: Word, size: Size, changes: List<ThreadChange> }
  where size > 0, changes.size > 0 and changes[0].at == 0

pub type Design { pub readonly outline: Outline, pub readonly stitches: List<Stitch> }
  claim @stitches.size == @outline.size
  // No stitch has two colors.
  claim are_in_order(@outline.changes)

spec fn are_in_order(changes: [ThreadChange]) -> Bool {
  every j in 0..changes.size {
    every i in 0..j { changes[i].at < changes[j].at }
  }
}

pub table Problem | message: Str {
  not_text        | "it isn't UTF-8 text"
  carriage_return | "there's a carriage return inside it"
  unknown_line    | "expected `thread COLOR`, `X Y` or `end`"
  out_of_range    | "a coordinate has to be from -32768 to 32767"
  no_thread       | "a `thread` line has to come before the first stitch"
  no_stitches     | "expected a stitch"
  after_end       | "nothing may follow `end`"
  no_end          | "there's no `end` line, so the file may be incomplete"
}

pub data InvalidDesign { line_number: Int, problem: Problem }

type Line = thread(Word) | stitch(Stitch) | end

pub fn is_word(text: Str) -> Bool {
  not text.is_empty() and text.chars.all(c => not c.is_space() and not c.is_unsafe_to_print())
}

fn parse_coordinate(word: Str) -> i16 {
  number = word.to_int() else fail Problem.unknown_line
  i16.of(number) else fail Problem.out_of_range
}

// An editor may show such a line as two, while a comment would swallow the second.
fn has_carriage_return_inside(line: Str) -> Bool {
  line.trim().has('\r') and line.split('\r').filter(part => not part.is_blank()).size > 1
}

// Returns none for a blank line or a comment.
fn parse_line(bytes: [u8]) -> Line? {
  text = bytes.utf8() else fail Problem.not_text
  if has_carriage_return_inside(text) { fail Problem.carriage_return }
  if text.is_blank() or text.trim().starts_with("#") { return none }
  match text.words().list() {
    ["end"] => :end
    ["thread", color] => :thread(Word.of(color) else fail Problem.unknown_line)
    [x, y] => :stitch(Stitch { x: parse_coordinate(x), y: parse_coordinate(y) })
    else => fail Problem.unknown_line
  }
}

type Reader {
  stitches: List<Stitch> = [],
  changes: List<ThreadChange> = [],
  has_ended: Bool = false,
}
  claim if @changes.is_empty() { @stitches.is_empty() } else { @changes[0].at == 0 }
  claim are_in_order(@changes) and every change in @changes { change.at <= @stitches.size }
  claim if @has_ended { not @stitches.is_empty() }

fn Reader.add(edit self, line: Line) {
  if @has_ended { fail Problem.after_end }

  // Two changes at one stitch would leave it unclear which thread to ask for.
  is_thread_unused = @changes.last()?.at == @stitches.size
  match line {
    :thread(color) => {
      if is_thread_unused { fail Problem.no_stitches }
      @changes.push(ThreadChange { at: @stitches.size, color })
    }
    :stitch(stitch) => {
      if @changes.is_empty() { fail Problem.no_thread }
      @stitches.push(stitch)
    }
    :end => {
      if is_thread_unused or @stitches.is_empty() { fail Problem.no_stitches }
      @has_ended = true
    }
  }
}

// The stitches that these lines give, in order.
spec fn stitches_in(lines: [[u8]]) -> [Stitch] {
  last = lines.last() else return []
  earlier = stitches_in(lines[..lines.size - 1])
  if parse_line(last) returns some(:stitch(stitch)) { earlier + [stitch] } else { earlier }
}

// Whether `changes` has one change for each `thread` line, at the stitch that follows it.
spec fn are_changes_in(lines: [[u8]], changes: [ThreadChange]) -> Bool {
  last = lines.last() else return changes.size == 0
  earlier = lines[..lines.size - 1]
  if parse_line(last) returns some(:thread(color)) {
    changes.last() is some(change)
      and change.color == color
      and change.at == stitches_in(earlier).size
      and are_changes_in(earlier, changes[..changes.size - 1])
  } else {
    are_changes_in(earlier, changes)
  }
}

// Parsing a large design would stop every machine, and hide a shutdown, so other modules can only
// do it on a helper thread. Returns none if the task is canceled.
pub fn parse_on_thread(file: [u8]) -> Design? {
  claim if succeeds and result is some(design) { parse(file) returns design }

  cores.compute(() => parse(file))
}

fn parse(file: [u8]) -> Design {
  // No stitch or thread change is lost, added or moved. One leading mark is no part of any line,
  // but the digest is of the whole file.
  spec text = if file.starts_with([0xef, 0xbb, 0xbf]) { file[3..] } else { file }
  spec lines = text.trim_end().split('\n').remaining()
  claim if succeeds { result.stitches == stitches_in(lines) }
  claim if succeeds { are_changes_in(lines, result.outline.changes) }
  claim if succeeds { result.outline.digest == codec.hex(sha256.sha256(file)) }

  unmarked = file.strip_prefix(byte_order_mark) else file
  var reader = Reader {}, line_number = 0
  for bytes in unmarked.trim_end().split('\n') {
    invariant 0 <= line_number <= lines.size and _rest.remaining() == lines[line_number..]
    invariant reader.stitches == stitches_in(lines[..line_number])
    invariant are_changes_in(lines[..line_number], reader.changes)

    line_number += 1
    {
      if parse_line(bytes) is some(line) { reader.add(line) }
    } catch problem {
      fail InvalidDesign { line_number, problem }
    }
  }

  if not reader.has_ended { fail InvalidDesign { line_number, problem: :no_end } }
  Reader { stitches, changes, .. } = take reader
  digest = codec.hex(sha256.sha256(file))
  Design { outline: Outline { digest, size: stitches.size, changes }, stitches }
}
