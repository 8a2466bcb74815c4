import ./design { Word }

test "any machine and any color can be typed" (machine: Word, color: Word) {
  expect parse("thread {machine} {color}") == :thread(machine, color)
}

test parse {
  "  thread  Left   Red " => :thread("Left", "Red")
  " reload  rose 2 "      => :reload("rose 2")
  "reload"                => none
  "pause 12"              => :pause(12)
  "pause"                 => none
  "wind 12 04"            => :wind(12, 4)
  "wind 12 +4"            => none
  "wind 12 4 5"           => none
  "retry 12"              => :retry(12)
  "cancel 12"             => :cancel(12)
  "thread left"           => none
  "thread left dark red"  => none
  "retry"                 => none
  "cancel 1 2"            => none
  "cancel -1"             => none
}
