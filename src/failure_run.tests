type Event = failure | answer | progress | quiet_close

fn run_after(events: [Event]) -> FailureRun {
  var run = FailureRun.new()
  for event in events {
    match event {
      :failure => run.note_failure()
      :answer => run.note_answer(has_moved: false)
      :progress => run.note_answer(has_moved: true)
      :quiet_close => run.note_quiet_close()
    }
  }

  run
}

fn delay_at_next_failure(events: [Event]) -> Duration {
  run_after(events + [:failure]).retry_delay()
}

test delay_at_next_failure {
  []                                     => 1s
  [:failure]                             => 2s
  [:failure, :answer]                    => 2s
  [:failure, :answer, :failure, :answer] => 4s
  [:answer, :failure, :answer]           => 2s
  [:failure, :answer, :answer]           => 1s
  [:failure, :progress]                  => 1s
  [:failure, :answer, :quiet_close]      => 1s
}

test "a machine is only silent from a failure until its next answer" {
  expect not run_after([]).is_silent() and not run_after([:failure, :answer]).is_silent()
  expect run_after([:failure]).is_silent() and run_after([:answer, :failure]).is_silent()
}

fn outcome_of_failures(count: Size) -> (Text?, Bool) {
  run = run_after(List.filled(count, Event.failure))
  (run.retry_notice(), run.should_hold_job())
}

test outcome_of_failures {
  1 => ("trying again in 1s", false)
  7 => ("trying again in 60s", false)
  8 => ("trying again every 60s", true)
  9 => (none, true)
}
