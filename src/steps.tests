// The steps that the drawn tests of restarts, winds and reloads share. The spooler has two
// machines.
import server/scenarios { HostProcess, wait }
import ./operator { Stop, attend, stop }
import ./workshop { change_machine, start_spooler }

pub type Side = Int where 0 <= it <= 1
pub type HalfSeconds = Int where 0 <= it <= 8

// None of these is a disagreement, so none may hold a job.
pub type Step =
  | attend
  | wait(HalfSeconds)
  | lose_batch(Side)
  | lose_answer(Side)
  | drop(Side)
  | restart(Stop)

pub fn take_step(edit spooler: HostProcess, step: Step, has_refused: Bool = false) {
  match step {
    :attend => attend(spooler, 2)
    :wait(half_seconds) => wait(500ms * half_seconds)
    :lose_batch(side) => change_machine(side, machine => machine.mishap = :hangs_up_before)
    :lose_answer(side) => change_machine(side, machine => machine.mishap = :hangs_up_after)
    :drop(side) => workshop.drop_connection(side)
    :restart(how) => {
      stop(spooler, how, has_refused)
      spooler = start_spooler(machines: 2)
    }
  }
}

// A drawn command may come at the wrong moment, which changes the exit code.
const refusals: List<Text> = [
  "there is no job",
  "job 1 is finished",
  "job 2 is finished",
  "isn't waiting for",
  "is already held",
  "has to be paused first",
  "can't be wound past",
  "isn't held",
  "can't reload",
  "no unfinished job",
]

pub fn has_printed_refusal(spooler: HostProcess) -> Bool {
  refusals.any(refusal => spooler.stdout().contains(refusal))
}
