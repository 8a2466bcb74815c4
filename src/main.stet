// spooler --designs FOLDER --state FOLDER --machines FILE
//
// Feeds a queue of designs to embroidery machines, and takes the operator's commands on standard
// input.
must only panic explicitly

import cli
import io
import json { Json }
import net
import semaphore
import settings
import sockets
import tasks
import ./console
import ./job { BatchSize }
import ./link { Machine, Pace }
import ./screen { Screen }
import ./shift { Shift }
import ./shop { Shop }
import ./store { OpenError, Saved, Store, Turn }

// Every change goes through the function that saves it first.
claim never uses Saved.set except [Store.change]

// Files are only removed by the function whose claim says which.
claim never uses io.remove except [Store.remove_unused_copies]

// Only a typed command confirms a thread, reloads, pauses or winds a job, ends a hold or drops a
// job, and only a start replaces the whole shop.
claim never uses Shop.confirm_thread except [console.carry_out]
claim never uses Shop.reload except [console.carry_out]
claim never uses Shop.pause except [console.carry_out]
claim never uses Shop.wind except [console.carry_out]
claim never uses Shop.release except [console.carry_out]
claim never uses Shop.cancel except [console.carry_out]
claim never uses Shop.new except [Store.load]

// Machines are only spoken to by the function whose claims say what may be sent.
claim never uses network except [net.connect, link.Link.ask]
claim never uses link.Link.ask except [link.Link.connect_and_feed]
claim never uses Shop.hear except [link.Link.connect_and_feed]

// How long a shutdown may take to finish a save and print its last lines.
const shutdown_grace = 10s

// Feeds a queue of designs to embroidery machines. Type `help` once it's running.
data Options {
  designs: cli.File,       // the folder of design files
  state: cli.File,         // the folder to keep the queue and progress in
  machines: cli.File?,     // a JSON file that has each machine's name, host and port
  batch: BatchSize = 100,  // how many stitches to send at a time
  timeout: Timeout = 1m,   // how long a machine has to answer, or to sew a batch
}

Options is cli.Cli {
  designs as "--designs FOLDER"
  state as "--state FOLDER"
  machines as "--machines FILE"
  timeout as "--timeout DURATION"
}

type Timeout = Duration where it > 0s

data MachineList is Json { machines: List<Machine> }
  where Set.of(machines.map(machine => machine.name)).size == machines.size,
    "two machines have the same name"

// With no list of machines, the spooler only takes commands.
fn read_machines() -> List<Machine> {
  settings.load(() => {
    file = cli.given<Options>().machines else return List<Machine>()
    settings.read_json<MachineList>(file.path()).machines
  })
}

fn warn_of_unlisted(machines: [Machine]) {
  for job in Saved.get().jobs {
    if not machines.any(machine => machine.name == job.machine) {
      screen.say("{job.machine}: not in the list of machines, so job {job.order.id} has to wait")
    }
  }
}

// Runs the console and all the machines at once, until the operator quits or the task is canceled.
fn spool(store: Store, options: Options, machines: [Machine]) -> Bool {
  pace = Pace { batch_size: options.batch, timeout: options.timeout }
  (were_all_done, _) = tasks.all(
    () => {
      result = console.run(store, options.designs.path())
      if not tasks.is_canceled() { Shift.end() }
      result
    },
    () => tasks.each_index(machines.size, i => link.run(store, machines[i], pace)),
  )
  were_all_done
}

// Returns false if any command was refused.
fn serve(options: Options, machines: [Machine]) -> Bool {
  store = Store.open(options.state.path())
  with Saved = store.load(),
      Turn = semaphore.Semaphore.new(1),
      Screen = screen.new(),
      Shift = shift.new() {
    screen.while_printing(() => {
      screen.show_shop(Saved.get())
      warn_of_unlisted(machines)
      spool(store, options, machines)
    })
  }
}

pub fn main() -> u8 {
  options = cli.read<Options>("spooler") catch e { return cli.report(e) }
  machines = read_machines() catch e { return io.report(2, "spooler: {e}") }
  (were_all_done, received) = sockets.until_signal(
    [:int, :term, :hup],
    shutdown_grace,
    () => serve(options, machines),
  ) catch e {
    return match e {
      OpenError(:in_use) => io.report(1, "spooler: another spooler is using {options.state}")
      OpenError(:damaged(why)) => io.report(1, "spooler: jobs.json is damaged: {why}")
      OpenError(:missing) => io.report(
        1,
        "spooler: jobs.json is missing from {options.state}, which has a job's copy. Put it back, or use another folder",
      )
      io.Error(why) => io.report(1, "spooler: {why}")
    }
  }

  // Exiting with 0 would tell a script that all of its commands had been read.
  if received is some(signal) { Signals.exit_with_signal(signal) }

  // A person has seen each refusal, but a script that queues designs has only the exit code.
  if were_all_done or Terminal.is_terminal(:input) { 0 } else { 3 }
}
