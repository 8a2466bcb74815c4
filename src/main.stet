// spooler --designs FOLDER --state FOLDER
//
// Feeds a queue of designs to embroidery machines, and takes the operator's commands on standard
// input.
import cli
import io
import semaphore
import ./console
import ./screen { Screen }
import ./store { OpenError, Saved, Store, Turn }

// Feeds a queue of designs to embroidery machines. Type `help` once it's running.
data Options {
  designs: cli.File,  // the folder of design files
  state: cli.File,    // the folder to keep the queue and progress in
}

Options is cli.Cli { designs as "--designs FOLDER", state as "--state FOLDER" }

// Returns false if any command was refused.
fn serve(options: Options) -> Bool {
  store = Store.open(options.state.path())
  with Saved = store.load(), Turn = semaphore.Semaphore.new(1), Screen = screen.new() {
    screen.while_printing(() => {
      screen.show_shop(Saved.get())
      console.run(store, options.designs.path())
    })
  }
}

fn main() -> u8 {
  options = cli.read<Options>("spooler") catch e { return cli.report(e) }
  were_all_done = serve(options) catch e {
    return match e {
      OpenError(:in_use) => io.report(1, "spooler: another spooler is using {options.state}")
      OpenError(:damaged(why)) => io.report(1, "spooler: jobs.json is damaged: {why}")
      io.Error(why) => io.report(1, "spooler: {why}")
    }
  }

  // A person has seen each refusal, but a script that queues designs has only the exit code.
  if were_all_done or Terminal.is_terminal(:input) { 0 } else { 3 }
}
