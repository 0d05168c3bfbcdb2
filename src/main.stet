// photos STORE COMMAND: reads the command line, runs the command, and prints how it went.
import cli
import io
import system
import ./display
import ./engine
import ./names { Name }
import ./problems { Damage, Refusal }
import ./store

// Keeps album records and their picture files together, in transactions.
data Options { store: cli.File, command: Command }

type Command =
  | init                  // make an empty store
  | begin(session: Name)  // open a session, which sees the store as it is now
  | abort(session: Name)  // end a session, and discard its changes
  | status                // show the last commit and the open sessions

Options is cli.Cli { store as "STORE", command as "COMMAND" }

// 2 is for a wrong command line.
table Exit  | code: u8 {
  done      | 0
  refused   | 1
  tampering | 4
  disk      | 5
}

fn run(path: Path, command: Command) -> Exit {
  match command {
    :init => store.create(path)
    :begin(session) => print("began at commit {engine.begin(path, session)}\n")
    :abort(session) => engine.abort(path, session)
    :status => {
      text = display.status(store.open_to_read(path).catalog)
      print(text)
    }
  }

  :done
}

// Call this only once the store is unlocked, so that a slow reader holds nobody up.
fn print(text: Str) { io.with_stdout(add => add(text)) }

fn complain(exit: Exit, message: Str) -> Exit {
  Log.line("photos: {system.unquoted_line(message)}")
  exit
}

pub fn main() -> u8 {
  options = cli.read<Options>("photos") catch e { return cli.report(e) }
  exit = run(options.store.path(), options.command) catch e {
    match e {
      Refusal(refusal) => complain(:refused, "{refusal}")
      Damage(damage) => complain(:tampering, "{damage}")
      io.Error(error) => complain(:disk, error.unquoted())
    }
  }

  exit.code
}
