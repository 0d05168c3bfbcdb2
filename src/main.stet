// photos STORE COMMAND: reads the command line, runs the command, and prints how it went.
import cli
import io
import system
import ./problems { Damage, Refusal }
import ./store

// Keeps album records and their picture files together, in transactions.
data Options { store: cli.File, command: Command }

type Command =
  | init    // make an empty store
  | status  // show the last commit

Options is cli.Cli { store as "STORE", command as "COMMAND" }

// 2 is for a wrong command line.
table Exit  | code: u8 {
  done      | 0
  refused   | 1
  tampering | 4
  disk      | 5
}

fn run(path: Path, command: Command) -> Exit {
  match command {
    :init => store.create(path)
    :status => {
      head = store.open_to_read(path).catalog.head
      Console.print("last commit: {head}")
    }
  }

  :done
}

fn complain(exit: Exit, message: Str) -> Exit {
  Log.line("photos: {system.unquoted_line(message)}")
  exit
}

pub fn main() -> u8 {
  options = cli.read<Options>("photos") catch e { return cli.report(e) }
  exit = run(options.store.path(), options.command) catch e {
    match e {
      Refusal(refusal) => complain(:refused, "{refusal}")
      Damage(damage) => complain(:tampering, "{damage}")
      io.Error(error) => complain(:disk, error.unquoted())
    }
  }

  exit.code
}
