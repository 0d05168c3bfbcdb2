// photos STORE COMMAND: reads the command line, runs the command, and prints how it went.
import cli
import io
import system
import ./display
import ./engine
import ./names { Address, Name }
import ./pages
import ./problems { Damage, Refusal }
import ./records { Conflict }
import ./store

// Keeps album records and their picture files together, in transactions.
data Options { store: cli.File, command: Command }

type Command =
  | init  // make an empty store
  | begin(session: Name)  // open a session, which sees the store as it is now
  | create(session: Name, album: Name)  // add an album
  | set(session: Name, record: Address, field: Name, value: cli.AnyText)  // set a record's field
  | unset(session: Name, record: Address, field: Name)  // remove a record's field
  | remove(session: Name, record: Address)  // remove a picture, or an album and its pictures
  | commit(session: Name)  // end a session, and make its changes
  | abort(session: Name)  // end a session, and discard its changes
  | show(record: Address, Viewer)  // print a picture's record, or all of an album's, as JSON
  | status  // show the last commit and the open sessions

data Viewer {
  session: Name?,  // read what this session sees, and not the last commit
}

Viewer is cli.Cli { session as "-s --session NAME" }
Options is cli.Cli { store as "STORE", command as "COMMAND" }

// 2 is for a wrong command line.
table Exit  | code: u8 {
  done      | 0
  refused   | 1
  conflict  | 3
  tampering | 4
  disk      | 5
}

fn run(path: Path, command: Command) -> Exit {
  match command {
    :init => store.create(path)
    :begin(session) => print("began at commit {engine.begin(path, session)}\n")
    :create(session, album) => engine.create_album(path, session, album)
    :set(session, address, field, value) =>
      engine.set_field(path, session, address, field, value.text())
    :unset(session, address, field) => engine.set_field(path, session, address, field, none)
    :remove(session, address) => engine.remove(path, session, address)
    :commit(session) => print("committed {engine.commit(path, session)}\n")
    :abort(session) => engine.abort(path, session)
    :show(address, viewer) => {
      shown = pages.select(store.open_to_read(path), viewer.session, address)
      print(display.json_lines(shown))
    }
    :status => {
      text = display.status(store.open_to_read(path).catalog)
      print(text)
    }
  }

  :done
}

// Call this only once the store is unlocked, so that a slow reader holds nobody up.
fn print(text: Str) { io.with_stdout(add => add(text)) }

fn complain(exit: Exit, message: Str) -> Exit {
  Log.line("photos: {system.unquoted_line(message)}")
  exit
}

pub fn main() -> u8 {
  options = cli.read<Options>("photos") catch e { return cli.report(e) }
  exit = run(options.store.path(), options.command) catch e {
    match e {
      Refusal(refusal) => complain(:refused, "{refusal}")
      Conflict(conflict) => complain(:conflict, "{conflict}; this session is aborted")
      Damage(damage) => complain(:tampering, "{damage}")
      io.Error(error) => complain(:disk, error.unquoted())
    }
  }

  exit.code
}
