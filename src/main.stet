// photos STORE COMMAND: reads the command line, runs the command, and prints how it went.
import cli
import error
import io
import system
import ./committing
import ./display
import ./engine { take_turn }
import ./moving { Pair }
import ./names { Address, Name }
import ./pages
import ./problems { Damage, Refusal }
import ./reading
import ./recovery
import ./staging { Incoming, Purpose }
import ./store

// Keeps album records and their picture files together, in transactions.
data Options { store: cli.File, command: Command }

type Command =
  | init  // make an empty store
  | begin(session: Name)  // open a session, which sees the store as it is now
  | create(session: Name, album: Name)  // add an album
  | attach(session: Name, album: Name, files: Files, Naming)  // add pictures to an album
  | replace(session: Name, album: Name, files: Files, Naming)  // give pictures new bytes
  | set(session: Name, record: Address, field: Name, value: cli.AnyText)  // set a record's field
  | unset(session: Name, record: Address, field: Name)  // remove a record's field
  | remove(session: Name, record: Address)  // remove a picture, or an album and its pictures
  | move(session: Name, names: Moves)  // rename pictures or albums, as FROM TO [FROM TO]...
  | commit(session: Name, Committing)  // end a session, and make its changes
  | abort(session: Name)  // end a session, and discard its changes
  | list(Viewer)  // print the names of the albums
  | show(record: Address, Viewer)  // print a picture's record, or all of an album's, as JSON
  | get(picture: Address, Download)  // copy a picture out of the store
  | export(session: Name, album: Name, Export)  // copy an album out of the store
  | status  // show the last commit and the open sessions
  | recover(Recovery)  // finish or cancel pending actions, and report tampering

type Files = List<cli.File> where it.size > 0

type Moves = List<Address>
  where are_pairs(it), "must be pairs of FROM and TO, either all albums or all pictures"

fn are_pairs(names: [Address]) -> Bool {
  albums = names.count(address => address.picture is none)
  names.size > 0 and names.size % 2 == 0 and (albums == 0 or albums == names.size)
}

data Naming {
  name: Name?,  // the picture's name, in place of its file's
}

data Committing {
  skip_conflicts: Bool,  // leave out and list the changes that clash, and commit the rest
}

data Download {
  session: Name?,  // read what this session sees, and not the last commit
  out: cli.File,   // where to save it
}

data Export {
  out: cli.File,  // the folder to make
}

data Recovery {
  abort_sessions: Bool,  // also abort the open sessions
  quick: Bool,           // trust a picture that still has its size and modification time
}

data Viewer {
  session: Name?,  // read what this session sees, and not the last commit
}

Naming is cli.Cli { name as "--as NAME" }
Download is cli.Cli { session as "-s --session NAME", out as "-o --out FILE" }
Export is cli.Cli { out as "-o --out FOLDER" }
Viewer is cli.Cli { session as "-s --session NAME" }
Options is cli.Cli { store as "STORE", command as "COMMAND" }

table Exit  | code: u8 {
  done      | 0
  refused   | 1
  usage     | 2
  conflict  | 3
  tampering | 4
  disk      | 5
}

fn run(path: Path, command: Command) -> Exit {
  match command {
    :init => store.create(path)
    :begin(session) => {
      snapshot = take_turn(path, turn => engine.begin(edit turn, session))
      announce("began at commit {snapshot}\n")
    }
    :create(session, album) =>
      take_turn(path, turn => engine.create_album(edit turn, session, album))
    :attach(session, album, files, naming) =>
      return stage(path, session, :attach, album, files, naming.name)
    :replace(session, album, files, naming) =>
      return stage(path, session, :replace, album, files, naming.name)
    :set(session, address, field, value) =>
      take_turn(path, turn => engine.set_field(edit turn, session, address, field, value.text()))
    :unset(session, address, field) =>
      take_turn(path, turn => engine.set_field(edit turn, session, address, field, none))
    :remove(session, address) => take_turn(path, turn => engine.remove(edit turn, session, address))
    :move(session, names) => {
      pairs = names.chunks(2).map(pair => Pair { from: pair[0], to: pair[1] })
      take_turn(path, turn => moving.move(edit turn, session, pairs))
    }
    :commit(session, options) => return commit(path, session, options)
    :abort(session) => take_turn(path, turn => engine.abort(edit turn, session))
    :list(viewer) => {
      albums = store.open_to_read(path).catalog.albums(viewer.session)
      print(system.raw_name_bytes(albums.map(album => "{album}\n").join("")))
    }
    :show(address, viewer) => {
      shown = pages.select(store.open_to_read(path), viewer.session, address)
      print(display.json_lines(shown))
    }
    :get(address, download) => reading.get(path, download.session, address, download.out.path())
    :export(session, album, export) => reading.export(path, session, album, export.out.path())
    :recover(options) => return recover(path, options)
    :status => {
      text = display.status(store.open_to_read(path).catalog)
      print(system.raw_name_bytes(text))
    }
  }

  :done
}

fn stage(
  path: Path,
  session: Name,
  purpose: Purpose,
  album: Name,
  files: Files,
  name: Name?,
) -> Exit {
  if name is not none and files.size > 1 {
    return complain(:usage, "--as names one file, and not several")
  }

  request = staging.Request {
    session,
    purpose,
    album,
    files: files.map(file => incoming(file, name)),
  }

  staging.stage(path, request)
  :done
}

fn incoming(file: cli.File, name: Name?) -> Incoming {
  (whole, after_slash) = file.text().cut_last('/')
  picture = name else Name.of(after_slash else whole) else fail Refusal.bad_name(file.text())
  Incoming { picture, source: file.path() }
}

fn commit(path: Path, session: Name, options: Committing) -> Exit {
  ending = committing.commit(path, session, if options.skip_conflicts { :skip } else { :abort })
  match ending.outcome {
    :committed(number) => {
      announce(system.raw_name_bytes(display.commit(number, ending.skipped)))
      :done
    }
    :conflicted(address) => complain(
      :conflict,
      "another session changed {address} and committed first; this session is aborted",
    )
    :aborted => complain(:refused, "session {session} was aborted")
  }
}

fn recover(path: Path, options: Recovery) -> Exit {
  findings =
    recovery.recover(path, options.abort_sessions, if options.quick { :quick } else { :full })
  announce(display.report(findings))
  if findings.any(finding => finding.severity() is :tampering) { return :tampering }
  if findings.any(finding => finding.severity() is :unfinished) { :disk } else { :done }
}

// Call this only once the store is unlocked, so that a slow reader holds nobody up.
fn print(text: [u8]) { io.with_stdout(add => add(text)) }

// Tells of work that's done, which the exit code has to show even if the output is lost.
fn announce(text: [u8]) {
  io.write_stdout(text) catch e {
    display.complain(e.unquoted())
    for line in system.decode_file_name(text).lines() { display.complain(line) }
  }
}

fn complain(exit: Exit, message: Str) -> Exit {
  display.complain(message)
  exit
}

pub fn main() -> u8 {
  options = cli.read<Options>("photos") catch e { return cli.report(e) }
  exit = run(options.store.path(), options.command) catch e {
    match e {
      Refusal(refusal) => complain(:refused, "{refusal}")
      Damage(damage) => complain(:tampering, "{damage}")
      io.Error(cause) => complain(:disk, cause.unquoted())
      error.Error(cause) => complain(:disk, "the export's folder couldn't be saved: {cause}")
    }
  }

  exit.code
}
