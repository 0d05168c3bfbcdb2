// Brings outside files into a session. The store is unlocked during the copy, so that large
// pictures hold nobody up.
import io
import ./display
import ./engine { take_turn }
import ./names { Address, Name }
import ./naming
import ./pages
import ./problems { Damage, Refusal }
import ./records { Record, Records, StoredFile }
import ./sessions { SessionId, Transfer }
import ./store { Store }
import ./vault

pub data Incoming { picture: Name, source: Path }

pub type Purpose = attach | replace

pub data Request { session: Name, purpose: Purpose, album: Name, files: List<Incoming> }

fn Request.addresses(self) -> List<Address> {
  @files.map(file => Address { album: @album, picture: file.picture })
}

// A transfer that's on the catalog's list. The lock on its first file shows other commands that
// it's alive, and whichever finds that file unlocked cancels it.
type Started {
  session_id: SessionId?,
  first_id: Int,
  first_file: io.File,
  revision: Int,  // the first that a change during the copy can have
}

// Stages all of the files as pictures of the album, or none of them.
pub fn stage(path: Path, request: Request) {
  started = take_turn(path, turn => start(edit turn, request))
  copy_and_finish(path, request, started) catch failure {
    // Any turn cancels the transfer. If this one can't, the first failure is still the one to tell.
    take_turn(path, _ => {}) catch e { display.complain("still pending: {e}") }
    fail failure
  }
}

fn start(edit turn: Store, request: Request) -> Started {
  seen = check(turn, request)
  changes = turn.catalog.session(request.session).changes
  new_names =
    request.addresses().filter(address => not seen.has(address) and not changes.has(address))
  naming.check_no_outside_files(turn, turn.catalog, request.session, new_names)

  count = request.files.size
  first_id = first_free_id(turn, count)
  transfer = Transfer { first_id, count, new_names: Set.of(new_names) }

  turn.folder.make_folders(vault.folder)
  turn.change(catalog => catalog.start_transfer(request.session, transfer))
  first_file = vault.create(turn.folder, first_id)
  first_file.lock()
  session_id = turn.catalog.id_of(request.session)
  Started { session_id, first_id, first_file, revision: turn.catalog.next_revision }
}

fn copy_and_finish(path: Path, request: Request, take started: Started) {
  top = io.Folder.open_to_edit(path)
  var files = List<StoredFile>()
  for index, file in request.files {
    id = started.first_id + index
    if index == 0 {
      files.push(vault.fill(started.first_file, id, file.source))
    } else {
      files.push(vault.fill(vault.create(top, id), id, file.source))
    }
  }

  top.sync(vault.folder)
  take_turn(path, turn => finish(edit turn, request, started, files))
}

fn finish(edit turn: Store, request: Request, started: Started, files: [StoredFile]) {
  // Another command may have changed this session during the copy, or even ended it.
  turn.catalog.check_not_begun_again(request.session, started.session_id)
  seen = check(turn, request)

  // After a move, a name may mean another album or picture than these files were meant for.
  moved = turn.catalog.session(request.session).moved
  for address in [Address { album: request.album }] + request.addresses() {
    if moved.get(address) is some(revision) and revision >= started.revision {
      fail Refusal.moved_during_copy(address)
    }
  }

  turn.change(catalog => {
    if not catalog.end_transfer(request.session, started.first_id) {
      fail Damage.missing(vault.path_of(started.first_id))
    }

    for index, address in request.addresses() {
      record = Record { fields: seen.get(address)?.fields else Map(), file: files[index] }
      catalog.write(request.session, address, seen.get(address), record)
    }
  })
}

// Fails unless the session may stage these files. Returns its view of the album.
fn check(turn: Store, request: Request) -> Records {
  seen = pages.select(turn, request.session, Address { album: request.album })
  addresses = request.addresses()
  var earlier = Set<Address>()
  for address in addresses {
    if not earlier.add(address) { fail Refusal.named_twice(address) }
    if request.purpose is :replace and not seen.has(address) { fail Refusal.no_record(address) }
  }

  if request.purpose is :attach {
    latest = pages.view(turn, none, request.album)
    naming.check_free(turn.catalog, request.session, seen, latest, addresses)
  }

  seen
}

// Passes over any file that the catalog doesn't know of, as after it's restored from a backup.
fn first_free_id(turn: Store, count: Int) -> Int {
  var first = turn.catalog.next_file, id = first
  while id < first + count {
    if turn.folder.exists(vault.path_of(id)) { first = id + 1 }
    id += 1
  }

  first
}
