// The commands that change a store. Each takes one turn at it.
import ./history { Commit }
import ./names { Address, Name }
import ./pages
import ./problems { Refusal }
import ./records { Conflict, Record, Records }
import ./store { Store }

// Returns the session's snapshot.
pub fn begin(path: Path, session: Name) -> Commit {
  var turn = store.open_to_write(path)
  turn.change(catalog => catalog.begin(session))
  turn.catalog.history.head
}

pub fn create_album(path: Path, session: Name, album: Name) {
  var turn = store.open_to_write(path)
  address = Address { album }
  check_names_are_free(turn, session, album, [address])
  turn.change(catalog => catalog.write(session, address, none, Record {}))
}

// Fails unless the session may add records at these addresses, which are all in the album.
pub fn check_names_are_free(turn: Store, session: Name, album: Name, addresses: [Address]) {
  seen = pages.view(turn, session, album)
  latest = pages.view(turn, none, album)
  for address in addresses {
    if seen.has(address) { fail Refusal.record_exists(address) }

    // To remove a record and add it again is to replace it, and the commit decides who may.
    if turn.catalog.session(session).changes.has(address) { continue }
    if latest.has(address) { fail Refusal.taken_since_snapshot(address) }
    turn.catalog.check_unreserved(session, address)
  }
}

// With no value, removes the field.
pub fn set_field(path: Path, session: Name, address: Address, field: Name, value: Text?) {
  var turn = store.open_to_write(path)
  seen = pages.record(turn, session, address)
  var record = copy seen
  if value is some(text) { record.fields[field] = text } else { record.fields.swap_remove(field) }
  turn.change(catalog => catalog.write(session, address, seen, record))
}

// Removes a picture, or an album with all of its pictures.
pub fn remove(path: Path, session: Name, address: Address) {
  var turn = store.open_to_write(path)
  removed = pages.select(turn, session, address)
  turn.change(catalog => for at, record in removed { catalog.write(session, at, record, none) })
}

// Returns the commit's number. If the session has already ended, this answers as it did then.
pub fn commit(path: Path, session: Name) -> Commit {
  var turn = store.open_to_write(path)
  match turn.catalog.outcome(session) {
    some(:committed(number)) => return number
    some(:conflicted(address)) => fail Conflict { address }
    some(:aborted) | none => {}
  }

  changes = copy turn.catalog.session(session).changes
  albums = Set.of(changes.map((address, _) => address.album)).keys()
  var latest: Records = Map()
  for album in albums {
    for address, record in pages.view(turn, none, album) { latest[address] = record }
  }

  merged = records.merge(latest, changes) catch conflict {
    turn.change(catalog => catalog.abort(session, conflict.address))
    fail conflict
  }

  written = pages.write(turn, albums, merged)
  turn.change(catalog => catalog.commit(session, written))
  turn.catalog.history.head
}

pub fn abort(path: Path, session: Name) {
  var turn = store.open_to_write(path)
  match turn.catalog.outcome(session) {
    some(:committed(_)) => fail Refusal.already_committed(session)
    some(:conflicted(_) | :aborted) => {}
    none => turn.change(catalog => catalog.abort(session))
  }
}
