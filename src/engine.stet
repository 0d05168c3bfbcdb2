// How a command takes its turn to change a store, and the small commands that need just one turn.
import clock
import ./display
import ./history { Commit }
import ./names { Address, Name }
import ./naming
import ./pages
import ./pending
import ./preparation { Preparation }
import ./problems { Refusal }
import ./records { Record }
import ./store { Store }

// Locks the store for `work`. It first does what earlier commands left pending, and afterward what
// `work` has left.
pub fn take_turn<T: Owned, E>(
  path: Path,
  prepared: Preparation = Preparation(),
  work: fn(edit Store) -> T fails E,
) -> T {
  var turn = store.open_to_write(path)

  // An action that's stuck is tried again below, and is reported then.
  display.warn(pending.settle(edit turn).filter(finding => finding.severity() is :tampering))
  answer = work(edit turn)
  display.warn(pending.settle(edit turn, prepared))
  answer
}

// Returns the session's snapshot.
pub fn begin(edit turn: Store, session: Name) -> Commit {
  id = 1 + clock.random_id(Int.max_value())
  turn.change(catalog => catalog.begin(session, id))
  turn.catalog.history.head
}

pub fn create_album(edit turn: Store, session: Name, album: Name) {
  address = Address { album }
  (seen, latest) = (pages.view(turn, session, album), pages.view(turn, none, album))
  naming.check_free(turn.catalog, session, seen, latest, [address])
  turn.change(catalog => catalog.write(session, address, none, Record {}))
}

// With no value, removes the field.
pub fn set_field(edit turn: Store, session: Name, address: Address, field: Name, value: Text?) {
  seen = pages.record(turn, session, address)
  var record = copy seen
  if value is some(text) { record.fields[field] = text } else { record.fields.swap_remove(field) }
  turn.change(catalog => catalog.write(session, address, seen, record))
}

// Removes a picture, or an album with all of its pictures.
pub fn remove(edit turn: Store, session: Name, address: Address) {
  removed = pages.select(turn, session, address)
  turn.change(catalog => for at, record in removed { catalog.write(session, at, record, none) })
}

pub fn abort(edit turn: Store, session: Name) {
  match turn.catalog.ending(session)?.outcome {
    some(:committed(_)) => fail Refusal.already_committed(session)
    some(:conflicted(_) | :aborted) => {}
    none => turn.change(catalog => catalog.abort(session))
  }
}
