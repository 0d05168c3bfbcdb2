// The commands that change a store. Each takes one turn at it.
import ./history { Commit }
import ./names { Name }
import ./store

// Returns the session's snapshot.
pub fn begin(path: Path, session: Name) -> Commit {
  var turn = store.open_to_write(path)
  turn.change(catalog => catalog.begin(session))
  turn.catalog.history.head
}

pub fn abort(path: Path, session: Name) {
  var turn = store.open_to_write(path)
  if turn.catalog.outcome(session) is some(:aborted) { return }
  turn.change(catalog => catalog.abort(session))
}
