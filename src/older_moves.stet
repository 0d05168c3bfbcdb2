// Guesses at the moves that an older build made in a session that's still open. Builds without
// `--skip-conflicts` kept neither `origins` nor `trails`, and the first with it kept no `trails`.
// A guess ties together all that may belong together, so it may skip more than it has to.
import ./names { Address }
import ./records
import ./sessions { Session }

// For a session with no `origins`. Unless its file shows where a picture came from, it may have
// come from any other that the session's moves named.
pub fn guess_moved_records(session: Session) -> List<(Address, Address)> {
  linked = records.linked_ids(session.changes)
  untraced = session.changes
    .filter((address, change) => {
      is_traced = change.staged_file() is none
        and (change.before?.file is not some(file) or linked.has(file.id))
      address.picture is not none
        and not is_traced
        and (session.moved.has(address) or session.moved.has(address.owner()))
    })
    .keys()

  untraced.map(address => (address, untraced[0]))
}

// For a session with no `trails`, which knows at most an album's first name and its last. All the
// other names that its moves used may have been one album's.
pub fn guess_album_trails(session: Session) -> List<Set<Address>> {
  origins = (session.origins else Map()).filter((to, _) => to.picture is none)
  traced = Set.of(origins.keys() + origins.values())
  others = session.moved.keys().filter(name => name.picture is none and not traced.has(name))
  origins.map((to, from) => Set.of([to, from])) + [Set.of(others)]
}
