// Which of a session's changes `commit --skip-conflicts` leaves out.
import ./catalog { Catalog, Session }
import ./names { Address }
import ./records { Changes, Records }
import ./spelling

// The change at `dependent` can only be committed along with a change at `needed`.
data Need { dependent: Address, needed: Address }

// Returns the changes that clash with another session's, and those that can't do without them.
// `latest` is as for a merge.
pub fn find(catalog: Catalog, session: Session, latest: Records) -> Set<Address> {
  changes = session.changes
  clashes = changes.keys().filter(address => latest.get(address) != changes[address].before)
  needs =
    album_needs(catalog, session, latest) + move_needs(session) + spelling_needs(changes, latest)
  spread(clashes, changes, needs)
}

// Adds to the clashes each change that needs a skipped one, or one that the session hasn't made.
fn spread(clashes: [Address], changes: Changes, needs: [Need]) -> Set<Address> {
  var waiting = copy clashes, dependents = Map<Address, List<Address>>()
  for need in needs {
    dependents.get_or_insert(need.needed, []).push(need.dependent)
    if not changes.has(need.needed) { waiting.push(need.dependent) }
  }

  var skipped = Set<Address>()
  while waiting.pop() is some(address) {
    if skipped.add(address) and dependents.get(address) is some(next) { waiting.extend(next) }
  }

  skipped
}

// No picture is left without its album, or in another that has taken the name.
fn album_needs(catalog: Catalog, session: Session, latest: Records) -> List<Need> {
  moved = Set.of(session.moved_albums())
  var needs = List<Need>()
  for address, change in session.changes {
    if not latest.has(address.owner())
        or catalog.has_moved_since(session.snapshot, address.album)
        or (moved.has(address.owner()) and change.after is not none) {
      needs.push(Need { dependent: address, needed: address.owner() })
    }
  }

  for address, _ in latest {
    if records.removes(session.changes, address.owner()) or moved.has(address.owner()) {
      needs.push(Need { dependent: address.owner(), needed: address })
    }
  }

  needs
}

// Half of a move would lose its record, or double it.
fn move_needs(session: Session) -> List<Need> {
  noted = session.origins?.map((to, from) => (to, from)) else possible_moves(session)
  (moved_files(session.changes) + noted).flat_map(((to, from)) => {
    [Need { dependent: to, needed: from }, Need { dependent: from, needed: to }]
  })
}

// The new name and the old one of each committed file that the changes leave in place or move.
fn moved_files(changes: Changes) -> List<(Address, Address)> {
  var old_names = Map<Int, Address>()
  for address, change in changes { old_names[change.before?.file?.id else continue] = address }
  var pairs = List<(Address, Address)>()
  for address, change in changes {
    id = change.after?.file?.id else continue
    pairs.push((address, old_names.get(id) else continue))
  }

  pairs
}

// An older build didn't note where a record came from. Where no file shows that either, any album
// may have come from any other that the session's moves named, and likewise any picture.
fn possible_moves(session: Session) -> List<(Address, Address)> {
  linked = records.linked_ids(session.changes)
  var first_of_kind = Map<Bool, Address>(), pairs = List<(Address, Address)>()
  for address, change in session.changes {
    is_album = address.picture is none
    is_traced = not is_album
      and change.staged_file() is none
      and (change.before?.file is not some(file) or linked.has(file.id))
    if not is_traced and (session.moved.has(address) or session.moved.has(address.owner())) {
      pairs.push((address, first_of_kind.get_or_insert(is_album, address)))
    }
  }

  pairs
}

// A new spelling can't appear beside the one that it was to replace.
fn spelling_needs(changes: Changes, latest: Records) -> List<Need> {
  added = changes.keys().filter(address => changes[address].before is none)
  removed = changes.keys().filter(address => changes[address].after is none and latest.has(address))
  spelling.twins(added, removed).map(((new, replaced)) => Need { dependent: new, needed: replaced })
}
