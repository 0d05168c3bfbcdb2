// Which of a session's changes `commit --skip-conflicts` leaves out.
import ./catalog { Catalog, Session }
import ./keeping { is_fair_skip, passes_file }
import ./names { Address }
import ./records { Changes, Records }
import ./spelling

// The change at `dependent` can only be committed along with a change at `needed`.
data Need { dependent: Address, needed: Address }

// Returns the changes that clash with another session's, and those that can't do without them.
// `latest` is as for a merge.
pub fn find(catalog: Catalog, session: Session, latest: Records) -> Set<Address> {
  claim every address, change in session.changes {
    result.has(address) or latest.get(address) == change.before
  }

  // No picture is lost or doubled by half of a move.
  claim is_fair_skip(session.changes, result)

  changes = session.changes
  clashes = changes.keys().filter(address => latest.get(address) != changes[address].before)
  needs =
    album_needs(catalog, session, latest) + move_needs(session) + spelling_needs(changes, latest)
  spread(clashes, changes, needs)
}

// Adds to the clashes each change that needs a skipped one, or one that the session hasn't made.
fn spread(clashes: [Address], changes: Changes, needs: [Need]) -> Set<Address> {
  claim every address in clashes { result.has(address) }
  claim every need in needs {
    result.has(need.dependent) or (changes.has(need.needed) and not result.has(need.needed))
  }

  var waiting = copy clashes, dependents = Map<Address, List<Address>>()
  for at, need in needs {
    invariant every address in clashes { waiting.has(address) }
    invariant every done in needs[..at] {
      dependents.get(done.needed) is some(next)
        and next.has(done.dependent)
        and (changes.has(done.needed) or waiting.has(done.dependent))
    }

    dependents.get_or_insert(need.needed, []).push(need.dependent)
    if not changes.has(need.needed) { waiting.push(need.dependent) }
  }

  var skipped = Set<Address>()
  while waiting.pop() is some(address) {
    invariant every clash in clashes { skipped.has(clash) or waiting.has(clash) }
    invariant every need in needs {
      skipped.has(need.dependent)
        or waiting.has(need.dependent)
        or (changes.has(need.needed) and not skipped.has(need.needed))
    }

    if skipped.add(address) and dependents.get(address) is some(next) { waiting.extend(next) }
  }

  skipped
}

// No picture is left without its album, or in another that has taken the name.
fn album_needs(catalog: Catalog, session: Session, latest: Records) -> List<Need> {
  moved = Set.of(session.moved_albums())
  var needs = List<Need>()
  for address, change in session.changes {
    if not latest.has(address.owner())
        or catalog.has_moved_since(session.snapshot, address.album)
        or (moved.has(address.owner()) and change.after is not none) {
      needs.push(Need { dependent: address, needed: address.owner() })
    }
  }

  for address, _ in latest {
    if records.removes(session.changes, address.owner()) or moved.has(address.owner()) {
      needs.push(Need { dependent: address.owner(), needed: address })
    }
  }

  needs
}

// Half of a move would lose its record, or double it.
fn move_needs(session: Session) -> List<Need> {
  claim every to: Address, from: Address {
    if passes_file(session.changes, to, from) {
      result.has(Need { dependent: to, needed: from })
        and result.has(Need { dependent: from, needed: to })
    }
  }

  noted = session.origins?.map((to, from) => (to, from)) else possible_moves(session)
  (moved_files(session.changes) + noted).flat_map(((to, from)) => {
    [Need { dependent: to, needed: from }, Need { dependent: from, needed: to }]
  })
}

// The new name and the old one of each committed file that the changes leave in place or move.
fn moved_files(changes: Changes) -> List<(Address, Address)> {
  claim every to: Address, from: Address {
    if passes_file(changes, to, from) { result.has((to, from)) }
  }

  var old_names = Map<Int, List<Address>>()
  for address, change in changes {
    invariant every from, done in changes {
      if not _rest.has(from) and done.before?.file is some(file) {
        old_names.get(file.id) is some(names) and names.has(from)
      }
    }

    file = change.before?.file else continue
    old_names.get_or_insert(file.id, []).push(address)
  }

  var pairs = List<(Address, Address)>()
  for address, change in changes {
    invariant every to: Address, from: Address {
      if not _rest.has(to) and passes_file(changes, to, from) { pairs.has((to, from)) }
    }

    file = change.after?.file else continue
    names = old_names.get(file.id) else continue
    pairs.append(names.map(old_name => (address, old_name)))
  }

  pairs
}

// An older build didn't note where a record came from. Where no file shows that either, any album
// may have come from any other that the session's moves named, and likewise any picture.
fn possible_moves(session: Session) -> List<(Address, Address)> {
  linked = records.linked_ids(session.changes)
  var first_of_kind = Map<Bool, Address>(), pairs = List<(Address, Address)>()
  for address, change in session.changes {
    is_album = address.picture is none
    is_traced = not is_album
      and change.staged_file() is none
      and (change.before?.file is not some(file) or linked.has(file.id))
    if not is_traced and (session.moved.has(address) or session.moved.has(address.owner())) {
      pairs.push((address, first_of_kind.get_or_insert(is_album, address)))
    }
  }

  pairs
}

// A new spelling can't appear beside the one that it was to replace.
fn spelling_needs(changes: Changes, latest: Records) -> List<Need> {
  added = changes.keys().filter(address => changes[address].before is none)
  removed = changes.keys().filter(address => changes[address].after is none and latest.has(address))
  spelling.twins(added, removed).map(((new, replaced)) => Need { dependent: new, needed: replaced })
}
