// Which of a session's changes `commit --skip-conflicts` leaves out.
import ./catalog { Catalog }
import ./keeping { is_fair_skip, passes_file }
import ./names { Address }
import ./records { Changes, Records }
import ./sessions { Session }
import ./spelling { Spellings }

// The change at `dependent` can only be committed along with a change at `needed`.
data Need { dependent: Address, needed: Address }

// Returns the changes that clash with another session's, and those that can't do without them.
// `latest` is as for a merge.
pub fn find(catalog: Catalog, session: Session, latest: Records) -> Set<Address> {
  claim every address, change in session.changes {
    result.has(address) or latest.get(address) == change.before
  }

  // No picture is lost or doubled by half of a move.
  claim is_fair_skip(session.changes, result)

  // If the record of an album that was to be moved is skipped, under any of the album's names, then
  // so is every change under all of them.
  claim if session.trails is some(trails) {
    every _, names in trails {
      every album in names {
        every address, _ in session.changes {
          if session.changes.has(album)
              and result.has(album)
              and names.has(address.owner())
              and session.changes.has(address.owner()) {
            result.has(address)
          }
        }
      }
    }
  }

  changes = session.changes
  clashes = changes.keys().filter(address => latest.get(address) != changes[address].before)
  groups = moved_together(session, latest)
  moves = move_needs(session)
  others = album_needs(catalog, session, latest)
    + spelling_needs(changes, latest)
    + group_needs(groups)
    + picture_needs(groups, changes)
  skipped = spread(clashes, changes, moves + others)
  prove every albums in groups {
    every album in albums {
      skipped.has(album) == skipped.has(albums[0]) and every address, _ in changes {
        if address.owner() == album and skipped.has(album) { skipped.has(address) }
      }
    }
  }

  skipped
}

// Adds to the clashes each change that needs a skipped one, or one that the session hasn't made.
fn spread(clashes: [Address], changes: Changes, needs: [Need]) -> Set<Address> {
  claim every address in clashes { result.has(address) }
  claim every need in needs {
    result.has(need.dependent) or (changes.has(need.needed) and not result.has(need.needed))
  }

  var waiting = copy clashes, dependents = Map<Address, List<Address>>()
  for at, need in needs {
    invariant every address in clashes { waiting.has(address) }
    invariant every done in needs[..at] {
      dependents.get(done.needed) is some(next)
        and next.has(done.dependent)
        and (changes.has(done.needed) or waiting.has(done.dependent))
    }

    dependents.get_or_insert(need.needed, []).push(need.dependent)
    if not changes.has(need.needed) { waiting.push(need.dependent) }
  }

  var skipped = Set<Address>()
  while waiting.pop() is some(address) {
    invariant every clash in clashes { skipped.has(clash) or waiting.has(clash) }
    invariant every need in needs {
      skipped.has(need.dependent)
        or waiting.has(need.dependent)
        or (changes.has(need.needed) and not skipped.has(need.needed))
    }

    if skipped.add(address) and dependents.get(address) is some(next) { waiting.extend(next) }
  }

  skipped
}

// No picture is left without its album, or in another that has taken the name.
fn album_needs(catalog: Catalog, session: Session, latest: Records) -> List<Need> {
  moved = Set.of(session.moved_albums())
  var needs = List<Need>()
  for address, _ in session.changes {
    if not latest.has(address.owner()) or catalog.has_moved_since(session.snapshot, address.album) {
      needs.push(Need { dependent: address, needed: address.owner() })
    }
  }

  for address, _ in latest {
    if records.removes(session.changes, address.owner()) or moved.has(address.owner()) {
      needs.push(Need { dependent: address.owner(), needed: address })
    }
  }

  needs
}

// For each moved album, the albums that the session changes under the names that it has had, or has
// removed to free one of those in another spelling.
fn moved_together(session: Session, latest: Records) -> List<List<Address>> {
  claim if session.trails is some(trails) {
    every _, names in trails {
      any albums in result {
        every name in names { albums.has(name) or not session.changes.has(name) }
      }
    }
  }

  changes = session.changes
  freed = Spellings.of(changes.keys().filter(address => {
    address.picture is none and records.removes(changes, address) and latest.has(address)
  }))

  session.album_trails().map(trail => {
    names = trail.keys()
    (names + names.flat_map(name => freed.others(name))).filter(name => changes.has(name))
  })
}

// Each of these groups is all or nothing.
fn group_needs(groups: [List<Address>]) -> List<Need> {
  claim every albums in groups {
    every album in albums {
      result.has(Need { dependent: album, needed: albums[0] })
        and result.has(Need { dependent: albums[0], needed: album })
    }
  }

  groups.flat_map(albums => albums.flat_map(album => both_ways(album, albums[0])))
}

// Nothing in one of these albums is changed unless the album's own record is.
fn picture_needs(groups: [List<Address>], changes: Changes) -> List<Need> {
  claim every albums in groups {
    every address, _ in changes {
      if albums.has(address.owner()) {
        result.has(Need { dependent: address, needed: address.owner() })
      }
    }
  }

  whole = Set.of(groups.flat_map(albums => albums))
  inside = changes.keys().filter(address => whole.has(address.owner()))
  inside.map(address => Need { dependent: address, needed: address.owner() })
}

fn both_ways(one: Address, other: Address) -> List<Need> {
  [Need { dependent: one, needed: other }, Need { dependent: other, needed: one }]
}

// Half of a move would lose its record, or double it.
fn move_needs(session: Session) -> List<Need> {
  claim every to: Address, from: Address {
    if passes_file(session.changes, to, from) {
      result.has(Need { dependent: to, needed: from })
        and result.has(Need { dependent: from, needed: to })
    }
  }

  moves = moved_files(session.changes) + session.moved_records()
  moves.flat_map(((to, from)) => both_ways(to, from))
}

// The new name and the old one of each committed file that the changes leave in place or move.
fn moved_files(changes: Changes) -> List<(Address, Address)> {
  claim every to: Address, from: Address {
    if passes_file(changes, to, from) { result.has((to, from)) }
  }

  var old_names = Map<Int, List<Address>>()
  for address, change in changes {
    invariant every from, done in changes {
      if not _rest.has(from) and done.before?.file is some(file) {
        old_names.get(file.id) is some(names) and names.has(from)
      }
    }

    file = change.before?.file else continue
    old_names.get_or_insert(file.id, []).push(address)
  }

  var pairs = List<(Address, Address)>()
  for address, change in changes {
    invariant every to: Address, from: Address {
      if not _rest.has(to) and passes_file(changes, to, from) { pairs.has((to, from)) }
    }

    file = change.after?.file else continue
    names = old_names.get(file.id) else continue
    pairs.append(names.map(old_name => (address, old_name)))
  }

  pairs
}

// A new spelling can't appear beside the one that it was to replace.
fn spelling_needs(changes: Changes, latest: Records) -> List<Need> {
  added = changes.keys().filter(address => changes[address].before is none)
  removed = changes.keys().filter(address => changes[address].after is none and latest.has(address))
  spelling.twins(added, removed).map(((new, replaced)) => Need { dependent: new, needed: replaced })
}
