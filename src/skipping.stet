// Which of a session's changes `commit --skip-conflicts` leaves out.
import ./catalog { Catalog, Session }
import ./names { Address }
import ./records { Changes, Records }
import ./spelling

// The change at `dependent` can only be committed along with a change at `needed`.
data Need { dependent: Address, needed: Address }

// Returns the changes that clash with another session's, and those that can't do without them.
// `latest` is as for a merge.
pub fn find(catalog: Catalog, session: Session, latest: Records) -> Set<Address> {
  // For now, a session conflicts as a whole if an older build made one of its moves.
  if session.origins is none and not session.moved.is_empty() { return Set() }

  changes = session.changes
  clashes = changes.keys().filter(address => latest.get(address) != changes[address].before)
  needs =
    album_needs(catalog, session, latest) + move_needs(session) + spelling_needs(changes, latest)
  spread(clashes, changes, needs)
}

// Adds to the clashes each change that needs a skipped one, or one that the session hasn't made.
fn spread(clashes: [Address], changes: Changes, needs: [Need]) -> Set<Address> {
  var waiting = copy clashes, dependents = Map<Address, List<Address>>()
  for need in needs {
    dependents.get_or_insert(need.needed, []).push(need.dependent)
    if not changes.has(need.needed) { waiting.push(need.dependent) }
  }

  var skipped = Set<Address>()
  while waiting.pop() is some(address) {
    if skipped.add(address) and dependents.get(address) is some(next) { waiting.extend(next) }
  }

  skipped
}

// No picture is left without its album, or in another that has taken the name.
fn album_needs(catalog: Catalog, session: Session, latest: Records) -> List<Need> {
  moved = Set.of(session.moved_albums())
  var needs = List<Need>()
  for address, change in session.changes {
    if not latest.has(address.owner())
        or catalog.has_moved_since(session.snapshot, address.album)
        or (moved.has(address.owner()) and change.after is not none) {
      needs.push(Need { dependent: address, needed: address.owner() })
    }
  }

  for address, _ in latest {
    if records.removes(session.changes, address.owner()) or moved.has(address.owner()) {
      needs.push(Need { dependent: address.owner(), needed: address })
    }
  }

  needs
}

// Half of a move would lose its record, or double it.
fn move_needs(session: Session) -> List<Need> {
  origins = session.origins else return []
  origins.map((to, from) => (to, from)).flat_map(((to, from)) => {
    [Need { dependent: to, needed: from }, Need { dependent: from, needed: to }]
  })
}

// A new spelling can't appear beside the one that it was to replace.
fn spelling_needs(changes: Changes, latest: Records) -> List<Need> {
  added = changes.keys().filter(address => changes[address].before is none)
  removed = changes.keys().filter(address => changes[address].after is none and latest.has(address))
  spelling.twins(added, removed).map(((new, replaced)) => Need { dependent: new, needed: replaced })
}
