// The rule that lets a commit notice that another has changed a record first.
part proofs/conflicts

import ./catalog { Catalog, has_same_others }
import ./history { Commit, History, Page }
import ./keeping { has_same_pages, is_after_commit, is_after_move, is_after_skip }
import ./names { Address, Name }
import ./records { Move, Records, merge }
import ./shelf { Shelf, are_merged, record_at }

pub spec fn revision_at(
  history: History,
  shelf: Shelf,
  snapshot: Commit,
  address: Address,
) -> Int? {
  record_at(history, shelf, snapshot, address)?.revision
}

// The revision of the record that a session sees, which may be one of its own.
pub spec fn revision_seen(catalog: Catalog, shelf: Shelf, name: Name, address: Address) -> Int? {
  session = catalog.sessions.get(name) else return none
  if session.changes.get(address) is some(change) { return change.after?.revision }
  revision_at(catalog.history, shelf, session.snapshot, address)
}

// Whether a move is told the revision that its session sees at each of its names, old and new.
pub spec fn has_seen_revisions(catalog: Catalog, shelf: Shelf, name: Name, move: Move) -> Bool {
  every address: Address {
    if move.touches(address) {
      move.records.get(address)?.revision == revision_seen(catalog, shelf, name, address)
    }
  }
}

// Each of a snapshot's records has a revision that has been given out.
pub spec fn is_numbered(catalog: Catalog, shelf: Shelf, snapshot: Commit) -> Bool {
  every address: Address {
    if revision_at(catalog.history, shelf, snapshot, address) is some(revision) {
      revision < catalog.next_revision
    }
  }
}

// No other version of this record has the revision that session `name` gave it: not the last
// commit's, not one in a snapshot, and not one that another session wrote.
pub spec fn is_new(
  catalog: Catalog,
  shelf: Shelf,
  name: Name,
  address: Address,
  revision: Int,
) -> Bool {
  revision < catalog.next_revision
    and revision_at(catalog.history, shelf, catalog.history.head, address) != revision
    and every other, session in catalog.sessions {
      revision_at(catalog.history, shelf, session.snapshot, address) != revision
        and (other == name or session.changes.get(address)?.after?.revision != revision)
    }
}

// Each change starts from its snapshot's version, and makes a new one. A new catalog meets this,
// and each change to it keeps it.
pub spec fn has_new_revisions(catalog: Catalog, shelf: Shelf) -> Bool {
  opaque
  is_numbered(catalog, shelf, catalog.history.head) and every name, session in catalog.sessions {
    is_numbered(catalog, shelf, session.snapshot) and every address, change in session.changes {
      change.before?.revision == revision_at(catalog.history, shelf, session.snapshot, address)
        and if change.after is some(record) {
          is_new(catalog, shelf, name, address, record.revision)
        }
    }
  }
}

// Whether the last commit no longer has the version of this record that's in a session's snapshot.
pub spec fn is_overtaken(catalog: Catalog, shelf: Shelf, name: Name, address: Address) -> Bool {
  catalog.sessions.get(name) is some(session)
    and revision_at(catalog.history, shelf, session.snapshot, address) is some(seen)
    and revision_at(catalog.history, shelf, catalog.history.head, address) != seen
}

// The commit of session `name` has overtaken each other session at each record that it changed, if
// that session's snapshot has the record.
pub spec fn overtakes_others(was: Catalog, now: Catalog, shelf: Shelf, name: Name) -> Bool {
  opaque
  every other, session in now.sessions {
    every address: Address {
      if was.sessions.get(name) is some(first) and first.changes.has(address) {
        record_at(now.history, shelf, session.snapshot, address) is none
          or is_overtaken(now, shelf, other, address)
      }
    }
  }
}

// A session that has been overtaken at a record stays so for as long as it's open.
pub spec fn stays_overtaken(was: Catalog, now: Catalog, shelf: Shelf) -> Bool {
  opaque
  every name: Name, address: Address {
    if is_overtaken(was, shelf, name, address) and now.sessions.has(name) {
      is_overtaken(now, shelf, name, address)
    }
  }
}

// If such a session has changed that record too, its merge fails.
pub proof fn overtaken_session_conflicts(
  catalog: Catalog,
  shelf: Shelf,
  name: Name,
  address: Address,
  latest: Records,
) {
  require has_new_revisions(catalog, shelf), is_overtaken(catalog, shelf, name, address)
  require catalog.sessions[name].changes.has(address)
  require identical(
    latest.get(address),
    record_at(catalog.history, shelf, catalog.history.head, address),
  )
  claim merge(latest, catalog.sessions[name].changes) fails _
}
