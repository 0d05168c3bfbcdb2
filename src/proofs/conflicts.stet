// Lemmas for conflicts.stet. Each takes a catalog before and after one kind of change.
part of conflicts

// For a change that leaves every record as it was, though it may end a session.
pub proof fn after_no_write(was: Catalog, now: Catalog) {
  require now.next_revision == was.next_revision, now.history.head == was.history.head
  require has_same_pages(was.history, now.history, was.history.head)
  require every name, session in now.sessions {
    was.sessions.get(name) is some(earlier)
      and earlier.snapshot == session.snapshot
      and identical(earlier.changes, session.changes)
      and has_same_pages(was.history, now.history, session.snapshot)
  }

  claim every shelf: Shelf {
    if has_new_revisions(was, shelf) {
      has_new_revisions(now, shelf) and stays_overtaken(was, now, shelf)
    }
  }
}

// `now` is `was` once a session has written a record that its snapshot has with revision `seen`.
pub spec fn is_after_write(
  was: Catalog,
  now: Catalog,
  name: Name,
  address: Address,
  seen: Int?,
) -> Bool {
  (some(earlier), some(session)) =
    (was.sessions.get(name), now.sessions.get(name)) else return false
  before = if earlier.changes.get(address) is some(change) { change.before?.revision } else { seen }
  identical(now.history, was.history)
    and now.next_revision >= was.next_revision
    and has_same_others(was, now, name)
    and session.snapshot == earlier.snapshot
    and every other: Address {
      other == address or identical(session.changes.get(other), earlier.changes.get(other))
    }
    and if session.changes.get(address) is some(change) {
      change.before?.revision == before
        and if change.after is some(record) {
          was.next_revision <= record.revision < now.next_revision
        }
    }
}

pub proof fn after_write(was: Catalog, now: Catalog, name: Name, address: Address, seen: Int?) {
  require is_after_write(was, now, name, address, seen)
  claim every shelf: Shelf {
    if has_new_revisions(was, shelf) and seen == revision_seen(was, shelf, name, address) {
      has_new_revisions(now, shelf) and stays_overtaken(was, now, shelf)
    }
  } by {
    prove every other, session in now.sessions {
      every at, change in session.changes {
        if change.after is some(record) { is_new(now, shelf, other, at, record.revision) }
      }
    }
  }
}

pub proof fn after_move(was: Catalog, now: Catalog, name: Name, move: Move) {
  require is_after_move(was, now, name, move)
  claim every shelf: Shelf {
    if has_new_revisions(was, shelf) and has_seen_revisions(was, shelf, name, move) {
      has_new_revisions(now, shelf) and stays_overtaken(was, now, shelf)
    }
  } by {
    prove every other, session in now.sessions {
      every at, change in session.changes {
        if change.after is some(record) { is_new(now, shelf, other, at, record.revision) }
      }
    }
  }
}

pub proof fn after_skip(was: Catalog, now: Catalog, name: Name, skipped: Set<Address>) {
  require is_after_skip(was, now, name, skipped)
  claim every shelf: Shelf {
    if has_new_revisions(was, shelf) {
      has_new_revisions(now, shelf) and stays_overtaken(was, now, shelf)
    }
  } by {
    prove every other, session in now.sessions {
      every at, change in session.changes {
        if change.after is some(record) { is_new(now, shelf, other, at, record.revision) }
      }
    }
  }
}

// What `is_after_commit` and `are_merged` come to, for revisions.
spec fn commits_revisions(was: Catalog, now: Catalog, shelf: Shelf, name: Name) -> Bool {
  first = was.sessions.get(name) else return false
  now.next_revision == was.next_revision
    and every address: Address {
      revision_at(now.history, shelf, now.history.head, address)
        == if first.changes.get(address) is some(change) {
          change.after?.revision
        } else {
          revision_at(was.history, shelf, was.history.head, address)
        }
    }
    and every other, session in now.sessions {
      other != name
        and was.sessions.has(other)
        and identical(was.sessions[other], session)
        and has_same_pages(was.history, now.history, session.snapshot)
    }
}

proof fn commit_keeps_new(
  was: Catalog,
  now: Catalog,
  shelf: Shelf,
  name: Name,
  other: Name,
  address: Address,
  revision: Int,
) {
  require commits_revisions(was, now, shelf, name),
    other != name,
    is_new(was, shelf, other, address, revision)
  claim is_new(now, shelf, other, address, revision)
}

proof fn commit_keeps_new_revisions(was: Catalog, now: Catalog, shelf: Shelf, name: Name) {
  require commits_revisions(was, now, shelf, name), has_new_revisions(was, shelf)
  claim has_new_revisions(now, shelf)

  prove is_numbered(now, shelf, now.history.head)
  prove every other, session in now.sessions {
    every address, change in session.changes {
      if change.after is some(record) { is_new(now, shelf, other, address, record.revision) }
    }
  } by {
    if change.after is some(record) {
      commit_keeps_new(was, now, shelf, name, other, address, record.revision)
    }
  }
}

proof fn commit_overtakes(was: Catalog, now: Catalog, shelf: Shelf, name: Name) {
  require commits_revisions(was, now, shelf, name), has_new_revisions(was, shelf)
  claim stays_overtaken(was, now, shelf)
  claim overtakes_others(was, now, shelf, name)
}

pub proof fn after_commit(was: Catalog, now: Catalog, name: Name, pages: Map<Name, Page?>) {
  require is_after_commit(was, now, name, pages), now.next_revision == was.next_revision
  claim every shelf: Shelf {
    if has_new_revisions(was, shelf)
        and are_merged(was.history, shelf, was.sessions[name].changes, pages) {
      has_new_revisions(now, shelf)
        and stays_overtaken(was, now, shelf)
        and overtakes_others(was, now, shelf, name)
    }
  } by {
    commit_keeps_new_revisions(was, now, shelf, name)
    commit_overtakes(was, now, shelf, name)
  }
}
