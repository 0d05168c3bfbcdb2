// Lemmas for keeping.stet. Each takes a catalog before and after one kind of change.
part of keeping

// Each use that a file has now, it had before, unless it has lost one and is to be deleted.
spec fn only_discards(was: Catalog, now: Catalog, shelf: Shelf) -> Bool {
  every id: Int, use: Use {
    if is_used(now, shelf, id, use) and not is_used(was, shelf, id, use) {
      use is :deleted and any lost: Use {
        is_used(was, shelf, id, lost) and not is_used(now, shelf, id, lost)
      }
    }
  }
}

proof fn discarding_keeps_single_uses(was: Catalog, now: Catalog, shelf: Shelf) {
  require has_single_uses(was, shelf),
    only_discards(was, now, shelf),
    now.next_file == was.next_file
  claim has_single_uses(now, shelf)
}

spec fn has_same_pages(was: History, now: History, snapshot: Commit) -> Bool {
  every album: Name { now.page_at(album, snapshot) == was.page_at(album, snapshot) }
}

pub spec fn has_same_others(was: Catalog, now: Catalog, name: Name) -> Bool {
  every other: Name {
    other == name or identical(now.sessions.get(other), was.sessions.get(other))
  }
}

pub proof fn after_start_transfer(was: Catalog, now: Catalog, name: Name, transfer: Transfer) {
  require identical(now.history, was.history), now.deletions == was.deletions
  require was.sessions.has(name), now.sessions.has(name), has_same_others(was, now, name)
  require now.sessions[name].snapshot == was.sessions[name].snapshot
  require identical(now.sessions[name].changes, was.sessions[name].changes)
  require identical(now.sessions[name].transfers, was.sessions[name].transfers + [transfer])
  require was.next_file <= transfer.first_id <= now.next_file
  require now.next_file == transfer.first_id + transfer.count
  claim every shelf: Shelf {
    if keeps_files(was, shelf) { keeps_files(now, shelf) }
  } by {
    prove every id: Int, use: Use {
      if is_used(now, shelf, id, use) and not is_used(was, shelf, id, use) {
        use == :copying(name, transfer.first_id) and was.next_file <= id < now.next_file
      }
    }

    prove has_single_uses(now, shelf)
  }
}

pub proof fn after_abort(was: Catalog, now: Catalog, name: Name) {
  require identical(now.history, was.history), now.next_file == was.next_file
  require was.sessions.has(name), not now.sessions.has(name), has_same_others(was, now, name)
  require every id: Int {
    if now.deletions.has(:file(id)) and not was.deletions.has(:file(id)) {
      any _, change in was.sessions[name].changes { change.staged_file()?.id == id }
    }
  }

  claim every shelf: Shelf {
    if keeps_files(was, shelf) { keeps_files(now, shelf) }
  } by {
    prove every address, change in was.sessions[name].changes {
      if change.staged_file() is some(file) {
        is_used(was, shelf, file.id, :staged(name, address))
          and not is_used(now, shelf, file.id, :staged(name, address))
      }
    }

    discarding_keeps_single_uses(was, now, shelf)
  }
}

pub proof fn after_release(was: Catalog, now: Catalog) {
  require identical(now.sessions, was.sessions), now.next_file == was.next_file
  require now.history.head == was.history.head,
    has_same_pages(was.history, now.history, was.history.head)
  require every _, session in was.sessions {
    has_same_pages(was.history, now.history, session.snapshot)
  }

  require every kept in now.history.old_files { was.history.old_files.has(kept) }
  require every kept in was.history.old_files {
    every _, session in was.sessions {
      if kept.lifetime.since <= session.snapshot < kept.lifetime.until {
        now.history.old_files.has(kept)
      }
    }
  }

  require every id: Int {
    if now.deletions.has(:file(id)) and not was.deletions.has(:file(id)) {
      any kept in was.history.old_files {
        kept.file.id == id and not now.history.old_files.has(kept)
      }
    }
  }

  claim every shelf: Shelf {
    if keeps_files(was, shelf) { keeps_files(now, shelf) }
  } by {
    prove every kept in was.history.old_files {
      is_used(was, shelf, kept.file.id, :kept(kept))
        and is_used(now, shelf, kept.file.id, :kept(kept)) == now.history.old_files.has(kept)
    }

    discarding_keeps_single_uses(was, now, shelf)
    prove has_files(now.history, shelf, now.history.head)
    prove every _, session in now.sessions { has_files(now.history, shelf, session.snapshot) }
    prove every _, session in now.sessions { starts_from_snapshot(now.history, shelf, session) }
  }
}
