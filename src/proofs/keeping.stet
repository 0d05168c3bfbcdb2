// Lemmas for keeping.stet. Each takes a catalog before and after one kind of change.
part of keeping

// Each use that a file has now, it had before, unless it has lost one and is to be deleted.
spec fn only_discards(was: Catalog, now: Catalog, shelf: Shelf) -> Bool {
  every id: Int, use: Use {
    if is_used(now, shelf, id, use) and not is_used(was, shelf, id, use) {
      use is :deleted and any lost: Use {
        is_used(was, shelf, id, lost) and not is_used(now, shelf, id, lost)
      }
    }
  }
}

proof fn discarding_keeps_single_uses(was: Catalog, now: Catalog, shelf: Shelf) {
  require has_single_uses(was, shelf),
    only_discards(was, now, shelf),
    now.next_file == was.next_file
  claim has_single_uses(now, shelf)
}

pub spec fn has_same_pages(was: History, now: History, snapshot: Commit) -> Bool {
  every album: Name { now.page_at(album, snapshot) == was.page_at(album, snapshot) }
}

pub proof fn after_start_transfer(was: Catalog, now: Catalog, name: Name, transfer: Transfer) {
  require identical(now.history, was.history), now.deletions == was.deletions
  require was.sessions.has(name), now.sessions.has(name), has_same_others(was, now, name)
  require now.sessions[name].snapshot == was.sessions[name].snapshot
  require identical(now.sessions[name].changes, was.sessions[name].changes)
  require identical(now.sessions[name].transfers, was.sessions[name].transfers + [transfer])
  require was.next_file <= transfer.first_id <= now.next_file
  require now.next_file == transfer.first_id + transfer.count
  claim every shelf: Shelf {
    if keeps_files(was, shelf) { keeps_files(now, shelf) }
  } by {
    prove every id: Int, use: Use {
      if is_used(now, shelf, id, use) and not is_used(was, shelf, id, use) {
        use == :copying(name, transfer.first_id) and was.next_file <= id < now.next_file
      }
    }

    prove has_single_uses(now, shelf)
  }
}

pub proof fn after_abort(was: Catalog, now: Catalog, name: Name) {
  require identical(now.history, was.history), now.next_file == was.next_file
  require was.sessions.has(name), not now.sessions.has(name), has_same_others(was, now, name)
  require every id: Int {
    if now.deletions.has(:file(id)) and not was.deletions.has(:file(id)) {
      any _, change in was.sessions[name].changes { change.staged_file()?.id == id }
    }
  }

  claim every shelf: Shelf {
    if keeps_files(was, shelf) { keeps_files(now, shelf) }
  } by {
    prove every address, change in was.sessions[name].changes {
      if change.staged_file() is some(file) {
        is_used(was, shelf, file.id, :staged(name, address))
          and not is_used(now, shelf, file.id, :staged(name, address))
      }
    }

    discarding_keeps_single_uses(was, now, shelf)
  }
}

pub proof fn after_release(was: Catalog, now: Catalog) {
  require identical(now.sessions, was.sessions), now.next_file == was.next_file
  require now.history.head == was.history.head,
    has_same_pages(was.history, now.history, was.history.head)
  require every _, session in was.sessions {
    has_same_pages(was.history, now.history, session.snapshot)
  }

  require every kept in now.history.old_files { was.history.old_files.has(kept) }
  require every kept in was.history.old_files {
    every _, session in was.sessions {
      if kept.lifetime.since <= session.snapshot < kept.lifetime.until {
        now.history.old_files.has(kept)
      }
    }
  }

  require every id: Int {
    if now.deletions.has(:file(id)) and not was.deletions.has(:file(id)) {
      any kept in was.history.old_files {
        kept.file.id == id and not now.history.old_files.has(kept)
      }
    }
  }

  claim every shelf: Shelf {
    if keeps_files(was, shelf) { keeps_files(now, shelf) }
  } by {
    prove every kept in was.history.old_files {
      is_used(was, shelf, kept.file.id, :kept(kept))
        and is_used(now, shelf, kept.file.id, :kept(kept)) == now.history.old_files.has(kept)
    }

    discarding_keeps_single_uses(was, now, shelf)
    prove has_files(now.history, shelf, now.history.head)
    prove every _, session in now.sessions { has_files(now.history, shelf, session.snapshot) }
    prove has_exact_lifetimes(now.history, shelf, now.history.head)
    prove every _, session in now.sessions {
      has_exact_lifetimes(now.history, shelf, session.snapshot)
    }

    prove every _, session in now.sessions { starts_from_snapshot(now.history, shelf, session) }
  }
}

pub proof fn after_end_transfer(was: Catalog, now: Catalog, name: Name, first_id: Int) {
  require identical(now.history, was.history),
    now.deletions == was.deletions,
    now.next_file == was.next_file
  require was.sessions.has(name), now.sessions.has(name), has_same_others(was, now, name)
  require now.sessions[name].snapshot == was.sessions[name].snapshot
  require identical(now.sessions[name].changes, was.sessions[name].changes)
  require every transfer in now.sessions[name].transfers {
    transfer.first_id != first_id
      and any earlier in was.sessions[name].transfers { identical(earlier, transfer) }
  }

  claim every shelf: Shelf {
    if keeps_files(was, shelf) {
      keeps_files(now, shelf) and every id: Int {
        if is_used(was, shelf, id, :copying(name, first_id)) { is_free(now, shelf, id) }
      }
    }
  } by {
    prove has_single_uses(now, shelf)
  }
}

// `now` is `was` once a session has written this file at an address.
pub spec fn is_after_write(
  was: Catalog,
  now: Catalog,
  name: Name,
  address: Address,
  seen: StoredFile?,
  after: StoredFile?,
) -> Bool {
  (some(earlier), some(session)) =
    (was.sessions.get(name), now.sessions.get(name)) else return false
  before = if earlier.changes.get(address) is some(change) { change.before?.file } else { seen }
  dropped = earlier.changes.get(address)?.staged_file()
  identical(now.history, was.history)
    and now.next_file == was.next_file
    and has_same_others(was, now, name)
    and session.snapshot == earlier.snapshot
    and identical(session.transfers, earlier.transfers)
    and every other: Address {
      other == address or identical(session.changes.get(other), earlier.changes.get(other))
    }
    and session.changes.get(address)?.after?.file == after
    and if session.changes.get(address) is some(change) { change.before?.file == before }
    and every id: Int {
      if now.deletions.has(:file(id)) {
        was.deletions.has(:file(id)) or (dropped?.id == id and after?.id != id)
      }
    }
}

pub proof fn after_write(
  was: Catalog,
  now: Catalog,
  name: Name,
  address: Address,
  seen: StoredFile?,
  after: StoredFile?,
) {
  require is_after_write(was, now, name, address, seen, after)
  claim every shelf: Shelf {
    if keeps_files(was, shelf) and is_fair_write(was, shelf, name, address, seen, after) {
      keeps_files(now, shelf) and every id: Int {
        if is_free(was, shelf, id) and after?.id != id { is_free(now, shelf, id) }
      }
    }
  } by {
    spec here = Use.staged(name, address)
    prove every id: Int, use: Use {
      if is_used(now, shelf, id, use) and not is_used(was, shelf, id, use) {
        (use == here and after?.id == id and is_free(was, shelf, id))
          or (use is :deleted
            and is_used(was, shelf, id, here)
            and not is_used(now, shelf, id, here))
      }
    }

    prove has_single_uses(now, shelf)
    prove starts_from_snapshot(now.history, shelf, now.sessions[name])
    prove keeps_files(now, shelf)
  }
}

// `now` is `was` once a session's commit is recorded, and before anything has been released.
pub spec fn is_after_commit(
  was: Catalog,
  now: Catalog,
  name: Name,
  pages: Map<Name, Page?>,
) -> Bool {
  session = was.sessions.get(name) else return false
  head = was.history.head
  not now.sessions.has(name)
    and has_same_others(was, now, name)
    and now.next_file == was.next_file
    and now.deletions == was.deletions
    and now.history.head == head + 1
    and every snapshot: Commit {
      if snapshot <= head { has_same_pages(was.history, now.history, snapshot) }
    }
    and every album: Name {
      now.history.page_at(album, now.history.head)
        == if pages.has(album) { pages[album] } else { was.history.page_at(album, head) }
    }
    and every kept: OldFile {
      now.history.old_files.has(kept)
        == (was.history.old_files.has(kept)
          or (unlinks(session.changes, kept.address, kept.file)
            and kept.file.since == kept.lifetime.since
            and kept.lifetime.until == now.history.head))
    }
}

proof fn commit_links_records(
  was: Catalog,
  now: Catalog,
  shelf: Shelf,
  name: Name,
  pages: Map<Name, Page?>,
) {
  require is_after_commit(was, now, name, pages),
    are_merged(was.history, shelf, was.sessions[name].changes, pages)
  require has_files(was.history, shelf, was.history.head)
  claim every address: Address {
    latest = record_at(was.history, shelf, was.history.head, address)
    merged = if was.sessions[name].changes.get(address) is some(change) {
      change.after
    } else {
      latest
    }

    is_linked(merged, record_at(now.history, shelf, now.history.head, address), now.history.head)
  }
}

proof fn commit_keeps_single_uses(
  was: Catalog,
  now: Catalog,
  shelf: Shelf,
  name: Name,
  pages: Map<Name, Page?>,
) {
  require is_after_commit(was, now, name, pages),
    are_merged(was.history, shelf, was.sessions[name].changes, pages)
  require keeps_files(was, shelf)
  claim has_single_uses(now, shelf)

  // A staged file becomes current, and the file that it replaces becomes an old one.
  prove every id: Int, address: Address {
    if is_used(now, shelf, id, :current(address)) {
      is_used(was, shelf, id, :current(address)) or is_used(was, shelf, id, :staged(name, address))
    }
  }

  prove every id: Int, kept: OldFile {
    if is_used(now, shelf, id, :kept(kept)) and not is_used(was, shelf, id, :kept(kept)) {
      is_used(was, shelf, id, :current(kept.address))
        and not is_used(now, shelf, id, :current(kept.address))
        and file_at(was.history, shelf, was.history.head, kept.address) == kept.file
        and kept.file.since == kept.lifetime.since
        and kept.lifetime.until == now.history.head
    }
  }

  prove every id: Int, use: Use {
    if is_used(now, shelf, id, use) and not is_used(was, shelf, id, use) {
      match use {
        :current(address) => is_used(was, shelf, id, :staged(name, address))
          and not is_used(now, shelf, id, :staged(name, address))
        :kept(_) => true
        else => false
      }
    }
  }
}

proof fn commit_keeps_snapshot(
  was: Catalog,
  now: Catalog,
  shelf: Shelf,
  name: Name,
  pages: Map<Name, Page?>,
  snapshot: Commit,
) {
  require is_after_commit(was, now, name, pages),
    are_merged(was.history, shelf, was.sessions[name].changes, pages)
  require keeps_files(was, shelf),
    snapshot <= was.history.head,
    has_files(was.history, shelf, snapshot)
  claim has_files(now.history, shelf, snapshot)

  prove has_same_pages(was.history, now.history, snapshot)
  prove every address: Address, file: StoredFile, since: Commit {
    if file_at(was.history, shelf, was.history.head, address) == file and file.since == since {
      file_at(now.history, shelf, now.history.head, address) == file
        or now.history.old_files.has(OldFile {
          address,
          file,
          lifetime: Lifetime { since, until: now.history.head },
        })
    }
  } by {
    prove is_used(was, shelf, file.id, :current(address))
    prove not is_used(was, shelf, file.id, :staged(name, address))
  }
}

proof fn commit_keeps_lifetimes(
  was: Catalog,
  now: Catalog,
  shelf: Shelf,
  name: Name,
  pages: Map<Name, Page?>,
  snapshot: Commit,
) {
  require is_after_commit(was, now, name, pages),
    are_merged(was.history, shelf, was.sessions[name].changes, pages)
  require keeps_files(was, shelf),
    snapshot <= was.history.head,
    has_exact_lifetimes(was.history, shelf, snapshot)
  claim has_exact_lifetimes(now.history, shelf, snapshot)

  commit_links_records(was, now, shelf, name, pages)
  prove starts_from_snapshot(was.history, shelf, was.sessions[name])
  prove has_same_pages(was.history, now.history, snapshot)
}

pub proof fn after_commit(was: Catalog, now: Catalog, name: Name, pages: Map<Name, Page?>) {
  require is_after_commit(was, now, name, pages)
  claim every shelf: Shelf {
    if keeps_files(was, shelf)
        and are_merged(was.history, shelf, was.sessions[name].changes, pages) {
      keeps_files(now, shelf)
    }
  } by {
    commit_keeps_single_uses(was, now, shelf, name, pages)
    prove has_files(now.history, shelf, now.history.head)
    prove has_exact_lifetimes(now.history, shelf, now.history.head)
    prove every other, session in now.sessions {
      has_files(now.history, shelf, session.snapshot)
        and has_exact_lifetimes(now.history, shelf, session.snapshot)
        and starts_from_snapshot(now.history, shelf, session)
    } by {
      prove was.sessions.has(other) and identical(was.sessions[other], session)
      commit_keeps_snapshot(was, now, shelf, name, pages, session.snapshot)
      commit_keeps_lifetimes(was, now, shelf, name, pages, session.snapshot)
    }
  }
}
