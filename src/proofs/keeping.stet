// Lemmas for keeping.stet. Each takes a catalog before and after one kind of change.
part of keeping

// Each use that a file has now, it had before, unless it has lost one and is to be deleted.
spec fn only_discards(was: Catalog, now: Catalog, shelf: Shelf) -> Bool {
  every id: Int, use: Use {
    if is_used(now, shelf, id, use) and not is_used(was, shelf, id, use) {
      use is :deleted and any lost: Use {
        is_used(was, shelf, id, lost) and not is_used(now, shelf, id, lost)
      }
    }
  }
}

proof fn discarding_keeps_single_uses(was: Catalog, now: Catalog, shelf: Shelf) {
  require has_single_uses(was, shelf),
    only_discards(was, now, shelf),
    now.next_file == was.next_file
  claim has_single_uses(now, shelf)
}

pub spec fn has_same_pages(was: History, now: History, snapshot: Commit) -> Bool {
  every album: Name { now.page_at(album, snapshot) == was.page_at(album, snapshot) }
}

proof fn same_pages_have_same_files(was: History, now: History, shelf: Shelf, snapshot: Commit) {
  require has_same_pages(was, now, snapshot)
  claim every address: Address {
    file_at(now, shelf, snapshot, address) == file_at(was, shelf, snapshot, address)
  }

  claim every file: StoredFile {
    has_file(now, shelf, snapshot, file) == has_file(was, shelf, snapshot, file)
  }

  claim has_no_doubles(now, shelf, snapshot) == has_no_doubles(was, shelf, snapshot)
}

pub proof fn after_start_transfer(was: Catalog, now: Catalog, name: Name, transfer: Transfer) {
  require identical(now.history, was.history), now.deletions == was.deletions
  require was.sessions.has(name), now.sessions.has(name), has_same_others(was, now, name)
  require now.sessions[name].snapshot == was.sessions[name].snapshot
  require identical(now.sessions[name].changes, was.sessions[name].changes)
  require identical(now.sessions[name].transfers, was.sessions[name].transfers + [transfer])
  require was.next_file <= transfer.first_id <= now.next_file
  require now.next_file == transfer.first_id + transfer.count
  claim every shelf: Shelf {
    if keeps_files(was, shelf) { keeps_files(now, shelf) }
  } by {
    prove every id: Int, use: Use {
      if is_used(now, shelf, id, use) and not is_used(was, shelf, id, use) {
        use == :copying(name, transfer.first_id) and was.next_file <= id < now.next_file
      }
    }

    prove has_single_uses(now, shelf)
  }
}

pub proof fn after_abort(was: Catalog, now: Catalog, name: Name) {
  require identical(now.history, was.history), now.next_file == was.next_file
  require was.sessions.has(name), not now.sessions.has(name), has_same_others(was, now, name)
  require every id: Int {
    if now.deletions.has(:file(id)) and not was.deletions.has(:file(id)) {
      any _, change in was.sessions[name].changes { change.staged_file()?.id == id }
    }
  }

  claim every shelf: Shelf {
    if keeps_files(was, shelf) { keeps_files(now, shelf) }
  } by {
    prove every address, change in was.sessions[name].changes {
      if change.staged_file() is some(file) {
        is_used(was, shelf, file.id, :staged(name, address))
          and not is_used(now, shelf, file.id, :staged(name, address))
      }
    }

    discarding_keeps_single_uses(was, now, shelf)
  }
}

// `now` is `was` once a session has skipped these changes.
pub spec fn is_after_skip(was: Catalog, now: Catalog, name: Name, skipped: Set<Address>) -> Bool {
  (some(earlier), some(session)) =
    (was.sessions.get(name), now.sessions.get(name)) else return false
  identical(now.history, was.history)
    and now.next_file == was.next_file
    and now.next_revision == was.next_revision
    and has_same_others(was, now, name)
    and session.snapshot == earlier.snapshot
    and identical(session.transfers, earlier.transfers)
    and records.is_rest(session.changes, earlier.changes, skipped)
}

pub proof fn after_skip(was: Catalog, now: Catalog, name: Name, skipped: Set<Address>) {
  require is_after_skip(was, now, name, skipped)
  require every id: Int {
    if now.deletions.has(:file(id)) and not was.deletions.has(:file(id)) {
      any address, change in was.sessions[name].changes {
        skipped.has(address) and change.staged_file()?.id == id
      }
    }
  }

  claim every shelf: Shelf {
    if keeps_files(was, shelf) and is_fair_skip(was.sessions[name].changes, skipped) {
      keeps_files(now, shelf)
    }
  } by {
    prove every address, change in was.sessions[name].changes {
      if skipped.has(address) and change.staged_file() is some(file) {
        is_used(was, shelf, file.id, :staged(name, address))
          and not is_used(now, shelf, file.id, :staged(name, address))
      }
    }

    discarding_keeps_single_uses(was, now, shelf)
    prove starts_from_snapshot(now.history, shelf, now.sessions[name])
  }
}

pub proof fn after_release(was: Catalog, now: Catalog) {
  require identical(now.sessions, was.sessions), now.next_file == was.next_file
  require now.history.head == was.history.head,
    has_same_pages(was.history, now.history, was.history.head)
  require every _, session in was.sessions {
    has_same_pages(was.history, now.history, session.snapshot)
  }

  require every kept in now.history.old_files { was.history.old_files.has(kept) }
  require every kept in was.history.old_files {
    every _, session in was.sessions {
      if kept.lifetime.since <= session.snapshot < kept.lifetime.until {
        now.history.old_files.has(kept)
      }
    }
  }

  require every id: Int {
    if now.deletions.has(:file(id)) and not was.deletions.has(:file(id)) {
      any kept in was.history.old_files {
        kept.file.id == id and not now.history.old_files.has(kept)
      }
    }
  }

  claim every shelf: Shelf {
    if keeps_files(was, shelf) { keeps_files(now, shelf) }
  } by {
    prove every kept in was.history.old_files {
      is_used(was, shelf, kept.file.id, :kept(kept))
        and is_used(now, shelf, kept.file.id, :kept(kept)) == now.history.old_files.has(kept)
    }

    discarding_keeps_single_uses(was, now, shelf)
    same_pages_have_same_files(was.history, now.history, shelf, was.history.head)
    prove every _, session in now.sessions { has_files(now.history, shelf, session.snapshot) }
    prove every _, session in now.sessions {
      has_no_doubles(now.history, shelf, session.snapshot)
        and has_exact_lifetimes(now.history, shelf, session.snapshot)
    } by {
      same_pages_have_same_files(was.history, now.history, shelf, session.snapshot)
    }
  }
}

pub proof fn after_end_transfer(was: Catalog, now: Catalog, name: Name, first_id: Int) {
  require identical(now.history, was.history),
    now.deletions == was.deletions,
    now.next_file == was.next_file
  require was.sessions.has(name), now.sessions.has(name), has_same_others(was, now, name)
  require now.sessions[name].snapshot == was.sessions[name].snapshot
  require identical(now.sessions[name].changes, was.sessions[name].changes)
  require every transfer in now.sessions[name].transfers {
    transfer.first_id != first_id
      and any earlier in was.sessions[name].transfers { identical(earlier, transfer) }
  }

  claim every shelf: Shelf {
    if keeps_files(was, shelf) {
      keeps_files(now, shelf) and every id: Int {
        if is_used(was, shelf, id, :copying(name, first_id)) { is_free(now, shelf, id) }
      }
    }
  } by {
    prove has_single_uses(now, shelf)
  }
}

// `now` is `was` once a session has written this file at an address.
pub spec fn is_after_write(
  was: Catalog,
  now: Catalog,
  name: Name,
  address: Address,
  seen: StoredFile?,
  after: StoredFile?,
) -> Bool {
  (some(earlier), some(session)) =
    (was.sessions.get(name), now.sessions.get(name)) else return false
  before = if earlier.changes.get(address) is some(change) { change.before?.file } else { seen }
  dropped = earlier.changes.get(address)?.staged_file()
  identical(now.history, was.history)
    and now.next_file == was.next_file
    and has_same_others(was, now, name)
    and session.snapshot == earlier.snapshot
    and identical(session.transfers, earlier.transfers)
    and every other: Address {
      other == address or identical(session.changes.get(other), earlier.changes.get(other))
    }
    and session.changes.get(address)?.after?.file == after
    and session.changes.get(address)?.before?.file == before
    and every id: Int {
      if now.deletions.has(:file(id)) {
        was.deletions.has(:file(id)) or (dropped?.id == id and after?.id != id)
      }
    }
}

// No change ends with a committed file that its session sees under another name.
proof fn is_seen_once(catalog: Catalog, shelf: Shelf, name: Name, address: Address) {
  require catalog.sessions.has(name)
  require starts_from_snapshot(catalog.history, shelf, catalog.sessions[name])
  require has_no_doubles(catalog.history, shelf, catalog.sessions[name].snapshot)
  claim if file_seen(catalog, shelf, name, address) is some(file) and file.since is not none {
    every at, other in catalog.sessions[name].changes { at == address or other.after?.file != file }
  }
}

proof fn write_starts_from_snapshot(
  was: Catalog,
  now: Catalog,
  shelf: Shelf,
  name: Name,
  address: Address,
  seen: StoredFile?,
  after: StoredFile?,
) {
  require is_after_write(was, now, name, address, seen, after)
  require seen == file_seen(was, shelf, name, address), after?.since is none or after == seen
  require starts_from_snapshot(was.history, shelf, was.sessions[name])
  require has_no_doubles(was.history, shelf, was.sessions[name].snapshot)
  claim starts_from_snapshot(now.history, shelf, now.sessions[name])

  is_seen_once(was, shelf, name, address)
  prove every at, change in was.sessions[name].changes {
    now.sessions[name].changes.get(at)?.before?.file == change.before?.file
  }
}

pub proof fn after_write(
  was: Catalog,
  now: Catalog,
  name: Name,
  address: Address,
  seen: StoredFile?,
  after: StoredFile?,
) {
  require is_after_write(was, now, name, address, seen, after)
  claim every shelf: Shelf {
    if keeps_files(was, shelf) and is_fair_write(was, shelf, name, address, seen, after) {
      keeps_files(now, shelf) and every id: Int {
        if is_free(was, shelf, id) and after?.id != id { is_free(now, shelf, id) }
      }
    }
  } by {
    spec here = Use.staged(name, address)
    prove every id: Int, use: Use {
      if is_used(now, shelf, id, use) and not is_used(was, shelf, id, use) {
        (use == here and after?.id == id and is_free(was, shelf, id))
          or (use is :deleted
            and is_used(was, shelf, id, here)
            and not is_used(now, shelf, id, here))
      }
    }

    prove has_single_uses(now, shelf)
    write_starts_from_snapshot(was, now, shelf, name, address, seen, after)
    prove keeps_files(now, shelf)
  }
}

// `now` is `was` once a session has made this move.
pub spec fn is_after_move(was: Catalog, now: Catalog, name: Name, move: Move) -> Bool {
  (some(earlier), some(session)) =
    (was.sessions.get(name), now.sessions.get(name)) else return false
  identical(now.history, was.history)
    and now.deletions == was.deletions
    and now.next_file == was.next_file
    and now.next_revision > was.next_revision
    and has_same_others(was, now, name)
    and session.snapshot == earlier.snapshot
    and identical(session.transfers, earlier.transfers)
    and move.leads_to(earlier.changes, session.changes, was.next_revision)
}

proof fn move_keeps_single_uses(was: Catalog, now: Catalog, shelf: Shelf, name: Name, move: Move) {
  require is_after_move(was, now, name, move), is_fair_move(was, shelf, name, move)
  require move.is_one_to_one(), has_single_uses(was, shelf)
  require has_files(was.history, shelf, was.sessions[name].snapshot)
  claim has_single_uses(now, shelf)

  // The only new use is that of a staged file under its new name, and it has left its old one.
  prove every id: Int, use: Use {
    if is_used(now, shelf, id, use) {
      if use is :staged(holder, to) and holder == name and move.touches(to) {
        move.old_names.get(to) is some(from) and is_used(was, shelf, id, :staged(name, from))
      } else {
        is_used(was, shelf, id, use)
      }
    }
  }
}

proof fn move_starts_from_snapshot(
  was: Catalog,
  now: Catalog,
  shelf: Shelf,
  name: Name,
  move: Move,
) {
  require is_after_move(was, now, name, move), is_fair_move(was, shelf, name, move)
  require move.is_one_to_one(), starts_from_snapshot(was.history, shelf, was.sessions[name])
  require has_no_doubles(was.history, shelf, was.sessions[name].snapshot)
  claim starts_from_snapshot(now.history, shelf, now.sessions[name])

  spec earlier = was.sessions[name].changes
  spec changes = now.sessions[name].changes
  prove every at, change in earlier { changes.get(at)?.before?.file == change.before?.file }

  // Each file comes from where the session saw it, and no two come from the same name.
  prove every at, change in changes {
    if change.after?.file is some(file) {
      file_seen(was, shelf, name, move.old_names.get(at) else at) == file
        and (move.old_names.has(at) or not move.records.has(at))
    }
  }

  prove every one: Address, other: Address {
    if file_seen(was, shelf, name, one) is some(file) and file.since is not none {
      one == other or file_seen(was, shelf, name, other) != file
    }
  } by {
    is_seen_once(was, shelf, name, one)
  }

  prove every at, change in changes {
    if change.after?.file is some(file) and file.since is not none {
      any _, origin in changes { origin.before?.file == file }
    }
  } by {
    cases earlier.has(move.old_names.get(at) else at)
  }
}

pub proof fn after_move(was: Catalog, now: Catalog, name: Name, move: Move) {
  require is_after_move(was, now, name, move)
  claim every shelf: Shelf {
    if keeps_files(was, shelf) and move.is_one_to_one() and is_fair_move(was, shelf, name, move) {
      keeps_files(now, shelf)
    }
  } by {
    move_keeps_single_uses(was, now, shelf, name, move)
    move_starts_from_snapshot(was, now, shelf, name, move)
  }
}

// `now` is `was` once a session's commit is recorded, and before anything has been released.
pub spec fn is_after_commit(
  was: Catalog,
  now: Catalog,
  name: Name,
  pages: Map<Name, Page?>,
) -> Bool {
  session = was.sessions.get(name) else return false
  head = was.history.head
  not now.sessions.has(name)
    and has_same_others(was, now, name)
    and now.next_file == was.next_file
    and now.deletions == was.deletions
    and now.history.head == was.history.next_commit()
    and every snapshot: Commit {
      if snapshot <= head { has_same_pages(was.history, now.history, snapshot) }
    }
    and every album: Name {
      now.history.page_at(album, now.history.head)
        == if pages.has(album) { pages[album] } else { was.history.page_at(album, head) }
    }
    and every kept: OldFile {
      now.history.old_files.has(kept)
        == (was.history.old_files.has(kept)
          or (unlinks(session.changes, kept.address, kept.file)
            and kept.file.since == kept.lifetime.since
            and kept.lifetime.until == now.history.head))
    }
}

proof fn commit_links_records(
  was: Catalog,
  now: Catalog,
  shelf: Shelf,
  name: Name,
  pages: Map<Name, Page?>,
) {
  require is_after_commit(was, now, name, pages),
    are_merged(was.history, shelf, was.sessions[name].changes, pages)
  require has_files(was.history, shelf, was.history.head)
  claim every address: Address {
    latest = record_at(was.history, shelf, was.history.head, address)
    merged = if was.sessions[name].changes.get(address) is some(change) {
      change.after
    } else {
      latest
    }

    is_linked(merged, record_at(now.history, shelf, now.history.head, address), now.history.head)
  }
}

// A file that a commit leaves at a name was there before, was staged there, or was moved there.
proof fn committed_file_has_origin(
  was: Catalog,
  now: Catalog,
  shelf: Shelf,
  name: Name,
  pages: Map<Name, Page?>,
  address: Address,
) {
  require is_after_commit(was, now, name, pages),
    are_merged(was.history, shelf, was.sessions[name].changes, pages)
  require keeps_files(was, shelf)
  claim if file_at(now.history, shelf, now.history.head, address) is some(file) {
    if was.sessions[name].changes.get(address) is some(change) {
      is_used(was, shelf, file.id, :staged(name, address))
        or (change.after?.file == file
          and file.since is not none
          and any from, _ in was.sessions[name].changes {
            file_at(was.history, shelf, was.history.head, from) == file
              and is_used(was, shelf, file.id, :current(from))
          })
    } else {
      is_used(was, shelf, file.id, :current(address))
    }
  }

  commit_links_records(was, now, shelf, name, pages)
  prove starts_from_snapshot(was.history, shelf, was.sessions[name])
}

// A current file stays so, under some name, unless the commit replaces or removes it.
proof fn commit_loses_no_file(
  was: Catalog,
  now: Catalog,
  shelf: Shelf,
  name: Name,
  pages: Map<Name, Page?>,
  address: Address,
  file: StoredFile,
) {
  require is_after_commit(was, now, name, pages),
    are_merged(was.history, shelf, was.sessions[name].changes, pages)
  require keeps_files(was, shelf), file_at(was.history, shelf, was.history.head, address) == file
  claim has_file(now.history, shelf, now.history.head, file)
    or unlinks(was.sessions[name].changes, address, file)

  commit_links_records(was, now, shelf, name, pages)
  prove is_used(was, shelf, file.id, :current(address)) and file.since is not none
  prove every to, change in was.sessions[name].changes {
    if change.after?.file?.id == file.id {
      file_at(now.history, shelf, now.history.head, to) == file
    }
  } by {
    prove file_at(now.history, shelf, now.history.head, to)?.id == file.id
    committed_file_has_origin(was, now, shelf, name, pages, to)
  }
}

proof fn commit_makes_no_doubles(
  was: Catalog,
  now: Catalog,
  shelf: Shelf,
  name: Name,
  pages: Map<Name, Page?>,
) {
  require is_after_commit(was, now, name, pages),
    are_merged(was.history, shelf, was.sessions[name].changes, pages)
  require keeps_files(was, shelf)
  claim has_no_doubles(now.history, shelf, now.history.head)

  prove starts_from_snapshot(was.history, shelf, was.sessions[name])
  prove every one: Address, other: Address {
    if file_at(now.history, shelf, now.history.head, one) is some(file) {
      one == other or file_at(now.history, shelf, now.history.head, other)?.id != file.id
    }
  } by {
    committed_file_has_origin(was, now, shelf, name, pages, one)
    committed_file_has_origin(was, now, shelf, name, pages, other)
  }
}

proof fn commit_keeps_single_uses(
  was: Catalog,
  now: Catalog,
  shelf: Shelf,
  name: Name,
  pages: Map<Name, Page?>,
) {
  require is_after_commit(was, now, name, pages),
    are_merged(was.history, shelf, was.sessions[name].changes, pages)
  require keeps_files(was, shelf), has_no_doubles(now.history, shelf, now.history.head)
  claim has_single_uses(now, shelf)

  // A staged file becomes current, and the file that it replaces becomes an old one.
  prove every id: Int, address: Address {
    if is_used(now, shelf, id, :current(address)) {
      is_used(was, shelf, id, :staged(name, address))
        or any from: Address { is_used(was, shelf, id, :current(from)) }
    }
  }

  prove every id: Int, kept: OldFile {
    if is_used(now, shelf, id, :kept(kept)) and not is_used(was, shelf, id, :kept(kept)) {
      is_used(was, shelf, id, :current(kept.address))
        and (every address: Address { not is_used(now, shelf, id, :current(address)) })
        and file_at(was.history, shelf, was.history.head, kept.address) == kept.file
        and kept.file.since == kept.lifetime.since
        and kept.lifetime.until == now.history.head
    }
  }

  prove every id: Int, use: Use {
    if is_used(now, shelf, id, use) and not is_used(was, shelf, id, use) {
      match use {
        :current(_) | :kept(_) => true
        else => false
      }
    }
  }
}

proof fn commit_keeps_snapshot(
  was: Catalog,
  now: Catalog,
  shelf: Shelf,
  name: Name,
  pages: Map<Name, Page?>,
  snapshot: Commit,
) {
  require is_after_commit(was, now, name, pages),
    are_merged(was.history, shelf, was.sessions[name].changes, pages)
  require keeps_files(was, shelf),
    snapshot <= was.history.head,
    has_files(was.history, shelf, snapshot)
  claim has_files(now.history, shelf, snapshot)

  prove has_same_pages(was.history, now.history, snapshot)
  prove every address: Address, file: StoredFile, since: Commit {
    if file_at(was.history, shelf, was.history.head, address) == file and file.since == since {
      has_file(now.history, shelf, now.history.head, file) or now.history.old_files.has(OldFile {
        address,
        file,
        lifetime: Lifetime { since, until: now.history.head },
      })
    }
  } by {
    commit_loses_no_file(was, now, shelf, name, pages, address, file)
  }
}

proof fn commit_keeps_lifetimes(
  was: Catalog,
  now: Catalog,
  shelf: Shelf,
  name: Name,
  pages: Map<Name, Page?>,
  snapshot: Commit,
) {
  require is_after_commit(was, now, name, pages),
    are_merged(was.history, shelf, was.sessions[name].changes, pages)
  require keeps_files(was, shelf),
    snapshot <= was.history.head,
    has_exact_lifetimes(was.history, shelf, snapshot)
  claim has_exact_lifetimes(now.history, shelf, snapshot)

  commit_links_records(was, now, shelf, name, pages)
  prove starts_from_snapshot(was.history, shelf, was.sessions[name])
  prove has_same_pages(was.history, now.history, snapshot)
}

pub proof fn after_commit(was: Catalog, now: Catalog, name: Name, pages: Map<Name, Page?>) {
  require is_after_commit(was, now, name, pages)
  claim every shelf: Shelf {
    if keeps_files(was, shelf)
        and are_merged(was.history, shelf, was.sessions[name].changes, pages) {
      keeps_files(now, shelf)
    }
  } by {
    commit_makes_no_doubles(was, now, shelf, name, pages)
    commit_keeps_single_uses(was, now, shelf, name, pages)
    prove has_files(now.history, shelf, now.history.head)
    prove every other, session in now.sessions {
      has_no_doubles(now.history, shelf, session.snapshot)
        and has_files(now.history, shelf, session.snapshot)
        and has_exact_lifetimes(now.history, shelf, session.snapshot)
        and starts_from_snapshot(now.history, shelf, session)
    } by {
      prove was.sessions.has(other) and identical(was.sessions[other], session)
      same_pages_have_same_files(was.history, now.history, shelf, session.snapshot)
      commit_keeps_snapshot(was, now, shelf, name, pages, session.snapshot)
      commit_keeps_lifetimes(was, now, shelf, name, pages, session.snapshot)
    }
  }
}
