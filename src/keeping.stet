// The rule that keeps a picture's file for as long as a record that someone sees has it.
part proofs/keeping

import ./catalog { Catalog, has_same_others, unlinks }
import ./history { Commit, History, Lifetime, OldFile, Page }
import ./names { Address, Name }
import ./records { Changes, Move, StoredFile, is_linked }
import ./sessions { Session, Transfer }
import ./shelf { Shelf, are_merged, file_at, record_at }

// What a file in the vault can be for.
pub type Use =
  | copying(session: Name, first_id: Int)
  | staged(session: Name, Address)
  | current(Address)
  | kept(OldFile)
  | deleted

pub spec fn is_used(catalog: Catalog, shelf: Shelf, id: Int, use: Use) -> Bool {
  match use {
    :copying(name, first_id) => catalog.sessions.get(name) is some(session)
      and any transfer in session.transfers {
        transfer.first_id == first_id and first_id <= id < first_id + transfer.count
      }
    :staged(name, address) => catalog.sessions.get(name) is some(session)
      and session.changes.get(address) is some(change)
      and change.after?.file is some(file)
      and file.since is none
      and file.id == id
    :current(address) => file_at(catalog.history, shelf, catalog.history.head, address)?.id == id
    :kept(kept) => catalog.history.old_files.has(kept) and kept.file.id == id
    :deleted => catalog.deletions.has(:file(id))
  }
}

// No file has two uses, and an id that hasn't been given out has none.
pub spec fn has_single_uses(catalog: Catalog, shelf: Shelf) -> Bool {
  every id: Int, one: Use, other: Use {
    if is_used(catalog, shelf, id, one) and is_used(catalog, shelf, id, other) {
      one == other and id < catalog.next_file
    }
  }
}

// Whether a snapshot has this file, under any name.
pub spec fn has_file(history: History, shelf: Shelf, snapshot: Commit, file: StoredFile) -> Bool {
  any address: Address { file_at(history, shelf, snapshot, address) == file }
}

pub spec fn has_no_doubles(history: History, shelf: Shelf, snapshot: Commit) -> Bool {
  every one: Address, other: Address {
    if file_at(history, shelf, snapshot, one) is some(file) {
      one == other or file_at(history, shelf, snapshot, other)?.id != file.id
    }
  }
}

// Each of a snapshot's files was linked by then, and is still current or is kept for it.
pub spec fn has_files(history: History, shelf: Shelf, snapshot: Commit) -> Bool {
  every address: Address {
    if file_at(history, shelf, snapshot, address) is some(file) {
      file.since is some(since)
        and since <= snapshot
        and (has_file(history, shelf, history.head, file) or any kept in history.old_files {
          kept.file == file and kept.lifetime.since <= snapshot < kept.lifetime.until
        })
    }
  }
}

// No lifetime is too long: a snapshot that falls in a file's lifetime has that file.
pub spec fn has_exact_lifetimes(history: History, shelf: Shelf, snapshot: Commit) -> Bool {
  every address: Address {
    if file_at(history, shelf, history.head, address) is some(file) and file.since is some(since) {
      snapshot < since or has_file(history, shelf, snapshot, file)
    }
  }
    and every kept in history.old_files {
      kept.lifetime.until <= history.head
        and if kept.lifetime.since <= snapshot < kept.lifetime.until {
          has_file(history, shelf, snapshot, kept.file)
        }
    }
}

// Each change starts from the snapshot's file. If it ends with a committed one, a change started
// from that, and no other ends with it.
pub spec fn starts_from_snapshot(history: History, shelf: Shelf, session: Session) -> Bool {
  every address, change in session.changes {
    change.before?.file == file_at(history, shelf, session.snapshot, address)
      and if change.after?.file is some(file) and file.since is not none {
        (any _, origin in session.changes { origin.before?.file == file })
          and every at, other in session.changes { at == address or other.after?.file != file }
      }
  }
}

// A new catalog meets this, and each change to it keeps it. The lemmas below say what it's for.
pub spec fn keeps_files(catalog: Catalog, shelf: Shelf) -> Bool {
  opaque
  has_single_uses(catalog, shelf)
    and has_no_doubles(catalog.history, shelf, catalog.history.head)
    and has_files(catalog.history, shelf, catalog.history.head)
    and has_exact_lifetimes(catalog.history, shelf, catalog.history.head)
    and every _, session in catalog.sessions {
      has_no_doubles(catalog.history, shelf, session.snapshot)
        and has_files(catalog.history, shelf, session.snapshot)
        and has_exact_lifetimes(catalog.history, shelf, session.snapshot)
        and starts_from_snapshot(catalog.history, shelf, session)
    }
}

// The file that a session sees at an address, or with no session that of the last commit.
pub spec fn file_seen(
  catalog: Catalog,
  shelf: Shelf,
  viewer: Name?,
  address: Address,
) -> StoredFile? {
  name = viewer else return file_at(catalog.history, shelf, catalog.history.head, address)
  session = catalog.sessions.get(name) else return none
  if session.changes.get(address) is some(change) { return change.after?.file }
  file_at(catalog.history, shelf, session.snapshot, address)
}

// A file that any session or the last commit has is not on the list of deletions, and is not among
// those that canceling a copy would delete.
pub proof fn no_visible_file_is_deleted(
  catalog: Catalog,
  shelf: Shelf,
  viewer: Name?,
  address: Address,
  file: StoredFile,
) {
  require keeps_files(catalog, shelf), file_seen(catalog, shelf, viewer, address) == file
  claim not catalog.deletions.has(:file(file.id))
  claim every _, session in catalog.sessions {
    every transfer in session.transfers {
      not (transfer.first_id <= file.id < transfer.first_id + transfer.count)
    }
  }

  prove every at: Address {
    if file_at(catalog.history, shelf, catalog.history.head, at) == file {
      is_used(catalog, shelf, file.id, :current(at))
    }
  }

  prove (any at: Address { is_used(catalog, shelf, file.id, :current(at)) })
    or (viewer is some(name) and is_used(catalog, shelf, file.id, :staged(name, address)))
    or any kept in catalog.history.old_files { is_used(catalog, shelf, file.id, :kept(kept)) }
  prove not is_used(catalog, shelf, file.id, :deleted)
  prove every name, session in catalog.sessions {
    every transfer in session.transfers {
      not is_used(catalog, shelf, file.id, :copying(name, transfer.first_id))
    }
  }
}

// Neither a session nor the last commit has one version under two names.
pub proof fn no_picture_is_doubled(
  catalog: Catalog,
  shelf: Shelf,
  viewer: Name?,
  one: Address,
  other: Address,
  file: StoredFile,
) {
  require keeps_files(catalog, shelf)
  require file_seen(catalog, shelf, viewer, one) == file
  require file_seen(catalog, shelf, viewer, other) == file
  claim one == other

  prove if viewer is some(name) and file.since is none {
    is_used(catalog, shelf, file.id, :staged(name, one))
      and is_used(catalog, shelf, file.id, :staged(name, other))
  }
}

pub spec fn has_no_unseen_file(catalog: Catalog) -> Bool {
  every kept in catalog.history.old_files {
    any _, session in catalog.sessions {
      kept.lifetime.since <= session.snapshot < kept.lifetime.until
    }
  }
}

// An old picture is only kept while a record in an open session's snapshot has it.
pub proof fn every_old_file_is_seen(catalog: Catalog, shelf: Shelf) {
  require keeps_files(catalog, shelf), has_no_unseen_file(catalog)
  claim every kept in catalog.history.old_files {
    any _, session in catalog.sessions {
      has_file(catalog.history, shelf, session.snapshot, kept.file)
    }
  }
}

// Whether this id has been given out, and has no use yet.
pub spec fn is_free(catalog: Catalog, shelf: Shelf, id: Int) -> Bool {
  id < catalog.next_file and every use: Use { not is_used(catalog, shelf, id, use) }
}

// Whether a write is told the file that its session sees, and keeps it, drops it or stages a new
// one.
pub spec fn is_fair_write(
  catalog: Catalog,
  shelf: Shelf,
  name: Name,
  address: Address,
  seen: StoredFile?,
  after: StoredFile?,
) -> Bool {
  seen == file_seen(catalog, shelf, name, address)
    and if after is some(file) {
      file == seen or (file.since is none and is_free(catalog, shelf, file.id))
    }
}

// Whether the changes give `to` the file that `from` had.
pub spec fn passes_file(changes: Changes, to: Address, from: Address) -> Bool {
  changes.get(to)?.after?.file is some(file) and changes.get(from)?.before?.file?.id == file.id
}

// Whether each file that goes from one name to another is skipped under both, or under neither.
pub spec fn is_fair_skip(changes: Changes, skipped: Set<Address>) -> Bool {
  every to: Address, from: Address {
    if passes_file(changes, to, from) { skipped.has(to) == skipped.has(from) }
  }
}

// Whether a move is told the file that its session sees at each of its names, old and new.
pub spec fn is_fair_move(catalog: Catalog, shelf: Shelf, name: Name, move: Move) -> Bool {
  every address: Address {
    if move.touches(address) {
      move.records.get(address)?.file == file_seen(catalog, shelf, name, address)
    }
  }
}
