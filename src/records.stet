// Records, the changes that a session makes to them, and when those conflict.
import bytes { Bytes }
import system { FileTime }
import ./history { Commit, Digest }
import ./names { Address, Name }

// One version of a picture. No two versions have the same id, even if they have the same bytes.
pub data StoredFile {
  id: Int,
  size: Int,
  digest: Digest,
  modified: FileTime,
  since: Commit? = none,  // the commit that linked it, or none while it's only staged
}

// A picture's record has a file, and an album's doesn't. Each write gives a record a new revision,
// so a commit notices another's change even if that has left the same contents.
pub data Record { fields: Map<Name, Text> = Map(), file: StoredFile? = none, revision: Int = 0 }

pub Record is Bytes

pub type Records = Map<Address, Record>

// `before` is the record in the session's snapshot. None means that there's no such record.
pub data Change { before: Record?, after: Record? }

// The file that this change brings in, which no commit has linked yet.
pub fn Change.staged_file(self) -> StoredFile? {
  file = try @after?.file
  if file.since is none { file } else { none }
}

pub type Changes = Map<Address, Change>

pub fn removes(changes: Changes, address: Address) -> Bool {
  changes.get(address) is some(change) and change.after is none
}

// Whether they're the same changes, in whatever order.
pub spec fn are_same(one: Changes, other: Changes) -> Bool {
  every address: Address { identical(one.get(address), other.get(address)) }
}

// Whether `rest` has each of the changes that isn't skipped, and nothing else.
pub spec fn is_rest(rest: Changes, changes: Changes, skipped: Set<Address>) -> Bool {
  every address: Address {
    if skipped.has(address) {
      not rest.has(address)
    } else {
      identical(rest.get(address), changes.get(address))
    }
  }
}

pub fn albums_in(changes: Changes) -> Set<Name> {
  Set.of(changes.map((address, _) => address.album))
}

// The ids of the files that the changed records are left with, under whatever names.
pub fn linked_ids(changes: Changes) -> Set<Int> {
  Set.of(changes.filter_map((_, change) => change.after?.file?.id))
}

// What's at an address once the changes are made.
pub spec fn changed(records: Records, changes: Changes, address: Address) -> Record? {
  if changes.get(address) is some(change) { change.after } else { records.get(address) }
}

pub fn apply(take records: Records, changes: Changes) -> Records {
  claim every address: Address {
    identical(result.get(address), changed(old records, changes, address))
  }

  for address, change in changes {
    if change.after is some(record) {
      records[address] = record
    } else {
      records.swap_remove(address)
    }
  }

  records
}

// Records that all take new names at once.
pub data Move {
  named: List<Address>,  // each FROM and TO, without the pictures that an album takes along
  records: Records = Map(),  // as the session sees them, by their old names
  old_names: Map<Address, Address> = Map(),  // by the new ones
}

pub spec fn Move.touches(self, address: Address) -> Bool {
  @records.has(address) or @old_names.has(address)
}

// Each record gets exactly one new name.
pub spec fn Move.is_one_to_one(self) -> Bool {
  every to, from in @old_names {
    @records.has(from) and every other, its in @old_names { other == to or its != from }
  }
    and every from, _ in @records {
      any _, its in @old_names { its == from }
    }
}

// What the snapshot has at one of the move's names. The session sees nothing at a new one, unless
// that's an old name too.
pub fn Move.before(self, changes: Changes, address: Address) -> Record? {
  if changes.get(address) is some(change) { change.before } else { @records.get(address) }
}

// Each new name has its record, with the same fields and file. Each other old name has nothing, and
// no other change is disturbed.
pub spec fn Move.leads_to(self, was: Changes, now: Changes, revision: Int) -> Bool {
  every address: Address {
    before = if was.get(address) is some(earlier) { earlier.before } else { @records.get(address) }
    if @old_names.get(address) is some(from) {
      now.get(address) is some(change)
        and identical(change.before, before)
        and change.after is some(record)
        and @records.get(from) is some(moved)
        and identical(record.fields, moved.fields)
        and record.file == moved.file
        and record.revision == revision
    } else if not @records.has(address) {
      identical(now.get(address), was.get(address))
    } else if before is none {
      not now.has(address)
    } else {
      now.get(address) is some(change) and identical(change.before, before) and change.after is none
    }
  }
}

// A session's changes once it has made the move, which gives each record this revision.
pub fn Move.added_to(self, changes: Changes, revision: Int) -> Changes {
  claim @leads_to(changes, result, revision)

  var moved = copy changes
  for from, _ in @records {
    before = @before(changes, from)
    if before is none {
      moved.swap_remove(from)
    } else {
      moved[from] = Change { before, after: none }
    }
  }

  for to, from in @old_names {
    moved[to] = Change {
      before: @before(changes, to),
      after: Record { ..@records[from], revision },
    }
  }

  moved
}

// Another session committed first, and changed this record.
pub data Conflict { address: Address }

// Returns the records as a commit of `changes` leaves them. `latest` has the committed records of
// every album that the changes are in.
pub fn merge(latest: Records, changes: Changes) -> Records {
  spec is_current = every address, change in changes { latest.get(address) == change.before }
  spec has_albums = every address: Address {
    changed(latest, changes, address) is none
      or changed(latest, changes, Address { album: address.album }) is not none
  }

  claim succeeds == (is_current and has_albums)
  claim if succeeds {
    every address: Address {
      identical(result.get(address), changed(latest, changes, address))
    }
  }

  for address, change in changes {
    if latest.get(address) != change.before { fail Conflict { address } }
  }

  // One session may have removed an album while another added a picture to it.
  merged = apply(latest, changes)
  for address, _ in merged {
    if not merged.has(address.owner()) { fail Conflict { address: address.owner() } }
  }

  merged
}

// Whether `saved` is the same version as `merged`, with the commit noted on a staged file.
pub spec fn is_linked(merged: Record?, saved: Record?, commit: Int) -> Bool {
  saved?.revision == merged?.revision
    and if merged?.file is some(staged) and staged.since is none {
      saved?.file is some(file)
        and file.id == staged.id
        and file.digest == staged.digest
        and file.since is some(since)
        and since == commit
    } else {
      saved?.file == merged?.file
    }
}

// Notes the commit that links each staged file.
pub fn link_staged_files(edit records: Records, commit: Commit) {
  claim every address: Address {
    is_linked((old records).get(address), records.get(address), commit)
  }

  for _, edit record in records {
    if edit record.file is some(file) and file.since is none { file.since = commit }
  }
}
