// The root of a store's state. Replacing the saved catalog is the one step that changes a store.
import bytes { Bytes }
import ./conflicts {
  has_new_revisions, has_seen_revisions, overtakes_others, revision_seen, stays_overtaken,
}
import ./history { Commit, History, Lifetime, OldFile, Page }
import ./keeping {
  has_no_unseen_file, is_fair_move, is_fair_skip, is_fair_write, is_free, is_used, keeps_files,
}
import ./names { Address, Name }
import ./paging { are_new, keeps_pages }
import ./problems { Refusal }
import ./records { Change, Changes, Conflict, Move, Record, Records, StoredFile }
import ./sessions { Session, SessionId, Transfer }
import ./shelf { Shelf, are_merged }

// How many finished sessions are remembered, so that a script that was cut off can ask again.
const endings_kept = 1000

pub type Outcome = committed(Commit) | conflicted(Address) | aborted

// `skipped` has the changes that a commit left out.
pub data Ending { session: Name, outcome: Outcome, skipped: List<Address> = [], id: SessionId = 0 }

// A page in records/, or a picture's file in vault/.
pub type NumberedFile = page(Int) | file(Int)

// A name in pictures/ that has to be given this file, or with none be removed. `replaces` has each
// version that may still be there, since several commits can pass before that's done.
pub data Publication { file: StoredFile? = none, replaces: List<StoredFile> = [] }

// Each version that may be at the name until then.
pub fn Publication.versions(self) -> List<StoredFile> {
  if @file is some(file) { @replaces + [file] } else { @replaces }
}

pub type Catalog {
  pub readonly history: History = History.new(),
  pub readonly sessions: Map<Name, Session> = Map(),
  pub readonly publications: Map<Address, Publication> = Map(),
  pub readonly deletions: List<NumberedFile> = [],  // the files that nobody needs any more
  pub readonly next_page: Int = 1,
  pub readonly next_file: Int = 1,
  pub readonly next_revision: Int = 1,
  endings: List<Ending> = [],

  // The last commit that moved an album from or to each name, while an older session is open.
  album_moves: Map<Name, Commit> = Map(),

  // Missing commits' files, which stay even once they're listed for deletion (backups.stet).
  pub readonly spared: Set<NumberedFile> = Set(),
}
  claim every _, session in @sessions { session.snapshot <= @history.head }

  // No change leaves a name reserved for two sessions at once.
  claim every method {
    if has_no_shared_name(old @sessions) { has_no_shared_name(@sessions) }
  }

  // Whatever anyone does, a session that stays open keeps its snapshot of every album.
  claim every method { keeps_snapshots(old self, self) }

  // A file that a visible record has is never on the list of deletions. `write`, `move`, `skip`
  // and `commit` keep this too, if they're given the right records, as their own claims say.
  claim every method except [write, move, skip, commit] {
    every shelf: Shelf {
      if keeps_files(old self, shelf) { keeps_files(self, shelf) }
    }
  }

  // A pending action stays on the list until `finish` is told that it's done.
  claim every method except [finish] {
    (every deletion in old @deletions { @deletions.has(deletion) })
      and every address, _ in old @publications { @publications.has(address) }
  }

  // A commit's move of an album is remembered for as long as an older session is open.
  claim every method {
    every _, session in @sessions {
      every album: Name {
        if (old self).has_moved_since(session.snapshot, album) {
          @has_moved_since(session.snapshot, album)
        }
      }
    }
  }

  // No old picture stays once the last snapshot in its lifetime has gone.
  claim every method {
    if has_no_unseen_file(old self) { has_no_unseen_file(self) }
  }

  // A page that a snapshot reads is never on the list of deletions.
  claim every method except [commit] {
    if keeps_pages(old self) { keeps_pages(self) }
  }

  // Every write makes a version of its own, so once a record has been changed since a session's
  // snapshot, nothing makes it look unchanged again. The same goes for `write`, `move` and
  // `commit`.
  claim every method except [write, move, commit] {
    every shelf: Shelf {
      if has_new_revisions(old self, shelf) {
        has_new_revisions(self, shelf) and stays_overtaken(old self, self, shelf)
      }
    }
  }

spec fn has_no_shared_name(sessions: Map<Name, Session>) -> Bool {
  every first, one in sessions {
    every second, other in sessions {
      first == second
        or every address: Address { not (one.reserves(address) and other.reserves(address)) }
    }
  }
}

spec fn is_unreserved(sessions: Map<Name, Session>, name: Name, address: Address) -> Bool {
  every holder, session in sessions { holder == name or not session.reserves(address) }
}

proof fn only_takes_free_names(was: Map<Name, Session>, now: Map<Name, Session>, name: Name) {
  require was.has(name), now.has(name)
  require every other: Name { other == name or identical(now.get(other), was.get(other)) }
  require every address: Address {
    if now[name].reserves(address) and not was[name].reserves(address) {
      is_unreserved(was, name, address)
    }
  }

  claim if has_no_shared_name(was) { has_no_shared_name(now) }
}

// Every session but this one is exactly as it was.
pub spec fn has_same_others(was: Catalog, now: Catalog, name: Name) -> Bool {
  every other: Name {
    other == name or identical(now.sessions.get(other), was.sessions.get(other))
  }
}

spec fn keeps_snapshots(was: Catalog, now: Catalog) -> Bool {
  every name, session in was.sessions {
    if now.sessions.has(name) {
      now.sessions[name].snapshot == session.snapshot and every album: Name {
        now.history.page_at(album, session.snapshot) == was.history.page_at(album, session.snapshot)
      }
    }
  }
}

pub Catalog is Bytes { is_saved = true }

pub fn Catalog.new() -> Catalog {
  claim every shelf: Shelf {
    keeps_files(result, shelf) and has_new_revisions(result, shelf)
  }

  claim has_no_shared_name(result.sessions) and keeps_pages(result) and has_no_unseen_file(result)

  Catalog {}
}

pub fn Catalog.session(self, name: Name) -> read Session {
  @sessions.get(name) else fail Refusal.no_session(name)
}

// A session can't end during a transfer, or a commit would quietly leave those files out.
pub fn Catalog.session_to_end(self, name: Name) -> read Session {
  session = @session(name)
  if not session.transfers.is_empty() { fail Refusal.still_copying(name) }
  session
}

// The albums that a session sees, or with no session those of the last commit, in order.
pub fn Catalog.albums(self, viewer: Name?) -> List<Name> {
  name = viewer else return @history.albums.keys().sorted()
  session = @session(name)
  var albums = @history.albums_at(session.snapshot)
  for address, change in session.changes {
    if address.picture is not none { continue }
    if change.after is none { albums.swap_remove(address.album) } else { albums.add(address.album) }
  }

  albums.keys().sorted()
}

// Whether a commit since an open session's snapshot has moved an album from or to this name.
pub fn Catalog.has_moved_since(self, snapshot: Commit, album: Name) -> Bool {
  @album_moves.get(album) is some(commit) and snapshot < commit
}

// Fails if this session has moved an album that another has since added a picture to, or the other
// way around. A merge only notices that while no album has the name. `latest` is as for a merge.
pub fn Catalog.check_album_moves(self, session: Session, latest: Records) {
  spec leaves_one_behind = any address, _ in latest {
    album = Address { album: address.album }
    session.moved.has(album) and session.changes.has(album) and not session.changes.has(address)
  }

  spec adds_to_moved = any address, _ in session.changes {
    @has_moved_since(session.snapshot, address.album)
      and not session.changes.has(Address { album: address.album })
  }

  claim fails == (leaves_one_behind or adds_to_moved)

  moved = Set.of(session.moved_albums())
  for address, _ in latest {
    if moved.has(address.owner()) and not session.changes.has(address) {
      fail Conflict { address: address.owner() }
    }
  }

  // If the session has made or changed the album's own record, the merge checks that.
  for address, _ in session.changes {
    if @has_moved_since(session.snapshot, address.album)
        and not session.changes.has(address.owner()) {
      fail Conflict { address: address.owner() }
    }
  }
}

// How the last session of this name ended. None if it's open, or isn't remembered.
pub fn Catalog.ending(self, name: Name) -> Ending? {
  @endings.first_where(ending => ending.session == name)
}

// The session that has this name, or else the last that's remembered to have had it.
pub fn Catalog.id_of(self, name: Name) -> SessionId? {
  @sessions.get(name)?.id else @ending(name)?.id
}

// A command that has let go of the lock calls this when it's back, with what `id_of` first said.
pub fn Catalog.check_not_begun_again(self, name: Name, first: SessionId?) {
  if @id_of(name) is some(id) and first != id { fail Refusal.begun_again(name) }
}

pub fn Catalog.begin(edit self, name: Name, id: SessionId) {
  claim succeeds == not (old @sessions).has(name)
  claim if succeeds {
    @sessions[name].snapshot == @history.head
      and @sessions[name].changes.is_empty()
      and @sessions[name].id == id
  }

  claim has_same_others(old self, self, name)

  if @sessions.has(name) { fail Refusal.session_is_open(name) }
  @endings.retain(ending => ending.session != name)
  @sessions[name] = Session(@history.head, id)
}

// Fails if a session other than `name` has reserved the address.
pub fn Catalog.check_unreserved(self, name: Name, address: Address) {
  claim succeeds == is_unreserved(@sessions, name, address)

  for holder, session in @sessions {
    if holder != name and session.reserves(address) { fail Refusal.reserved(address, holder) }
  }
}

// Sets aside the ids of the files that are about to be copied, and reserves their new names.
pub fn Catalog.start_transfer(edit self, name: Name, take transfer: Transfer) {
  require transfer.first_id >= @next_file, transfer.count >= 0

  // It gets all of its names, unless another session has one of them. No other session loses any.
  claim succeeds
    == every address in old transfer.new_names { is_unreserved(old @sessions, name, address) }
  claim if succeeds {
    every address in old transfer.new_names { @sessions[name].reserves(address) }
  }

  claim has_same_others(old self, self, name)

  for address in transfer.new_names { @check_unreserved(name, address) }
  @next_file = transfer.first_id + transfer.count
  spec started = transfer
  @sessions[name].transfers.push(transfer)
  prove every address: Address {
    if @sessions[name].reserves(address) {
      (old @sessions)[name].reserves(address) or started.new_names.has(address)
    }
  }

  proof only_takes_free_names(old @sessions, @sessions, name)
  proof keeping.after_start_transfer(old self, self, name, started)
  proof conflicts.after_no_write(old self, self)
}

// Forgets a transfer that's complete or canceled. Returns false if there's no such transfer.
pub fn Catalog.end_transfer(edit self, name: Name, first_id: Int) -> ignorable Bool {
  claim has_same_others(old self, self, name)

  // Its files are then free to be written into records.
  claim every shelf: Shelf, id: Int {
    if keeps_files(old self, shelf) and is_used(old self, shelf, id, :copying(name, first_id)) {
      result and is_free(self, shelf, id)
    }
  }

  edit session = @sessions.get(name) else return false
  if not session.transfers.any(transfer => transfer.first_id == first_id) { return false }
  session.transfers.retain(transfer => transfer.first_id != first_id)
  proof keeping.after_end_transfer(old self, self, name, first_id)
  proof conflicts.after_no_write(old self, self)
  true
}

// Changes a record for one session, which until now has seen it as `seen`.
pub fn Catalog.write(edit self, name: Name, address: Address, seen: Record?, take after: Record?) {
  spec new_file = old after?.file
  spec is_addition = if (old @sessions).get(name)?.changes.get(address) is some(earlier) {
    earlier.before is none
  } else {
    seen is none
  }

  // An open session's write is only refused if it's to a new name that another session has
  // reserved.
  claim succeeds
    == ((old @sessions).has(name)
      and (not is_addition or is_unreserved(old @sessions, name, address)))

  // The session then has that record, and if it's a new one, holds its name. Its other changes
  // and the other sessions stay as they were.
  claim if succeeds and old after is some(given) {
    @sessions[name].changes.get(address) is some(change)
      and change.after is some(record)
      and identical(record.fields, given.fields)
      and record.file == given.file
      and (change.before is none) == is_addition
  }

  claim if succeeds and old after is none {
    if is_addition {
      not @sessions[name].changes.has(address)
    } else {
      @sessions[name].changes.get(address) is some(change) and change.after is none
    }
  }

  claim has_same_others(old self, self, name)
  claim if succeeds {
    every other: Address {
      other == address
        or identical(@sessions[name].changes.get(other), (old @sessions)[name].changes.get(other))
    }
  }

  // It keeps the rules on files and revisions, if it's told the record that the session sees.
  claim every shelf: Shelf {
    if keeps_files(old self, shelf)
        and is_fair_write(old self, shelf, name, address, seen?.file, new_file) {
      keeps_files(self, shelf) and every id: Int {
        if is_free(old self, shelf, id) and new_file?.id != id { is_free(self, shelf, id) }
      }
    }
  }

  claim every shelf: Shelf {
    if has_new_revisions(old self, shelf)
        and seen?.revision == revision_seen(old self, shelf, name, address) {
      has_new_revisions(self, shelf) and stays_overtaken(old self, self, shelf)
    }
  }

  before = if @session(name).changes.get(address) is some(earlier) { earlier.before } else { seen }
  is_new_name = before is none
  if is_new_name { @check_unreserved(name, address) }
  if after is none { @sessions[name].note_removal(address) }

  edit changes = @sessions[name].changes
  if changes.get(address)?.staged_file() is some(file) and after?.file?.id != file.id {
    @deletions.push(:file(file.id))
  }

  if is_new_name and after is none {
    changes.swap_remove(address)
  } else {
    revision = @next_revision
    changes[address] = Change { before, after: after.map(record => Record { ..record, revision }) }
    @next_revision += 1
  }

  proof keeping.after_write(old self, self, name, address, seen?.file, new_file)
  proof conflicts.after_write(old self, self, name, address, seen?.revision)
  prove every other: Address {
    if @sessions[name].reserves(other) {
      (old @sessions)[name].reserves(other) or (other == address and is_new_name)
    }
  }
}

// Gives records new names for one session.
pub fn Catalog.move(edit self, name: Name, move: Move) {
  // It's only refused if another session has reserved one of its new names.
  claim succeeds
    == ((old @sessions).get(name) is some(session) and every to, _ in move.old_names {
      move.before(session.changes, to) is not none or is_unreserved(old @sessions, name, to)
    })

  claim if succeeds {
    move.leads_to((old @sessions)[name].changes, @sessions[name].changes, old @next_revision)
  }

  // It deletes no file, and changes nothing in pictures/ or for another session.
  claim @deletions == old @deletions and identical(@publications, old @publications)
  claim has_same_others(old self, self, name)

  // It keeps the rules on files and revisions, if it's told the records that the session sees.
  claim every shelf: Shelf {
    if keeps_files(old self, shelf)
        and move.is_one_to_one()
        and is_fair_move(old self, shelf, name, move) {
      keeps_files(self, shelf)
    }
  }

  claim every shelf: Shelf {
    if has_new_revisions(old self, shelf) and has_seen_revisions(old self, shelf, name, move) {
      has_new_revisions(self, shelf) and stays_overtaken(old self, self, shelf)
    }
  }

  changes = @session(name).changes
  for to, _ in move.old_names {
    if move.before(changes, to) is none { @check_unreserved(name, to) }
  }

  @sessions[name].move(move, @next_revision)
  @next_revision += 1
  prove every address: Address {
    if @sessions[name].reserves(address) and not (old @sessions)[name].reserves(address) {
      move.old_names.has(address) and move.before((old @sessions)[name].changes, address) is none
    }
  }

  proof only_takes_free_names(old @sessions, @sessions, name)
  proof keeping.after_move(old self, self, name, move)
  proof conflicts.after_move(old self, self, name, move)
}

// Discards some of a session's changes. Its commit has to be saved in the same step.
pub fn Catalog.skip(edit self, name: Name, skipped: Set<Address>) {
  claim succeeds == (old @sessions).has(name)
  claim if succeeds {
    records.is_rest(@sessions[name].changes, (old @sessions)[name].changes, skipped)
  }

  // It changes no committed album, no name in pictures/ and no other session.
  claim identical(@history, old @history) and identical(@publications, old @publications)
  claim has_same_others(old self, self, name)

  // Each staged file that's skipped is to be deleted, and no file that a visible record has.
  claim if succeeds {
    every address, change in (old @sessions)[name].changes {
      if skipped.has(address) and change.staged_file() is some(file) {
        @deletions.has(:file(file.id))
      }
    }
  }

  claim every shelf: Shelf {
    if succeeds and keeps_files(old self, shelf) {
      if is_fair_skip((old @sessions)[name].changes, skipped) { keeps_files(self, shelf) }
    }
  }

  staged = @session(name).changes.filter_map((address, change) => {
    if skipped.has(address) { change.staged_file() } else { none }
  })

  for file in staged { @deletions.push(:file(file.id)) }
  @sessions[name].leave_out(skipped)
  proof only_takes_free_names(old @sessions, @sessions, name)
  proof keeping.after_skip(old self, self, name, skipped)
  proof conflicts.after_skip(old self, self, name, skipped)
  proof paging.after_no_commit(old self, self)
}

// Ends the session with a commit. `pages` has the new version of each album that it changed, and
// `skipped` is remembered for a commit that's repeated.
pub fn Catalog.commit(edit self, name: Name, pages: Map<Name, Page?>, skipped: [Address] = []) {
  // It ends that session and no other, and is only refused while files are being copied.
  claim succeeds == ((old @sessions).get(name) is some(session) and session.transfers.is_empty())
  claim if succeeds { not @sessions.has(name) }
  claim has_same_others(old self, self, name)

  // The last commit then has the new pages, and every other album as it was.
  claim every album: Name {
    if succeeds {
      @history.page_at(album, @history.head)
        == if pages.has(album) {
          pages[album]
        } else {
          (old @history).page_at(album, old @history.head)
        }
    }
  }

  claim if succeeds {
    every address, change in (old @sessions)[name].changes {
      is_planned(@publications, address, change)
    }
  }

  // Every session that's still open will learn of the albums that it has moved.
  claim if succeeds and not pages.is_empty() {
    every address in (old @sessions)[name].moved_albums() {
      every _, session in @sessions { @has_moved_since(session.snapshot, address.album) }
    }
  }

  // A picture that it replaces or removes is kept if a session that's still open began after that
  // picture was linked, and is otherwise to be deleted.
  claim every address: Address, file: StoredFile, since: Commit {
    if succeeds and not pages.is_empty() and file.since == since {
      if unlinks((old @sessions)[name].changes, address, file) {
        kept = OldFile { address, file, lifetime: Lifetime { since, until: @history.head } }
        is_seen = any _, session in @sessions { since <= session.snapshot }
        if is_seen { @history.old_files.has(kept) } else { @deletions.has(:file(file.id)) }
      }
    }
  }

  // Given the merged records, it lists no file for deletion that a visible record has.
  claim every shelf: Shelf {
    if succeeds and keeps_files(old self, shelf) {
      if are_merged(old @history, shelf, (old @sessions)[name].changes, pages) {
        keeps_files(self, shelf)
      }
    }
  }

  claim if keeps_pages(old self) and are_new(old self, pages) { keeps_pages(self) }

  // And every other session that began with one of those records is now bound to conflict on it.
  claim every shelf: Shelf {
    if succeeds and has_new_revisions(old self, shelf) {
      if are_merged(old @history, shelf, (old @sessions)[name].changes, pages) {
        has_new_revisions(self, shelf)
          and stays_overtaken(old self, self, shelf)
          and overtakes_others(old self, self, shelf, name)
      }
    }
  }

  changes = copy @session_to_end(name).changes
  unlinked = plan_publications(edit @publications, changes)
  if not pages.is_empty() {
    @history.commit(pages, unlinked)
    note_moves(edit @album_moves, @sessions[name].moved_albums(), @history.head)
  }

  @next_page += pages.count((_, page) => page is not none)
  id = @sessions[name].id
  @sessions.swap_remove(name)
  prove every address: Address, file: StoredFile, since: Commit {
    if not pages.is_empty() and file.since == since and unlinks(changes, address, file) {
      @history.old_files.has(OldFile {
        address,
        file,
        lifetime: Lifetime { since, until: @history.head },
      })
    }
  }

  proof if pages.is_empty() {
    keeping.after_abort(old self, self, name)
    conflicts.after_no_write(old self, self)
  } else {
    keeping.after_commit(old self, self, name, pages)
    conflicts.after_commit(old self, self, name, pages)
    paging.after_commit(old self, self, pages)
  }

  @end(Ending { session: name, outcome: :committed(@history.head), skipped, id })
}

fn note_moves(edit album_moves: Map<Name, Commit>, albums: [Address], commit: Commit) {
  claim every address in albums { album_moves.get(address.album) == commit }
  claim every album: Name {
    album_moves.get(album) == commit or album_moves.get(album) == (old album_moves).get(album)
  }

  for address in albums { album_moves[address.album] = commit }
}

// Whether the changes replace or remove this picture, and don't just give it another name.
pub spec fn unlinks(changes: Changes, address: Address, file: StoredFile) -> Bool {
  changes.get(address) is some(change)
    and change.before?.file == file
    and every _, other in changes { other.after?.file?.id != file.id }
}

// If the change gives a name another file or none, that's what pictures/ is to have there.
spec fn is_planned(
  publications: Map<Address, Publication>,
  address: Address,
  change: Change,
) -> Bool {
  change.before?.file?.id == change.after?.file?.id
    or (publications.get(address) is some(publication) and publication.file == change.after?.file)
}

// Returns the pictures that the changes replace or remove.
fn plan_publications(
  edit publications: Map<Address, Publication>,
  changes: Changes,
) -> List<(Address, StoredFile)> {
  claim every address: Address, file: StoredFile {
    result.has((address, file)) == unlinks(changes, address, file)
  }

  claim every address, change in changes { is_planned(publications, address, change) }
  claim every address, _ in old publications { publications.has(address) }

  linked = records.linked_ids(changes)
  var unlinked = List<(Address, StoredFile)>()
  for address, change in changes {
    invariant every at: Address, file: StoredFile {
      unlinked.has((at, file)) == (not _rest.has(at) and unlinks(changes, at, file))
    }

    invariant every at, done in changes { _rest.has(at) or is_planned(publications, at, done) }

    if change.before?.file?.id == change.after?.file?.id { continue }
    edit publication = publications.get_or_insert(address, Publication {})
    publication.file = change.after?.file
    if change.before?.file is some(file) {
      publication.replaces.push(file)
      if not linked.has(file.id) { unlinked.push((address, file)) }
    }
  }

  unlinked
}

// Ends the session and discards its changes. `conflict` is the record that kept it from committing.
pub fn Catalog.abort(edit self, name: Name, conflict: Address? = none) {
  // An abort changes no committed album, no name in pictures/ and no other session.
  claim @history.head == old @history.head and identical(@history.albums, old @history.albums)
  claim identical(@publications, old @publications)
  claim has_same_others(old self, self, name)

  claim succeeds == ((old @sessions).get(name) is some(session) and session.transfers.is_empty())
  claim if succeeds { not @sessions.has(name) }

  // Each file that it had staged is to be deleted.
  claim if succeeds {
    every _, change in (old @sessions)[name].changes {
      if change.staged_file() is some(file) { @deletions.has(:file(file.id)) }
    }
  }

  staged = @session_to_end(name).changes.filter_map((_, change) => change.staged_file())
  for file in staged { @deletions.push(:file(file.id)) }
  id = @sessions[name].id
  @sessions.swap_remove(name)
  proof keeping.after_abort(old self, self, name)
  proof paging.after_no_commit(old self, self)
  proof conflicts.after_no_write(old self, self)
  outcome: Outcome = if conflict is some(address) { :conflicted(address) } else { :aborted }
  @end(Ending { session: name, outcome, id })
}

// Notes how a session ended, once it has been removed, and lets go of what only it saw.
fn Catalog.end(edit self, take ending: Ending) {
  // An old picture is kept if an open session's snapshot has it, and is otherwise to be deleted.
  claim every kept in old @history.old_files {
    is_seen = any _, session in @sessions {
      kept.lifetime.since <= session.snapshot < kept.lifetime.until
    }

    if is_seen { @history.old_files.has(kept) } else { @deletions.has(:file(kept.file.id)) }
  }

  claim has_no_unseen_file(self)

  // No other picture is added to the deletions.
  claim every id: Int {
    if @deletions.has(:file(id)) and not (old @deletions).has(:file(id)) {
      any kept in old @history.old_files { kept.file.id == id and not @history.old_files.has(kept) }
    }
  }

  @endings.push(ending)
  if @endings.size > endings_kept { _ = @endings.remove(0) }

  snapshots = @sessions.map((_, session) => session.snapshot)
  @album_moves.retain((_, commit) => snapshots.any(snapshot => snapshot < commit))
  for released in @history.release_pages(snapshots) { @deletions.push(:page(released.page.id)) }
  for released in @history.release_files(snapshots) { @deletions.push(:file(released.file.id)) }
  proof keeping.after_release(old self, self)
  proof paging.after_no_commit(old self, self)
  proof conflicts.after_no_write(old self, self)
}

// Goes on without some of the store's commits, the last of which was `reached`. Later commits use
// none of their numbers, and no file in `to_keep` is overwritten or deleted.
pub fn Catalog.go_back_from(edit self, reached: Commit, to_keep: Set<NumberedFile>) {
  claim @history.next_commit() > reached
  claim every id: Int {
    if to_keep.has(:page(id)) {
      id < @next_page and (id >= old @next_page or @spared.has(:page(id)))
    }
  }

  claim every id: Int {
    if to_keep.has(:file(id)) and id < @next_file { @spared.has(:file(id)) }
  }

  // It can only come to list a file whose number it has given out.
  @spared = to_keep.filter(file => match file {
    :page(id) => id < @next_page
    :file(id) => id < @next_file
  })

  pages = to_keep.filter_map(file => if file is :page(id) { id } else { none })
  if pages.max() is some(last) { @next_page = max(@next_page, last + 1) }
  @history.go_back_from(reached)
  proof keeping.after_release(old self, self)
  proof conflicts.after_no_write(old self, self)
}

// Takes the actions that are done off the list.
pub fn Catalog.finish(edit self, published: Set<Address>, deleted: Set<NumberedFile>) {
  claim every deletion in old @deletions { @deletions.has(deletion) == not deleted.has(deletion) }
  claim every address, _ in old @publications {
    @publications.has(address) == not published.has(address)
  }

  @publications.retain((address, _) => not published.has(address))
  @deletions.retain(deletion => not deleted.has(deletion))
  @spared.retain(file => not deleted.has(file))
}

test "the last thousand endings are remembered" {
  var catalog = Catalog.new()
  for number in 0..=1000 {
    catalog.begin("s{number}", number)
    catalog.abort("s{number}")
  }

  expect catalog.ending("s0") is none and catalog.ending("s1")?.outcome == :aborted
}
