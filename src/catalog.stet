// The root of a store's state. Replacing the saved catalog is the one step that changes a store.
import bytes { Bytes }
import ./history { Commit, History, Page }
import ./names { Address, Name }
import ./problems { Refusal }
import ./records { Change, Changes, Record, StoredFile }

// How many finished sessions are remembered, so that a script that was cut off can ask again.
const endings_kept = 1000

// Files that a command is copying into the vault, as the `count` ids from `first_id` on.
pub data Transfer { first_id: Int, count: Int, new_names: Set<Address> }

// One transaction, which may span many commands.
pub data Session { snapshot: Commit, changes: Changes = Map(), transfers: List<Transfer> = [] }

// A session holds the name of each record that it adds, until it ends or removes that record.
pub fn Session.reserves(self, address: Address) -> Bool {
  (@changes.get(address) is some(change) and change.before is none)
    or @transfers.any(transfer => transfer.new_names.has(address))
}

pub type Outcome = committed(Commit) | conflicted(Address) | aborted

data Ending { session: Name, outcome: Outcome }

// A file that nobody needs any more, by its number.
pub type Deletion = page(Int) | file(Int)

// A name in pictures/ that has to be given this file, or with none be removed. `replaces` has each
// version that may still be there, since several commits can pass before that's done.
pub data Publication { file: StoredFile? = none, replaces: List<StoredFile> = [] }

pub type Catalog {
  pub readonly history: History = History.new(),
  pub readonly sessions: Map<Name, Session> = Map(),
  pub readonly publications: Map<Address, Publication> = Map(),
  pub readonly deletions: List<Deletion> = [],
  pub readonly next_page: Int = 1,
  pub readonly next_file: Int = 1,
  next_revision: Int = 1,
  endings: List<Ending> = [],
}

pub Catalog is Bytes { is_saved = true }

pub fn Catalog.new() -> Catalog { Catalog {} }

pub fn Catalog.session(self, name: Name) -> read Session {
  @sessions.get(name) else fail Refusal.no_session(name)
}

// A session can't end during a transfer, or a commit would quietly leave those files out.
pub fn Catalog.session_to_end(self, name: Name) -> read Session {
  session = @session(name)
  if not session.transfers.is_empty() { fail Refusal.still_copying(name) }
  session
}

// The albums that a session sees, or with no session those of the last commit, in order.
pub fn Catalog.albums(self, viewer: Name?) -> List<Name> {
  name = viewer else return @history.albums.keys().sorted()
  session = @session(name)
  var albums = @history.albums_at(session.snapshot)
  for address, change in session.changes {
    if address.picture is not none { continue }
    if change.after is none { albums.swap_remove(address.album) } else { albums.add(address.album) }
  }

  albums.keys().sorted()
}

// How the last session of this name ended. None if it's open, or isn't remembered.
pub fn Catalog.outcome(self, name: Name) -> Outcome? {
  @endings.first_where(ending => ending.session == name)?.outcome
}

pub fn Catalog.begin(edit self, name: Name) {
  if @sessions.has(name) { fail Refusal.session_is_open(name) }
  @endings.retain(ending => ending.session != name)
  @sessions[name] = Session { snapshot: @history.head }
}

// Fails if a session other than `name` has reserved the address.
pub fn Catalog.check_unreserved(self, name: Name, address: Address) {
  for holder, session in @sessions {
    if holder != name and session.reserves(address) { fail Refusal.reserved(address, holder) }
  }
}

// Sets aside the ids of the files that are about to be copied, and reserves their new names.
pub fn Catalog.start_transfer(edit self, name: Name, take transfer: Transfer) {
  require transfer.first_id >= @next_file

  for address in transfer.new_names { @check_unreserved(name, address) }
  @next_file = transfer.first_id + transfer.count
  @sessions[name].transfers.push(transfer)
}

// Forgets a transfer that's complete or canceled. Returns false if there's no such transfer.
pub fn Catalog.end_transfer(edit self, name: Name, first_id: Int) -> ignorable Bool {
  edit session = @sessions.get(name) else return false
  index = session.transfers.find_where(transfer => transfer.first_id == first_id) else return false
  _ = session.transfers.remove(index)
  true
}

// Changes a record for one session, which until now has seen it as `seen`.
pub fn Catalog.write(edit self, name: Name, address: Address, seen: Record?, take after: Record?) {
  before = if @session(name).changes.get(address) is some(earlier) { earlier.before } else { seen }
  if before is none { @check_unreserved(name, address) }

  edit changes = @sessions[name].changes
  if changes.get(address)?.staged_file() is some(file) and after?.file?.id != file.id {
    @deletions.push(:file(file.id))
  }

  if before is none and after is none {
    changes.swap_remove(address)
  } else {
    revision = @next_revision
    changes[address] = Change { before, after: after.map(record => Record { ..record, revision }) }
    @next_revision += 1
  }
}

// Ends the session with a commit. `pages` has the new version of each album that it changed.
pub fn Catalog.commit(edit self, name: Name, pages: Map<Name, Page?>) {
  var unlinked = List<(Address, StoredFile)>()
  for address, change in copy @session_to_end(name).changes {
    if change.before?.file?.id == change.after?.file?.id { continue }
    edit publication = @publications.get_or_insert(address, Publication {})
    publication.file = change.after?.file
    if change.before?.file is some(file) {
      publication.replaces.push(file)
      unlinked.push((address, file))
    }
  }

  if not pages.is_empty() { @history.commit(pages, unlinked) }
  @next_page += pages.count((_, page) => page is not none)
  @end(name, :committed(@history.head))
}

// Ends the session and discards its changes. `conflict` is the record that kept it from committing.
pub fn Catalog.abort(edit self, name: Name, conflict: Address? = none) {
  staged = @session_to_end(name).changes.filter_map((_, change) => change.staged_file())
  for file in staged { @deletions.push(:file(file.id)) }
  @end(name, if conflict is some(address) { :conflicted(address) } else { :aborted })
}

fn Catalog.end(edit self, name: Name, take outcome: Outcome) {
  @sessions.swap_remove(name)
  @endings.push(Ending { session: name, outcome })
  if @endings.size > endings_kept { _ = @endings.remove(0) }

  snapshots = @sessions.map((_, session) => session.snapshot)
  for released in @history.release_pages(snapshots) { @deletions.push(:page(released.page.id)) }
  for released in @history.release_files(snapshots) { @deletions.push(:file(released.file.id)) }
}

// Takes the actions that are done off the list.
pub fn Catalog.finish(edit self, published: Set<Address>, deleted: Set<Deletion>) {
  @publications.retain((address, _) => not published.has(address))
  @deletions.retain(deletion => not deleted.has(deletion))
}

test "the last thousand endings are remembered" {
  var catalog = Catalog.new()
  for number in 0..=1000 {
    catalog.begin("s{number}")
    catalog.abort("s{number}")
  }

  expect catalog.outcome("s0") is none and catalog.outcome("s1") == :aborted
}
