// The commands that change a store.
import clock
import io
import ./catalog { Catalog, Ending }
import ./display
import ./drafts { Drafts }
import ./findings { Finding }
import ./gallery
import ./history { Commit }
import ./keeping { is_fair_skip }
import ./names { Address, Name }
import ./naming
import ./pages
import ./paging
import ./pending
import ./preparation { Preparation }
import ./problems { Damage, Refusal }
import ./records { Changes, Record, StoredFile, are_same }
import ./sessions { SessionId }
import ./skipping
import ./spelling
import ./store { Store }
import ./vault { Verified }

// Locks the store for `work`. It first does what earlier commands left pending, and afterward what
// `work` has left.
pub fn take_turn<T: Owned, E>(
  path: Path,
  prepared: Preparation = Preparation(),
  work: fn(edit Store) -> T fails E,
) -> T {
  var turn = store.open_to_write(path)

  // An action that's stuck is tried again below, and is reported then.
  warn(pending.settle(edit turn).filter(finding => finding.severity() is :tampering))
  answer = work(edit turn)
  warn(pending.settle(edit turn, prepared))
  answer
}

fn warn(findings: [Finding]) {
  for finding in findings {
    if finding.severity() is not :routine { display.complain("{finding}") }
  }
}

// Returns the session's snapshot.
pub fn begin(edit turn: Store, session: Name) -> Commit {
  id = 1 + clock.random_id(Int.max_value())
  turn.change(catalog => catalog.begin(session, id))
  turn.catalog.history.head
}

pub fn create_album(edit turn: Store, session: Name, album: Name) {
  address = Address { album }
  (seen, latest) = (pages.view(turn, session, album), pages.view(turn, none, album))
  naming.check_free(turn.catalog, session, seen, latest, [address])
  turn.change(catalog => catalog.write(session, address, none, Record {}))
}

// With no value, removes the field.
pub fn set_field(edit turn: Store, session: Name, address: Address, field: Name, value: Text?) {
  seen = pages.record(turn, session, address)
  var record = copy seen
  if value is some(text) { record.fields[field] = text } else { record.fields.swap_remove(field) }
  turn.change(catalog => catalog.write(session, address, seen, record))
}

// Removes a picture, or an album with all of its pictures.
pub fn remove(edit turn: Store, session: Name, address: Address) {
  removed = pages.select(turn, session, address)
  turn.change(catalog => for at, record in removed { catalog.write(session, at, record, none) })
}

pub type OnConflict = abort | skip

// Reads and copies the session's pictures with the store unlocked, and then commits it.
pub fn prepare_and_commit(path: Path, session: Name, on_conflict: OnConflict) -> Ending {
  (id, changes, copies) = start_commit(path, session)
  ending = finish_commit(path, session, id, on_conflict, changes, copies) catch failure {
    discard(path, copies)
    fail failure
  }

  discard(path, copies)
  ending
}

// Returns which session has the name, its changes to files, and a folder for copies if they give
// any name a file.
fn start_commit(path: Path, name: Name) -> (SessionId?, Changes, Drafts?) {
  turn = store.open_to_write(path)
  id = turn.catalog.id_of(name)
  session = turn.catalog.sessions.get(name) else return (id, Map(), none)
  changes = session.changes.filter((_, change) => change.before?.file != change.after?.file)
  if changes.all((_, change) => change.after is none) { return (id, changes, none) }

  // An earlier try's copies may be taking the room. The commit's turn reports any that stay.
  var findings = List<Finding>()
  drafts.sweep(turn, edit findings)
  (id, changes, drafts.open(turn))
}

fn finish_commit(
  path: Path,
  session: Name,
  id: SessionId?,
  on_conflict: OnConflict,
  changes: Changes,
  copies: Drafts?,
) -> Ending {
  prepared = prepare(path, changes, copies)
  take_turn(path, prepared, turn => commit(edit turn, session, id, on_conflict, prepared.verified))
}

// Whatever fails here is tried again in the commit's turn, which reports an error that lasts.
fn prepare(path: Path, changes: Changes, copies: Drafts?) -> Preparation {
  top = io.Folder.open_to_edit(path)
  var prepared = Preparation()
  if copies is some(folder) {
    staged = changes.filter_map((_, change) => change.staged_file())
    prepared.make_copies(top, staged, folder.path) catch io.Error(_) {}
  }

  linked = records.linked_ids(changes)
  var missed = Map<Address, StoredFile>()
  for address, change in changes {
    if change.after?.file is some(file) {
      _ = prepared.verified.check(top, vault.path_of(file.id), file) catch io.Error(_) {}
    }

    file = change.before?.file else continue
    _ = prepared.verified.check(top, vault.path_of(file.id), file) catch io.Error(_) {}
    is_shown = prepared.verified.check(top, gallery.path_of(address), file) catch io.Error(_) {
      continue
    }

    if linked.has(file.id) and not is_shown { missed[address] = file }
  }

  // A moved picture only needs a new copy if an outsider has spoiled the one at its old name.
  if copies is some(folder) and not missed.is_empty() {
    prepared.make_copies(top, still_published(path, missed), folder.path) catch _ {}
  }

  prepared
}

// Those of the files that pictures/ should have at these names. Another commit may have taken one
// away, or have yet to put it there.
fn still_published(path: Path, files: Map<Address, StoredFile>) -> List<StoredFile> {
  turn = store.open_to_read(path)
  latest = pages.view_all(turn, none, Set.of(files.map((address, _) => address.album)))
  files
    .filter((address, file) => {
      latest.get(address)?.file == file and not turn.catalog.publications.has(address)
    })
    .values()
}

fn discard(path: Path, copies: Drafts?) {
  folder = copies else return
  io.Folder.open_to_edit(path).remove_tree(folder.path) catch e { warn([:stuck(e)]) }
}

// If the session has already ended, this says how, so a commit that was cut off can be repeated.
// `id` is the session that had the name when the command first read the store.
fn commit(
  edit turn: Store,
  session: Name,
  id: SessionId?,
  on_conflict: OnConflict,
  verified: Verified,
) -> Ending {
  spec is_open = (old turn).catalog.ending(session) is none

  // If a later session has the name, nothing is changed.
  claim if (old turn).catalog.sessions.get(session) is some(open) and id != open.id {
    fails and Store.change never called
  }

  // Nothing is committed until the checks for conflicts have passed and the pages are saved.
  claim before Catalog.commit { records.merge returned _ and pages.write returned _ }
  claim before Catalog.commit { Catalog.check_album_moves returned _ }
  claim before Catalog.commit(catalog, _, written) { paging.are_new(catalog, written) }

  // Nor until its changes have been found to make no new pair of twins.
  claim before Catalog.commit(catalog, _, _, _) {
    any spelling.check_no_new_twins(_, checked) returned _ {
      catalog.sessions.get(session) is some(open) and are_same(checked, open.changes)
    }
  }

  // It commits this session, with the very pages that it saved.
  claim before Catalog.commit(_, name, written) {
    name == session and any pages.write returned saved { identical(saved, written) }
  }

  // What it saves is the merge of the changes that it commits, with each staged file linked by this
  // commit.
  claim before Catalog.commit(catalog, _, _, _) {
    any pages.write(_, _, saved) returned _ {
      any records.merge(committed, merged_changes) returned _ {
        catalog.sessions.get(session) is some(open)
          and are_same(merged_changes, open.changes)
          and every address: Address {
            records.is_linked(
              records.changed(committed, merged_changes, address),
              saved.get(address),
              catalog.history.next_commit(),
            )
          }
      }
    }
  }

  // Each of the session's changes is either committed or listed as skipped, and never both.
  claim before Catalog.commit(catalog, _, _, listed) {
    (old turn).catalog.sessions.get(session) is some(whole)
      and catalog.sessions.get(session) is some(open)
      and (on_conflict is :skip or listed.is_empty())
      and every address: Address {
        if listed.has(address) {
          not open.changes.has(address)
        } else {
          identical(open.changes.get(address), whole.changes.get(address))
        }
      }
  }

  claim if succeeds and is_open and result.outcome is :committed(_) {
    any Catalog.commit(_, _, _, listed) returned _ { listed == result.skipped }
  }

  // It never skips a moved file under just one of its names.
  claim before Catalog.skip(catalog, name, left_out) {
    catalog.sessions.get(name) is some(open) and is_fair_skip(open.changes, left_out)
  }

  turn.catalog.check_not_begun_again(session, id)
  if turn.catalog.ending(session) is some(ending) { return ending }

  var rest = copy turn.catalog.session_to_end(session)
  latest = pages.view_all(turn, none, records.albums_in(rest.changes))
  skipped = match on_conflict {
    :abort => Set<Address>()
    :skip => skipping.find(turn.catalog, rest, latest)
  }

  rest.leave_out(skipped)
  changes = rest.changes
  var merged = {
    turn.catalog.check_album_moves(rest, latest)
    records.merge(latest, changes)
  } catch conflict {
    turn.change(catalog => catalog.abort(session, conflict.address))
    return Ending { session, outcome: :conflicted(conflict.address) }
  }

  // An older build may have let this session add a name that's now refused.
  spelling.check_no_new_twins(Set.of(latest.keys() + naming.albums_of(turn.catalog, none)), changes)

  // A staged file that has been damaged mustn't take the place of a good picture.
  for _, change in changes {
    file = change.staged_file() else continue
    if not vault.is_intact(turn.folder, file, verified) {
      fail Damage.changed(vault.path_of(file.id))
    }
  }

  records.link_staged_files(edit merged, turn.catalog.history.next_commit())
  written = pages.write(turn, records.albums_in(changes).keys(), merged)
  turn.change(catalog => {
    catalog.skip(session, skipped)
    catalog.commit(session, written, skipped.keys())
  })

  Ending { session, outcome: :committed(turn.catalog.history.head), skipped: skipped.keys() }
}

pub fn abort(edit turn: Store, session: Name) {
  match turn.catalog.ending(session)?.outcome {
    some(:committed(_)) => fail Refusal.already_committed(session)
    some(:conflicted(_) | :aborted) => {}
    none => turn.change(catalog => catalog.abort(session))
  }
}
