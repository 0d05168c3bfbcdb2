// The commit command. Pictures are slow to read and copy, so it takes three steps:
// 1. `make_plan` locks the store just long enough to see which files the session changes.
// 2. `prepare` checks those and makes their copies for pictures/, with the store unlocked.
// 3. `merge_and_record` commits, in a turn that goes on to update pictures/.
//
// Anything may change between the steps, so the last decides afresh. The second only saves it time.
import io
import ./catalog { Catalog, Ending }
import ./display
import ./drafts { Drafts }
import ./engine { take_turn }
import ./findings { Finding }
import ./gallery
import ./keeping { is_fair_skip }
import ./names { Address, Name }
import ./naming
import ./pages
import ./paging
import ./preparation { Preparation }
import ./problems { Damage }
import ./records { Changes, StoredFile, are_same }
import ./sessions { SessionId }
import ./skipping
import ./spelling
import ./store { Store }
import ./vault { Verified }

pub type OnConflict = abort | skip

pub fn commit(path: Path, session: Name, on_conflict: OnConflict) -> Ending {
  plan = make_plan(path, session)
  ending = carry_out(path, session, plan, on_conflict) catch failure {
    remove_drafts(path, plan)
    fail failure
  }

  remove_drafts(path, plan)
  ending
}

// What the command found when it first read the store.
type Plan {
  session_id: SessionId?,
  file_changes: Changes = Map(),  // those that give a name another file, or none
  drafts: Drafts? = none,         // a folder for copies, if any name is to be given a file
}

fn make_plan(path: Path, name: Name) -> Plan {
  turn = store.open_to_write(path)
  session_id = turn.catalog.id_of(name)
  session = turn.catalog.sessions.get(name) else return Plan { session_id }
  file_changes = session.changes.filter((_, change) => change.before?.file != change.after?.file)
  if file_changes.all((_, change) => change.after is none) {
    return Plan { session_id, file_changes }
  }

  // An earlier try's copies may be taking the room. The commit's turn reports any that stay.
  var findings = List<Finding>()
  drafts.sweep(turn, edit findings)
  Plan { session_id, file_changes, drafts: drafts.open(turn) }
}

fn carry_out(path: Path, session: Name, plan: Plan, on_conflict: OnConflict) -> Ending {
  prepared = prepare(path, plan)
  take_turn(path, prepared, turn => {
    merge_and_record(edit turn, session, plan.session_id, on_conflict, prepared.verified)
  })
}

// Whatever fails here is tried again in the commit's turn, which reports an error that lasts.
fn prepare(path: Path, plan: Plan) -> Preparation {
  top = io.Folder.open_to_edit(path)
  var prepared = Preparation()
  if plan.drafts is some(folder) {
    staged = plan.file_changes.filter_map((_, change) => change.staged_file())
    prepared.make_copies(top, staged, folder.path) catch io.Error(_) {}
  }

  // A moved picture only needs a new copy if an outsider has spoiled the one at its old name.
  missed = check_files(top, plan.file_changes, edit prepared.verified)
  if plan.drafts is some(folder) and not missed.is_empty() {
    prepared.make_copies(top, still_published(path, missed), folder.path) catch _ {}
  }

  prepared
}

// Checks each file that the changes bring in or take away. Returns the moved pictures that aren't
// at their old names in pictures/.
fn check_files(
  top: io.Folder,
  changes: Changes,
  edit verified: Verified,
) -> Map<Address, StoredFile> {
  linked = records.linked_ids(changes)
  var missed = Map<Address, StoredFile>()
  for address, change in changes {
    if change.after?.file is some(file) {
      _ = verified.check(top, vault.path_of(file.id), file) catch io.Error(_) {}
    }

    file = change.before?.file else continue
    _ = verified.check(top, vault.path_of(file.id), file) catch io.Error(_) {}
    is_shown = verified.check(top, gallery.path_of(address), file) catch io.Error(_) { continue }

    if linked.has(file.id) and not is_shown { missed[address] = file }
  }

  missed
}

// Those of the files that pictures/ should have at these names. Another commit may have taken one
// away, or have yet to put it there.
fn still_published(path: Path, files: Map<Address, StoredFile>) -> List<StoredFile> {
  turn = store.open_to_read(path)
  latest = pages.view_all(turn, none, Set.of(files.map((address, _) => address.album)))
  files
    .filter((address, file) => {
      latest.get(address)?.file == file and not turn.catalog.publications.has(address)
    })
    .values()
}

// If the session has already ended, this says how, so a commit that was cut off can be repeated.
// `id` is the session that had the name when the command first read the store.
fn merge_and_record(
  edit turn: Store,
  session: Name,
  id: SessionId?,
  on_conflict: OnConflict,
  verified: Verified,
) -> Ending {
  spec is_open = (old turn).catalog.ending(session) is none

  // If a later session has the name, nothing is changed.
  claim if (old turn).catalog.sessions.get(session) is some(open) and id != open.id {
    fails and Store.change never called
  }

  // Nothing is committed until the checks for conflicts have passed and the pages are saved.
  claim before Catalog.commit { records.merge returned _ and pages.write returned _ }
  claim before Catalog.commit { Catalog.check_album_moves returned _ }
  claim before Catalog.commit(catalog, _, written) { paging.are_new(catalog, written) }

  // Nor until its changes have been found to make no new pair of twins.
  claim before Catalog.commit(catalog, _, _, _) {
    any spelling.check_no_new_twins(_, checked) returned _ {
      catalog.sessions.get(session) is some(open) and are_same(checked, open.changes)
    }
  }

  // It commits this session, with the very pages that it saved.
  claim before Catalog.commit(_, name, written) {
    name == session and any pages.write returned saved { identical(saved, written) }
  }

  // What it saves is the merge of the changes that it commits, with each staged file linked by this
  // commit.
  claim before Catalog.commit(catalog, _, _, _) {
    any pages.write(_, _, saved) returned _ {
      any records.merge(committed, merged_changes) returned _ {
        catalog.sessions.get(session) is some(open)
          and are_same(merged_changes, open.changes)
          and every address: Address {
            records.is_linked(
              records.changed(committed, merged_changes, address),
              saved.get(address),
              catalog.history.next_commit(),
            )
          }
      }
    }
  }

  // Each of the session's changes is either committed or listed as skipped, and never both.
  claim before Catalog.commit(catalog, _, _, listed) {
    (old turn).catalog.sessions.get(session) is some(whole)
      and catalog.sessions.get(session) is some(open)
      and (on_conflict is :skip or listed.is_empty())
      and every address: Address {
        if listed.has(address) {
          not open.changes.has(address)
        } else {
          identical(open.changes.get(address), whole.changes.get(address))
        }
      }
  }

  claim if succeeds and is_open and result.outcome is :committed(_) {
    any Catalog.commit(_, _, _, listed) returned _ { listed == result.skipped }
  }

  // It never skips a moved file under just one of its names.
  claim before Catalog.skip(catalog, name, left_out) {
    catalog.sessions.get(name) is some(open) and is_fair_skip(open.changes, left_out)
  }

  turn.catalog.check_not_begun_again(session, id)
  if turn.catalog.ending(session) is some(ending) { return ending }

  var rest = copy turn.catalog.session_to_end(session)
  latest = pages.view_all(turn, none, records.albums_in(rest.changes))
  skipped = match on_conflict {
    :abort => Set<Address>()
    :skip => skipping.find(turn.catalog, rest, latest)
  }

  rest.leave_out(skipped)
  changes = rest.changes
  var merged = {
    turn.catalog.check_album_moves(rest, latest)
    records.merge(latest, changes)
  } catch conflict {
    turn.change(catalog => catalog.abort(session, conflict.address))
    return Ending { session, outcome: :conflicted(conflict.address) }
  }

  // An older build may have let this session add a name that's now refused.
  spelling.check_no_new_twins(Set.of(latest.keys() + naming.albums_of(turn.catalog, none)), changes)
  check_staged_files(turn.folder, changes, verified)

  records.link_staged_files(edit merged, turn.catalog.history.next_commit())
  written = pages.write(turn, records.albums_in(changes).keys(), merged)
  turn.change(catalog => {
    catalog.skip(session, skipped)
    catalog.commit(session, written, skipped.keys())
  })

  Ending { session, outcome: :committed(turn.catalog.history.head), skipped: skipped.keys() }
}

// A staged file that has been damaged mustn't take the place of a good picture.
fn check_staged_files(top: io.Folder, changes: Changes, verified: Verified) {
  for _, change in changes {
    file = change.staged_file() else continue
    if not vault.is_intact(top, file, verified) { fail Damage.changed(vault.path_of(file.id)) }
  }
}

fn remove_drafts(path: Path, plan: Plan) {
  folder = plan.drafts else return
  io.Folder.open_to_edit(path).remove_tree(folder.path) catch e { display.warn([:stuck(e)]) }
}
