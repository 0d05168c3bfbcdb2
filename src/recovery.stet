// The recover command: finishes or cancels what's pending, and looks for tampering.
import file_trees
import io
import ./backups
import ./catalog { Publication }
import ./findings { Finding }
import ./found
import ./gallery
import ./inventory { Version }
import ./names { Address }
import ./pages
import ./pending
import ./preparation { Preparation }
import ./problems { Damage, Refusal }
import ./records { StoredFile }
import ./repairs
import ./scratch
import ./store { Store }
import ./turns
import ./vault

// `:quick` passes over a picture that still has its size and modification time.
pub type Scrutiny = quick | full

pub fn recover(path: Path, aborts_sessions: Bool, scrutiny: Scrutiny) -> List<Finding> {
  var findings = List<Finding>()
  check_and_mend(path, aborts_sessions, scrutiny, edit findings) catch e {
    // What has been mended by now won't be found again, so it still has to be reported.
    if findings.is_empty() { fail e }
    match e {
      io.Error(cause) => findings.push(:unchecked(cause))
      Damage(damage) => findings.push(:damaged(damage))
      Refusal(refusal) => fail refusal
    }
  }

  // One line for a folder that can't be listed says as much as one for each picture in it.
  unlisted = Set.of(findings.filter_map(it => if it is :unlisted(e) { Text(e.path) } else { none }))
  findings.filter(it => not (it is :unchecked(e) and is_within(e.path, unlisted)))
}

fn is_within(path: Str, folders: Set<Text>) -> Bool {
  (parent, name) = path.cut_last('/')
  folders.has(path) or (name is not none and is_within(parent, folders))
}

fn check_and_mend(
  path: Path,
  aborts_sessions: Bool,
  scrutiny: Scrutiny,
  edit findings: List<Finding>,
) {
  versions = tidy_up(path, aborts_sessions, edit findings)

  // Reading every picture can take hours, so it's done without the lock. Commits go on meanwhile,
  // and a version that looks wrong here only counts if it still does under the lock.
  top = io.Folder.open_to_read(path)
  suspects = versions.filter(version => not looks_sound(top, version, scrutiny))
  if not suspects.is_empty() {
    examine_all(path, Set.of(suspects.map(version => version.file.id)), edit findings)
  }
}

// Returns the versions that the store should have.
fn tidy_up(path: Path, aborts_sessions: Bool, edit findings: List<Finding>) -> List<Version> {
  var turn = store.open_to_recover(path)
  found.report(turn.folder, edit findings)
  make_way_for_folders(turn, edit findings)
  if turn.has_older_catalog() { backups.adopt_older_catalog(edit turn, edit findings) }
  findings.append(pending.settle(edit turn))
  if aborts_sessions { abort_sessions(edit turn, edit findings) }
  remove_leftovers(turn, edit findings) catch e { findings.push(:stuck(e)) }

  stock = inventory.take_stock(turn)
  findings.extend(stock.unread_pages)
  stock.find_strays(turn, edit findings)

  // An earlier recovery may have died between a repair and its sync.
  albums = Set.of(stock.versions.map(version => version.address.owner()))
  gallery.sync(turn.folder, albums) catch e { findings.push(:unchecked(e)) }
  stock.versions
}

fn make_way_for_folders(turn: Store, edit findings: List<Finding>) {
  var paths: List<Text> = [vault.folder, pages.folder, gallery.folder, turns.gate, turns.queue]
  for album, _ in turn.catalog.history.albums { paths.push(gallery.path_of(Address { album })) }
  for path in paths {
    found.make_way_for_folder(turn.folder, path, edit findings) catch e {
      findings.push(:unchecked(e))
    }
  }
}

// Leaves a session that a living command is copying files for.
fn abort_sessions(edit turn: Store, edit findings: List<Finding>) {
  idle = turn.catalog.sessions.filter((_, session) => session.transfers.is_empty()).keys().sorted()
  if idle.is_empty() { return }
  turn.change(catalog => for name in idle { catalog.abort(name) })
  for name in idle { findings.push(:aborted(name)) }
  findings.append(pending.settle(edit turn))
}

// Removes what a command was writing when it died, and the catalog never came to refer to.
fn remove_leftovers(turn: Store, edit findings: List<Finding>) {
  var leftovers = List<Text>()
  if vault.look(turn.folder, scratch.path) is not none { leftovers.push(scratch.path) }
  folders: List<Text> = ["", pages.folder, vault.folder]
  for folder in folders {
    if not vault.is_folder(turn.folder, folder) { continue }
    for name in turn.folder.list_names(folder) {
      if file_trees.is_unfinished(name) { leftovers.push("{folder}/{name}".trim_prefix("/")) }
    }
  }

  // A commit writes its pages in order. The last goes first, so that a crash here leaves no gap.
  var end = turn.catalog.next_page
  while vault.look(turn.folder, pages.path_of(end)) is not none { end += 1 }
  for id in reverse turn.catalog.next_page..end { leftovers.push(pages.path_of(id)) }

  for path in leftovers {
    if not found.remove_or_set_aside(turn.folder, path, edit findings) { continue }
    findings.push(:discarded(path))
    turn.folder.sync_all(folders)
  }
}

fn looks_sound(top: io.Folder, version: Version, scrutiny: Scrutiny) -> Bool {
  // `examine` reads it again, and reports an error that lasts.
  {
    stored = vault.path_of(version.file.id)
    not vault.has_other_name(top, stored)
      and looks_intact(top, stored, version.file, scrutiny)
      and (not version.is_published
        or looks_intact(top, gallery.path_of(version.address), version.file, scrutiny))
  } catch io.Error(_) {
    false
  }
}

fn looks_intact(top: io.Folder, path: Str, file: StoredFile, scrutiny: Scrutiny) -> Bool {
  (scrutiny is :quick and vault.resembles(top, path, file)) or vault.has_bytes_of(top, path, file)
}

fn examine_all(path: Path, suspects: Set<Int>, edit findings: List<Finding>) {
  turn = store.open_to_write(path)
  stock = inventory.take_stock(turn)
  for finding in stock.unread_pages { findings.push_unique(finding) }
  for version in stock.versions {
    if not suspects.has(version.file.id) { continue }
    examine(turn.folder, version, edit findings) catch e { findings.push(:unchecked(e)) }
  }
}

// A published version has two copies, and one that's intact can restore the other.
fn examine(top: io.Folder, version: Version, edit findings: List<Finding>) {
  (address, file) = (version.address, version.file)
  if vault.is_intact(top, file) {
    protect(top, version, edit findings) catch e { findings.push(:stuck(e)) }
    if not version.is_published or vault.has_bytes_of(top, gallery.path_of(address), file) {
      return
    }

    {
      if not gallery.publish(top, address, Publication { file }, Preparation(), edit findings) {
        return
      }

      gallery.sync(top, Set.of([address]))
    } catch e {
      return findings.push(:unrestored(gallery.path_of(address), e))
    }

    findings.push(:restored(gallery.path_of(address)))
  } else {
    {
      if vault.has_bytes_of(top, gallery.path_of(address), file) {
        repairs.copy_back(top, gallery.path_of(address), file, edit findings)
      } else {
        findings.push(:lost(address, file.id))
      }
    } catch e {
      findings.push(:unrestored(vault.path_of(file.id), e))
    }
  }
}

// Keeps outside edits from reaching an intact version that an older build stored.
fn protect(top: io.Folder, version: Version, edit findings: List<Finding>) {
  (stored, shown) = (vault.path_of(version.file.id), gallery.path_of(version.address))
  if not vault.has_other_name(top, stored) { return }
  is_shown = version.is_published and vault.is_same_file(top, stored, shown)
  repairs.unshare(top, version.file)
  if is_shown {
    findings.push(:published(version.address))
    vault.make_read_only(top, shown)
  }
}
