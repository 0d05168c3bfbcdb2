// Going back to an older catalog, such as one from a backup. The commits that it lacks are called
// missing. Their files have to stay, so that their own catalog can still be put back.
//
// 1. Every command compares the catalog with the store's marker (marker.stet), and all but
//    `recover` refuse an older one.
// 2. `recover` calls `adopt_older_catalog`, which notes the missing commits' numbers and files in
//    the catalog, and then marks that as the one in use.
// 3. Later commits and pages are numbered after theirs, and a deletion passes over a file that's in
//    `Catalog.spared`.
import sha256
import ./catalog { Catalog, NumberedFile }
import ./findings { Finding }
import ./found
import ./history { Page }
import ./pages
import ./store { Store }
import ./vault

// The marker comes last, so a recovery that's cut off leaves the catalog counting as older.
pub fn adopt_older_catalog(edit turn: Store, edit findings: List<Finding>) {
  reached = turn.marked.commit
  findings.push(:went_back(turn.catalog.history.head, reached))
  copy_uncommitted_aside(turn, edit findings)
  to_keep = files_of_missing_commits(turn)
  turn.change(catalog => catalog.go_back_from(reached, to_keep))
  turn.mark_last_commit(edit findings)
}

// A missing commit may have linked a file that this catalog would delete as uncommitted.
fn copy_uncommitted_aside(turn: Store, edit findings: List<Finding>) {
  for id in uncommitted_ids(turn.catalog) {
    path = vault.path_of(id)
    if not vault.is_file(turn.folder, path) { continue }
    findings.push(:copied_aside(path, found.copy_aside(turn.folder, path)))
  }
}

// The files that are staged, or are being copied.
fn uncommitted_ids(catalog: Catalog) -> List<Int> {
  var ids = List<Int>()
  for _, session in catalog.sessions {
    ids.append(session.changes.filter_map((_, change) => change.staged_file()?.id))
    for transfer in session.transfers {
      for index in 0..transfer.count { ids.push(transfer.first_id + index) }
    }
  }

  ids
}

// Each page that isn't this catalog's, and the pictures on it. That includes the pages of a commit
// that never happened, which look the same. Two catalogs may have given one number to different
// pages, so it's the digest that tells.
fn files_of_missing_commits(turn: Store) -> Set<NumberedFile> {
  history = turn.catalog.history
  own = Set.of(history.albums.map((_, it) => it.page) + history.old_pages.map(kept => kept.page))
  var files = Set<NumberedFile>()
  if not vault.is_folder(turn.folder, pages.folder) { return files }
  for name in turn.folder.list_names(pages.folder) {
    id = Size.of(name.to_int() else continue) else continue
    path = pages.path_of(id)
    contents = if vault.is_file(turn.folder, path) { turn.folder.read(path) } else { [] }
    if own.has(Page { id, digest: sha256.sha256(contents) }) { continue }

    files.add(:page(id))
    for _, record in pages.decode(contents) else continue {
      if record.file is some(picture) { files.add(:file(picture.id)) }
    }
  }

  files
}
