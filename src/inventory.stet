// Lists every file that a store should have, and finds those that it shouldn't.
import io
import ./findings { Finding }
import ./gallery
import ./history { Page }
import ./names { Address }
import ./pages
import ./pending
import ./problems { Damage }
import ./records { Records, StoredFile }
import ./store { Store }
import ./vault

// `is_published` if pictures/ should have this version by now.
pub data Version { address: Address, file: StoredFile, is_published: Bool = false }

// Every version that the last commit or a session has, apart from those on an unread page.
pub data Inventory { versions: List<Version> = [], unread_pages: List<Finding> = [] }

pub fn take_stock(turn: Store) -> Inventory {
  var inventory = Inventory {}
  for _, current in turn.catalog.history.albums {
    for address, record in inventory.read_page(turn, current.page) {
      file = record.file else continue
      is_published = not turn.catalog.publications.has(address)
      inventory.versions.push(Version { address, file, is_published })
    }
  }

  for kept in turn.catalog.history.old_pages { _ = inventory.read_page(turn, kept.page) }
  for kept in turn.catalog.history.old_files {
    inventory.versions.push(Version { address: kept.address, file: kept.file })
  }

  for _, session in turn.catalog.sessions {
    for address, change in session.changes {
      inventory.versions.push(Version { address, file: change.staged_file() else continue })
    }
  }

  inventory
}

fn Inventory.read_page(edit self, turn: Store, page: Page) -> Records {
  pages.read(turn, page) catch e {
    match e {
      Damage(damage) => @unread_pages.push(:damaged(damage))
      io.Error(cause) => @unread_pages.push(:unchecked(cause))
    }

    Map()
  }
}

// Reports the engine's folders that can't be listed, and the paths in the others that it didn't
// make.
pub fn Inventory.find_strays(self, turn: Store, edit findings: List<Finding>) {
  known = @known_paths(turn)
  var strays = List<Text>(), folders: List<Text> = [vault.folder, pages.folder, gallery.folder]
  while folders.pop() is some(folder) {
    names = {
      if not vault.is_folder(turn.folder, folder) { continue }
      turn.folder.list_names(folder)
    } catch e {
      findings.push(:unlisted(e))
      continue
    }

    for name in names {
      path = "{folder}/{name}"
      if not known.has(path) {
        strays.push(path)
      } else if folder == gallery.folder {
        folders.push(path)
      }
    }
  }

  // With an unread page, there's no telling.
  if not @unread_pages.is_empty() { return }
  for stray in strays.sorted() { findings.push(:stray(stray)) }
}

fn Inventory.known_paths(self, turn: Store) -> Set<Text> {
  catalog = turn.catalog
  var known = Set.of(catalog.deletions.map(deletion => pending.path_of(deletion)))
  for version in @versions {
    known.add(vault.path_of(version.file.id))
    if version.is_published { known.add(gallery.path_of(version.address)) }
  }

  for address, _ in catalog.publications {
    known.add(gallery.path_of(address))
    known.add(gallery.path_of(address.owner()))
  }

  for album, current in catalog.history.albums {
    known.add(pages.path_of(current.page.id))
    known.add(gallery.path_of(Address { album }))
  }

  for kept in catalog.history.old_pages { known.add(pages.path_of(kept.page.id)) }
  for _, session in catalog.sessions {
    for transfer in session.transfers {
      for index in 0..transfer.count { known.add(vault.path_of(transfer.first_id + index)) }
    }
  }

  known
}
