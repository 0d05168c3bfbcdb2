// A store's folder, and the lock and the catalog file in it.
import bytes
import file_trees
import io
import ./catalog { Catalog }
import ./findings { Finding }
import ./marker { Marker }
import ./pages
import ./problems { Damage, Refusal }
import ./seal
import ./turns
import ./vault

const catalog_path: Str = "catalog"

// One command's turn at a store. Commands that write wait until it's dropped.
pub type Store {
  pub readonly folder: io.Folder,
  pub readonly catalog: Catalog,
  pub readonly marked: Marker,
  lock: turns.Lock,
}

// Makes an empty store, unless the folder is one already.
pub fn create(path: Path) {
  folder = io.Folder.open_or_create(path)
  _lock = lock_to_write(folder)
  if folder.exists(catalog_path) { return folder.sync() }
  if not folder.list_names().all(name => name == turns.gate or file_trees.is_unfinished(name)) {
    fail Refusal.folder_not_empty
  }

  write_catalog(folder, Catalog.new())
  turns.make_folders(folder)
}

// An older build's store has no folders for taking turns, and a reader may not be able to make
// them.
fn lock_to_write(folder: io.Folder) -> turns.Lock {
  if folder.exists(catalog_path) { turns.make_folders(folder) }
  turns.lock_to_write(folder)
}

pub fn open_to_read(path: Path) -> Store {
  folder = io.Folder.open_to_read(path) catch io.Error { reason: :missing, .. } {
    fail Refusal.not_a_store
  }

  lock = turns.lock_to_read(folder)
  refuse_older_catalog(load(folder, lock))
}

pub fn open_to_write(path: Path) -> Store { refuse_older_catalog(open_to_recover(path)) }

// Opens the store to write, even if it has an older catalog.
pub fn open_to_recover(path: Path) -> Store {
  folder = io.Folder.open_to_edit(path) catch io.Error { reason: :missing, .. } {
    fail Refusal.not_a_store
  }

  lock = lock_to_write(folder)
  load(folder, lock)
}

fn load(take folder: io.Folder, take lock: turns.Lock) -> Store {
  marked = marker.read(folder)
  catalog = read_catalog(folder)
  Store { folder, catalog, marked, lock }
}

// Whether the catalog lacks commits that the store has had, as when it's restored from a backup.
pub fn Store.has_older_catalog(self) -> Bool { not @marked.accepts(@catalog.history) }

// Such a catalog would hide those commits, and the next one would overwrite their pages.
fn refuse_older_catalog(take turn: Store) -> Store {
  if turn.has_older_catalog() {
    fail Damage.older_catalog(turn.catalog.history.head, turn.marked.commit)
  }

  turn
}

// Makes the marker agree with the catalog.
pub fn Store.mark_last_commit(edit self, edit findings: List<Finding>) {
  next = @marked.following(@catalog.history)
  if next == @marked { return }
  marker.write(@folder, next, edit findings)
  @marked = next
}

// Changes the catalog, durably. `@catalog` is only ever one that's on the disk, so it's safe to act
// on what it says.
pub fn Store.change<E>(edit self, make_change: fn(edit Catalog) fails E) {
  claim if fails { identical(@catalog, old @catalog) }
  claim if succeeds {
    any write_catalog(_, saved) returned _ { identical(saved, @catalog) }
  }

  var next = copy @catalog
  make_change(edit next)
  write_catalog(@folder, next)
  @catalog = next
}

fn read_catalog(folder: io.Folder) -> Catalog {
  file = folder.read(catalog_path) catch e {
    damage = problems.damage_shown(catalog_path, e) else fail e
    if marker.read(folder).commit > 0
        or (folder.exists(pages.folder) and folder.exists(vault.folder)) {
      fail damage
    }

    fail Refusal.not_a_store
  }

  // Its writer may have been killed before the sync. Nothing may be shown or deleted on the word of
  // a catalog that a power cut could still take back.
  folder.sync()

  contents = seal.unseal(file) else fail Damage.changed(catalog_path)
  bytes.try_decode<Catalog>(contents) else fail Damage.changed(catalog_path)
}

fn write_catalog(folder: io.Folder, catalog: Catalog) {
  folder.save(catalog_path, seal.seal(bytes.encode(catalog)))
}
