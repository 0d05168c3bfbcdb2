// pictures/ALBUM/NAME, where the last commit's pictures are ordinary files for other programs to
// read. Each is a copy of its file in the vault, so nothing that's done to it reaches a session.
import io
import ./catalog { Publication }
import ./findings { Finding }
import ./history { History }
import ./names { Address, Name }
import ./records { StoredFile }
import ./spelling { Spellings }
import ./transit
import ./vault { Verified }

pub const folder: Str = "pictures"

// Where files go that someone else has put in the engine's way.
pub const found_folder: Str = "found"

// The holder of the store's lock makes a copy here, and then renames it into place.
pub const draft_path: Str = "vault/link"

pub fn path_of(address: Address) -> Text { "{folder}/{address}" }

// The other spellings by which this disk finds the file at the address's name.
pub fn aliases(top: io.Folder, address: Address, spellings: Spellings) -> List<Address> {
  spellings.others(address)
    .filter(other => vault.is_same_file(top, path_of(other), path_of(address)))
}

// Makes the address's name lead to the publication's file, or to nothing. It can be repeated, and
// it's durable once `sync` has returned. Returns false if the file is lost.
pub fn publish(
  top: io.Folder,
  address: Address,
  publication: Publication,
  verified: Verified,
  edit findings: List<Finding>,
) -> Bool {
  // The name is only removed or overwritten once it's been found to have a committed version.
  claim before io.Folder.remove(_, removed, _) {
    removed == draft_path or is_ours(path: removed) returned true
  }

  claim before io.Folder.rename(to: replaced) { is_ours(path: replaced) returned true }

  // A file is only published once it has been checked.
  claim before place {
    any vault.is_intact(file: checked) returned true { publication.file == checked }
  }

  album_path = path_of(address.owner())
  for above in [folder, album_path[..]] { make_way_for_folder(top, above, edit findings) }

  path = path_of(address)
  file = publication.file else {
    if make_way(top, path, publication, verified, edit findings) {
      top.remove(path, durable: false)
    }

    if top.exists(album_path) { _ = top.remove_folder_if_empty(album_path, durable: false) }
    return true
  }

  // If an earlier run was cut off, the name may have its copy already, and that may be the last
  // good one.
  if vault.is_intact(top, file, verified) {
    if verified.copy_of(top, file) is some(draft) {
      place(top, draft, address, publication, verified, edit findings)
    } else if not is_placed(top, path, file, verified) {
      // A copy may take a while, so it comes before the name is checked.
      with_copy(top, file, vault.path_of(file.id), () => {
        place(top, draft_path, address, publication, verified, edit findings)
      })
    }
  } else if verified.copy_of(top, file) is not none {
    // It has only just been damaged. If it's a moved one, the next try restores it from that copy.
    fail top.error(vault.path_of(file.id), :changed)
  } else if vault.has_bytes_of(top, path, file) {
    copy_back(top, path, file, edit findings)
  } else {
    _ = make_way(top, path, publication, verified, edit findings)
    findings.push(:lost(address, file.id))
    return false
  }

  true
}

// Sets aside an outside file at `path`. Returns whether a committed version is there instead.
fn make_way(
  top: io.Folder,
  path: Str,
  publication: Publication,
  verified: Verified,
  edit findings: List<Finding>,
) -> Bool {
  if is_ours(top, path, publication, verified) { return true }
  if top.exists(path) { set_aside(top, path, edit findings) }
  false
}

// Only a file that has a committed version's bytes may be overwritten or deleted.
fn is_ours(top: io.Folder, path: Str, publication: Publication, verified: Verified) -> Bool {
  vault.passes_unchanged(top, path, () => {
    publication.replaces.any(file => vault.has_bytes_of(top, path, file, verified))
      or (publication.file is some(file) and vault.has_bytes_of(top, path, file, verified))
  })
}

// Whether `path` is as `place` leaves it.
fn is_placed(top: io.Folder, path: Str, file: StoredFile, verified: Verified) -> Bool {
  vault.resembles(top, path, file)
    and not vault.has_other_name(top, path)
    and vault.has_bytes_of(top, path, file, verified)
}

fn place(
  top: io.Folder,
  draft: Str,
  address: Address,
  publication: Publication,
  verified: Verified,
  edit findings: List<Finding>,
) {
  path = path_of(address)
  make_durable_folder(top, path_of(address.owner()))
  if make_way(top, path, publication, verified, edit findings) {
    top.rename(draft, path, durable: false)
  } else {
    top.rename_new(draft, path, durable: false)
  }
}

// A power cut that undid a new folder would take along any picture that had been moved into it.
pub fn make_durable_folder(top: io.Folder, path: Str) {
  if vault.is_folder(top, path) { return }
  top.make_folders(path) catch failure {
    _ = top.remove_folder_if_empty(path, durable: false) catch _ {}
    fail failure
  }
}

// Makes a durable copy at `draft_path` of the version at `from`, for `put_in_place` to rename.
fn with_copy(top: io.Folder, file: StoredFile, from: Str, put_in_place: fn() fails io.Error) {
  with_draft(top, () => {
    vault.duplicate(top, file, from, draft_path)
    top.sync(draft_path)
    put_in_place()
  })
}

// Frees `draft_path` for `work`, and gives its space back if that fails.
fn with_draft(top: io.Folder, work: fn() fails io.Error) {
  top.remove(draft_path, durable: false)
  work() catch failure {
    top.remove(draft_path, durable: false)
    fail failure
  }
}

// If someone has changed a version's file in the vault, its name in pictures/ may have the last
// good copy. This restores the vault from that, for each of `needed` that may be there.
pub fn rescue(
  top: io.Folder,
  address: Address,
  publication: Publication,
  needed: Set<Int>,
  verified: Verified,
  edit findings: List<Finding>,
) {
  path = path_of(address)
  for file in publication.versions() {
    if not needed.has(file.id) { continue }
    if not vault.is_intact(top, file, verified) and vault.has_bytes_of(top, path, file, verified) {
      copy_back(top, path, file, edit findings)
    }
  }
}

// Restores a version's file in the vault from the copy at `from`, which has to have its bytes.
pub fn copy_back(top: io.Folder, from: Str, file: StoredFile, edit findings: List<Finding>) {
  stored = vault.path_of(file.id)
  if top.exists(stored) { set_aside(top, stored, edit findings) }
  top.make_folders(vault.folder)
  with_copy(top, file, from, () => top.rename_new(draft_path, stored))
  findings.push(:restored(stored))
}

// Older builds put hard links to the vault in pictures/ and found/. This gives the vault a new file
// for the version, which cuts off every such link, wherever someone has moved it since.
pub fn unshare(top: io.Folder, file: StoredFile) {
  stored = vault.path_of(file.id)
  with_copy(top, file, stored, () => top.rename(draft_path, stored))
}

// Makes what `publish` did at these addresses durable, and clears up after one that was cut off.
pub fn sync(top: io.Folder, addresses: Set<Address>) {
  if top.exists(draft_path) { top.remove(draft_path, durable: false) }
  albums = Set.of(addresses.map(address => path_of(address.owner())))
  paths = albums.keys() + [folder, "", vault.folder, transit.folder]
  folders = paths.filter(path => vault.is_folder(top, path))
  top.sync_all(folders)
  if folders.has(transit.folder) {
    _ = top.remove_folder_if_empty(transit.folder, durable: false)
  }
}

// An outside file keeps a removed album's folder in place, and a disk that ignores case then uses
// that for another spelling. This gives such a folder the name of the album that's in it.
pub fn respell_folders(top: io.Folder, updated: [Address], history: History) {
  if updated.is_empty() or not vault.is_folder(top, folder) { return }
  albums = Set.of(updated.map(address => address.owner()))
  spellings = Spellings.of(albums.keys().filter(address => history.albums.has(address.album)))
  for name in top.list_names(folder) {
    listed = Address { album: Name.of(name) else continue }
    if history.albums.has(listed.album) { continue }
    for album in aliases(top, listed, spellings) {
      top.rename(path_of(listed), path_of(album), durable: false)
    }
  }
}

pub fn make_way_for_folder(top: io.Folder, path: Str, edit findings: List<Finding>) {
  if top.stat(path) is some(stat) and stat.kind is not :folder {
    set_aside(top, path, edit findings)
  }
}

// Removes one of the engine's files, which is durable once its folder is synced. It makes only
// regular ones, so anything else is set aside. Returns whether it removed a file.
pub fn discard(top: io.Folder, path: Str, edit findings: List<Finding>) -> ignorable Bool {
  claim before io.Folder.remove(_, removed, _) { removed == path }

  stat = vault.look(top, path) else return false
  if stat.kind is not :file {
    set_aside(top, path, edit findings)
    return false
  }

  top.remove(path, durable: false)
  true
}

// Moves what's at `path` to found/.
pub fn set_aside(top: io.Folder, path: Str, edit findings: List<Finding>) {
  destination = make_room_in_found(top, path)
  top.rename_new(path, destination)
  findings.push(:set_aside(path, destination))
}

// Copies a file in the vault to found/, and returns the copy's path.
pub fn copy_aside(top: io.Folder, path: Str) -> Text {
  destination = make_room_in_found(top, path)
  with_draft(top, () => {
    top.copy_file(path, draft_path)
    top.rename_new(draft_path, destination)
  })

  destination
}

// Returns found/N/PATH, for the lowest N at which that's free, and makes its folder.
fn make_room_in_found(top: io.Folder, path: Str) -> Text {
  var number = 1
  while is_blocked(top, number, path) { number += 1 }

  destination = "{found_folder}/{number}/{path}"
  top.make_folders(destination.cut_last('/').0)
  destination
}

// Whether `path` is taken below found/N, or something on the way to it isn't a folder that opens.
fn is_blocked(top: io.Folder, number: Int, path: Str) -> Bool {
  var at = "{found_folder}/{number}"
  {
    for name in path.split('/') {
      if not top.exists(at) { return false }
      _ = top.subfolder(at)
      at.add("/{name}")
    }

    top.exists(at)
  } catch e {
    // If found/ itself is at fault, no other number would do better.
    if not top.list_names(found_folder).has("{number}") { fail e }
    true
  }
}
