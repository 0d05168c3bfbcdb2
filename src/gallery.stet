// pictures/ALBUM/NAME, where the last commit's pictures are ordinary files for other programs to
// read. Each is a copy of its file in the vault, so nothing that's done to it reaches a session.
import io
import ./catalog { Publication }
import ./findings { Finding }
import ./found
import ./history { History }
import ./names { Address, Name }
import ./preparation { Preparation }
import ./records { StoredFile }
import ./repairs
import ./scratch
import ./spelling { Spellings }
import ./transit
import ./vault { Verified }

pub const folder: Str = "pictures"

pub fn path_of(address: Address) -> Text { "{folder}/{address}" }

// The other spellings by which this disk finds the file at the address's name.
pub fn aliases(top: io.Folder, address: Address, spellings: Spellings) -> List<Address> {
  spellings.others(address)
    .filter(other => vault.is_same_file(top, path_of(other), path_of(address)))
}

// Makes the address's name lead to the publication's file, or to nothing. It can be repeated, and
// it's durable once `sync` has returned. Returns false if the file is lost.
pub fn publish(
  top: io.Folder,
  address: Address,
  publication: Publication,
  prepared: Preparation,
  edit findings: List<Finding>,
) -> Bool {
  // The name is only removed or overwritten once it's been found to have a committed version.
  claim before io.Folder.remove(_, removed, _) {
    removed == scratch.path or is_ours(path: removed) returned true
  }

  claim before io.Folder.rename(to: replaced) { is_ours(path: replaced) returned true }

  // A file is only published once it has been checked.
  claim before place {
    any vault.is_intact(file: checked) returned true { publication.file == checked }
  }

  album_path = path_of(address.owner())
  for above in [folder, album_path[..]] { found.make_way_for_folder(top, above, edit findings) }

  path = path_of(address)
  verified = prepared.verified
  file = publication.file else {
    if make_way(top, path, publication, verified, edit findings) {
      top.remove(path, durable: false)
    }

    if top.exists(album_path) { _ = top.remove_folder_if_empty(album_path, durable: false) }
    return true
  }

  // If an earlier run was cut off, the name may have its copy already, and that may be the last
  // good one.
  if vault.is_intact(top, file, verified) {
    if prepared.copy_of(top, file) is some(ready) {
      place(top, ready, address, publication, verified, edit findings)
    } else if not is_placed(top, path, file, verified) {
      // A copy may take a while, so it comes before the name is checked.
      scratch.with_copy(top, file, vault.path_of(file.id), () => {
        place(top, scratch.path, address, publication, verified, edit findings)
      })
    }
  } else if prepared.copy_of(top, file) is not none {
    // It has only just been damaged. If it's a moved one, the next try restores it from that copy.
    fail top.error(vault.path_of(file.id), :changed)
  } else if vault.has_bytes_of(top, path, file) {
    repairs.copy_back(top, path, file, edit findings)
  } else {
    _ = make_way(top, path, publication, verified, edit findings)
    findings.push(:lost(address, file.id))
    return false
  }

  true
}

// Sets aside an outside file at `path`. Returns whether a committed version is there instead.
fn make_way(
  top: io.Folder,
  path: Str,
  publication: Publication,
  verified: Verified,
  edit findings: List<Finding>,
) -> Bool {
  if is_ours(top, path, publication, verified) { return true }
  if top.exists(path) { found.set_aside(top, path, edit findings) }
  false
}

// Only a file that has a committed version's bytes may be overwritten or deleted.
fn is_ours(top: io.Folder, path: Str, publication: Publication, verified: Verified) -> Bool {
  vault.passes_unchanged(top, path, () => {
    publication.replaces.any(file => vault.has_bytes_of(top, path, file, verified))
      or (publication.file is some(file) and vault.has_bytes_of(top, path, file, verified))
  })
}

// Whether `path` is as `place` leaves it.
fn is_placed(top: io.Folder, path: Str, file: StoredFile, verified: Verified) -> Bool {
  vault.resembles(top, path, file)
    and not vault.has_other_name(top, path)
    and vault.has_bytes_of(top, path, file, verified)
}

// Renames the copy at `from` to the address's name.
fn place(
  top: io.Folder,
  from: Str,
  address: Address,
  publication: Publication,
  verified: Verified,
  edit findings: List<Finding>,
) {
  path = path_of(address)
  make_durable_folder(top, path_of(address.owner()))
  if make_way(top, path, publication, verified, edit findings) {
    top.rename(from, path, durable: false)
  } else {
    top.rename_new(from, path, durable: false)
  }
}

// A power cut that undid a new folder would take along any picture that had been moved into it.
pub fn make_durable_folder(top: io.Folder, path: Str) {
  if vault.is_folder(top, path) { return }
  top.make_folders(path) catch failure {
    _ = top.remove_folder_if_empty(path, durable: false) catch _ {}
    fail failure
  }
}

// Makes what `publish` did at these addresses durable, and clears up after one that was cut off.
pub fn sync(top: io.Folder, addresses: Set<Address>) {
  scratch.clear(top)
  albums = Set.of(addresses.map(address => path_of(address.owner())))
  paths = albums.keys() + [folder, "", vault.folder, transit.folder]
  folders = paths.filter(path => vault.is_folder(top, path))
  top.sync_all(folders)
  if folders.has(transit.folder) {
    _ = top.remove_folder_if_empty(transit.folder, durable: false)
  }
}

// An outside file keeps a removed album's folder in place, and a disk that ignores case then uses
// that for another spelling. This gives such a folder the name of the album that's in it.
pub fn respell_folders(top: io.Folder, updated: [Address], history: History) {
  if updated.is_empty() or not vault.is_folder(top, folder) { return }
  albums = Set.of(updated.map(address => address.owner()))
  spellings = Spellings.of(albums.keys().filter(address => history.albums.has(address.album)))
  for name in top.list_names(folder) {
    listed = Address { album: Name.of(name) else continue }
    if history.albums.has(listed.album) { continue }
    for album in aliases(top, listed, spellings) {
      top.rename(path_of(listed), path_of(album), durable: false)
    }
  }
}
