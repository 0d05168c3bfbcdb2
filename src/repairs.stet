// Gives a version a new file in vault/, if its own is damaged or has a hard link.
import io
import ./catalog { Publication }
import ./findings { Finding }
import ./found
import ./gallery
import ./names { Address }
import ./records { StoredFile }
import ./scratch
import ./vault { Verified }

// If someone has changed a version's file in the vault, its name in pictures/ may have the last
// good copy. This restores the vault from that, for each of `needed` that may be there.
pub fn rescue(
  top: io.Folder,
  address: Address,
  publication: Publication,
  needed: Set<Int>,
  verified: Verified,
  edit findings: List<Finding>,
) {
  path = gallery.path_of(address)
  for file in publication.versions() {
    if not needed.has(file.id) { continue }
    if not vault.is_intact(top, file, verified) and vault.has_bytes_of(top, path, file, verified) {
      copy_back(top, path, file, edit findings)
    }
  }
}

// Restores a version's file in the vault from the copy at `from`, which has to have its bytes.
pub fn copy_back(top: io.Folder, from: Str, file: StoredFile, edit findings: List<Finding>) {
  stored = vault.path_of(file.id)
  if top.exists(stored) { found.set_aside(top, stored, edit findings) }
  top.make_folders(vault.folder)
  scratch.with_copy(top, file, from, () => top.rename_new(scratch.path, stored))
  findings.push(:restored(stored))
}

// Older builds put hard links to the vault in pictures/ and found/. This gives the vault a new file
// for the version, which cuts off every such link, wherever someone has moved it since.
pub fn unshare(top: io.Folder, file: StoredFile) {
  stored = vault.path_of(file.id)
  scratch.with_copy(top, file, stored, () => top.rename(scratch.path, stored))
}
