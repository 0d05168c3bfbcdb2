// The scratch file, where the holder of the store's lock makes a copy before renaming it into
// place. So no other name ever has part of a picture.
import io
import ./records { StoredFile }
import ./vault

// The name is from the first builds, which made a hard link here and not a copy. It stays, so that
// any build can clear up after another.
pub const path: Str = "vault/link"

// Makes a durable copy at `path` of the version at `from`, for `put_in_place` to rename.
pub fn with_copy(top: io.Folder, file: StoredFile, from: Str, put_in_place: fn() fails io.Error) {
  with_free_path(top, () => {
    vault.duplicate(top, file, from, path)
    top.sync(path)
    put_in_place()
  })
}

// Frees `path` for `work`, and gives its space back if that fails.
pub fn with_free_path(top: io.Folder, work: fn() fails io.Error) {
  top.remove(path, durable: false)
  work() catch failure {
    top.remove(path, durable: false)
    fail failure
  }
}

// Removes what a command that was cut off has left.
pub fn clear(top: io.Folder) {
  if top.exists(path) { top.remove(path, durable: false) }
}
