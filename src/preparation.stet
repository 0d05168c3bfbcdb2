// What a command has done ahead of time, so that updating a name in pictures/ takes just a rename.
import io
import ./records { StoredFile }
import ./vault { Verified }

pub type Preparation {
  pub verified: Verified,
  copies: Map<Int, Text>,  // the path of each durable copy that's ready, by its version's id
}

pub fn Preparation.new() -> Preparation { Preparation { verified: Verified(), copies: Map() } }

// Copies each of these versions that it can from the vault to the folder `into`.
pub fn Preparation.make_copies(edit self, top: io.Folder, files: [StoredFile], into: Str) {
  var made = Map<Int, Text>()
  for file in files {
    path = "{into}/{file.id}"
    @make_copy(top, file, path) catch io.Error(_) {
      top.remove(path, durable: false)
      continue
    }

    made[file.id] = path
  }

  top.sync_all(made.values())
  for id, path in made { @copies[id] = path }
}

fn Preparation.make_copy(edit self, top: io.Folder, file: StoredFile, path: Str) {
  stored = vault.path_of(file.id)
  original = vault.stamp_of(top, stored)
  vault.duplicate(top, file, stored, path)
  for stamp in [original, vault.stamp_of(top, path)] {
    @verified.note_intact(file, stamp else continue)
  }
}

// Offers a copy that's already there for the version's name in pictures/.
pub fn Preparation.offer_copy(edit self, file: StoredFile, path: Str) { @copies[file.id] = path }

// Renames a copy of the version to a free name, and offers it.
pub fn Preparation.move_copy(edit self, top: io.Folder, file: StoredFile, from: Str, to: Str) {
  earlier = vault.stamp_of(top, from)
  top.rename_new(from, to, durable: false)
  @offer_copy(file, to)
  (some(before), some(after)) = (earlier, vault.stamp_of(top, to)) else return
  @verified.note_rename(file, before, after)
}

// The path of the copy that's ready for pictures/, if that still has the version's bytes.
pub fn Preparation.copy_of(self, top: io.Folder, file: StoredFile) -> Text? {
  path = try @copies.get(file.id)
  if vault.has_bytes_of(top, path, file, @verified) { path } else { none }
}
