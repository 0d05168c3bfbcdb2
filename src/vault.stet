// The files in vault/, each of which holds one version of a picture. A file is written once, and
// keeps its name until it's deleted, so a commit never moves it from under a reader.
import file_details
import io
import sha256 { Sha256 }
import system { FileTime, Stat }
import ./problems { Damage }
import ./records { StoredFile }

pub const folder: Str = "vault"

const read_only_mode = 0o444

pub fn path_of(id: Int) -> Text { "{folder}/{id}" }

pub fn create(top: io.Folder, id: Int) -> io.File {
  top.create_new(path_of(id), replacing: none, mode: read_only_mode)
}

// Whether a living command holds this file's lock, as one does on the first file of its transfer.
pub fn is_locked(top: io.Folder, id: Int) -> Bool {
  if not is_file(top, path_of(id)) { return false }
  file = top.open(path_of(id))
  file.lock(0s, shared: true) catch io.Error { reason: :busy, .. } { return true }
  false
}

// Copies `source` into a file that `create` made, and makes its contents durable.
pub fn fill(target: io.File, id: Int, source: Path) -> StoredFile {
  original = file_details.open_regular_file(source)
  var hash = Sha256.new()
  original.fail_if_changed(() => original.read_with(chunk => {
    target.write_at(hash.size(), chunk)
    hash.add(chunk)
  }))

  target.sync()
  StoredFile { id, size: hash.size(), digest: hash.digest(), modified: target.stat().modified }
}

pub fn open(top: io.Folder, file: StoredFile) -> io.File {
  path = path_of(file.id)
  top.open(path) catch e {
    damage = problems.damage_shown(path, e) else fail e
    fail damage
  }
}

// Passes on the bytes of a file that `open` returned. Only the last of them shows whether they're
// the committed ones, so the caller has to discard them all if this fails.
pub fn read<E>(opened: io.File, file: StoredFile, add: fn([u8]) fails E) {
  var hash = Sha256.new()
  opened.read_with(chunk => {
    hash.add(chunk)
    add(chunk)
  })

  if hash.digest() != file.digest { fail Damage.changed(path_of(file.id)) }
}

// Makes `to` a new, read-only copy of the version at `from`, and fails unless that had the right
// bytes. The caller has to sync the copy, or to remove it if this fails.
pub fn duplicate(top: io.Folder, file: StoredFile, from: Str, to: Str) {
  source = top.open(from)
  mode = file_details.metadata_of(source).mode & read_only_mode
  target = top.create_new(to, replacing: none, mode: mode)
  read(source, file, chunk => target.add(chunk)) catch Damage(_) { fail source.error(:changed) }

  // On a disk that doesn't let us set the time, `recover --quick` just has to read the copy.
  file_details.set_metadata(target, modified: file.modified) catch e {
    if e.reason is not :denied | :unsupported { fail e }
  }
}

// A file at one moment. Unlike its modification time, `changed` can't be put back after an edit.
pub type Stamp { device: Int, inode: Int, size: Int, modified: FileTime, changed: FileTime }

// Returns none unless a regular file is at `path`.
pub fn stamp_of(top: io.Folder, path: Str) -> Stamp? {
  it = try (file_details.metadata_in(top, path) catch io.Error { reason: :link, .. } { none })
  if it.kind is not :file { return none }
  Stamp {
    device: it.device,
    inode: it.inode,
    size: it.size,
    modified: it.modified,
    changed: it.changed,
  }
}

// Whether `check` passes, and nobody has changed or replaced the file at `path` meanwhile.
pub fn passes_unchanged(top: io.Folder, path: Str, check: fn() -> Bool fails io.Error) -> Bool {
  before = stamp_of(top, path) else return false
  check() and stamp_of(top, path) == before
}

// Whether each file that this command has read had a version's bytes, by that version's id. They
// needn't be read again while their stamps are the same.
pub type Verified { verdicts: Map<(Int, Stamp), Bool> }

pub fn Verified.new() -> Verified { Verified { verdicts: Map() } }

// Like `has_bytes_of`, and remembers the answer.
pub fn Verified.check(edit self, top: io.Folder, path: Str, file: StoredFile) -> ignorable Bool {
  stamp = stamp_of(top, path) else return false
  if @verdicts.get((file.id, stamp)) is some(known) { return known }
  verdict = has_bytes_of(top, path, file)
  if stamp_of(top, path) == stamp { @verdicts[(file.id, stamp)] = verdict }
  verdict
}

// Notes that the file with this stamp has the version's bytes, as copying it has just shown.
pub fn Verified.note_intact(edit self, file: StoredFile, stamp: Stamp) {
  @verdicts[(file.id, stamp)] = true
}

// A rename changes a file's stamp, which mustn't cost another read unless more has changed.
pub fn Verified.note_rename(edit self, file: StoredFile, before: Stamp, after: Stamp) {
  if (Stamp { ..before, changed: after.changed }) != after { return }
  @verdicts[(file.id, after)] = @verdicts.get((file.id, before)) else return
}

pub fn is_intact(top: io.Folder, file: StoredFile, verified: Verified = Verified()) -> Bool {
  has_bytes_of(top, path_of(file.id), file, verified)
}

// Whether `path` is a regular file with this version's bytes.
pub fn has_bytes_of(
  top: io.Folder,
  path: Str,
  file: StoredFile,
  verified: Verified = Verified(),
) -> Bool {
  stamp = stamp_of(top, path) else return false
  if stamp.size != file.size { return false }
  if verified.verdicts.get((file.id, stamp)) is some(known) { return known }

  var hash = Sha256.new()
  top.open(path).read_with(chunk => hash.add(chunk))
  hash.digest() == file.digest
}

// Whether `path` is a regular file with this version's size and modification time.
pub fn resembles(top: io.Folder, path: Str, file: StoredFile) -> Bool {
  stat = look(top, path) else return false
  stat.kind is :file and stat.size == file.size and stat.modified == file.modified
}

// Whether the file at `path` has a hard link, through which it could be edited.
pub fn has_other_name(top: io.Folder, path: Str) -> Bool {
  file_details.metadata_in(top, path) is some(it) and it.links > 1
}

pub fn is_same_file(top: io.Folder, path: Str, other: Str) -> Bool {
  look(top, path) is some(one) and look(top, other) is some(two) and one.is_same_file(two)
}

pub fn make_read_only(top: io.Folder, path: Str) {
  mode = file_details.metadata_in(top, path)?.mode else return
  wanted = mode & read_only_mode
  if mode != wanted { file_details.set_metadata(top, path, mode: wanted) }
}

// Returns none if nothing is at `path`. What's behind a symbolic link isn't part of the store.
pub fn look(top: io.Folder, path: Str) -> Stat? {
  top.stat(path) catch io.Error { reason: :link, .. } { none }
}

pub fn is_folder(top: io.Folder, path: Str) -> Bool { look(top, path)?.kind == :folder }

pub fn is_file(top: io.Folder, path: Str) -> Bool { look(top, path)?.kind == :file }
