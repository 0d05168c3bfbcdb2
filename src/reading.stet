// The commands that copy pictures out of a store. They don't lock it while they copy.
import file_trees
import io
import system { TreeOptions }
import ./display
import ./names { Address, Name }
import ./pages
import ./problems { Damage, Refusal }
import ./records { StoredFile }
import ./store
import ./vault

// Saves one picture at `out`, which is left as it was unless the bytes are the committed ones.
pub fn get(path: Path, viewer: Name?, address: Address, out: Path) {
  if io.is_within(out, path) { fail Refusal.output_in_store }

  // A save would follow such a link, and `is_within` doesn't.
  if io.exists(out) and io.stat(out) is none { fail Refusal.output_dangles }
  (opened, file) = open_picture(path, viewer, address)
  io.save_with(out, add => vault.read(opened, file, add))
}

// The file is opened under the lock, so it stays readable even if a commit then deletes it.
fn open_picture(path: Path, viewer: Name?, address: Address) -> (io.File, StoredFile) {
  turn = store.open_to_read(path)
  file = pages.record(turn, viewer, address).file else fail Refusal.not_a_picture(address)
  (vault.open(turn.folder, file), file)
}

// Makes the folder `out`, whole or not at all, with an album's records and pictures as the session
// sees them. The session is what keeps the files in the vault meanwhile.
pub fn export(path: Path, session: Name, album: Name, out: Path) {
  if io.is_within(out, path) { fail Refusal.output_in_store }
  if io.exists(out) { fail Refusal.output_exists }
  records = pages.select(store.open_to_read(path), session, Address { album })
  top = io.Folder.open_to_read(path)
  options = TreeOptions {
    max_total_bytes: Size.largest(),
    max_entries: Size.largest(),
    allow_control_chars: true,  // A name may have those outside ASCII.
    mode: 0o666,
  }

  file_trees.save_tree_with(out, options, tree => {
    tree.add_file("records.jsonl", add => add(display.json_lines(records)))
    tree.add_folder("pictures")
    for address, record in records {
      (some(picture), some(file)) = (address.picture, record.file) else continue
      opened = vault.open(top, file) catch Damage(damage) {
        // If the session has let go of the file since, that isn't tampering.
        if pages.record(store.open_to_read(path), session, address).file?.id != file.id {
          fail Refusal.changed_during_export(address)
        }

        fail damage
      }

      tree.add_file("pictures/{picture}", add => vault.read(opened, file, add))
    }
  })
}
