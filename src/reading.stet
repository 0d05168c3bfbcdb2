// The commands that copy pictures out of a store. They don't lock it while they copy.
import io
import ./names { Address, Name }
import ./pages
import ./problems { Refusal }
import ./records { StoredFile }
import ./store
import ./vault

// Saves one picture at `out`, which is left as it was unless the bytes are the committed ones.
pub fn get(path: Path, viewer: Name?, address: Address, out: Path) {
  if io.is_within(out, path) { fail Refusal.output_in_store }
  (opened, file) = open_picture(path, viewer, address)
  io.save_with(out, add => vault.read(opened, file, add))
}

// The file is opened under the lock, so it stays readable even if a commit then deletes it.
fn open_picture(path: Path, viewer: Name?, address: Address) -> (io.File, StoredFile) {
  turn = store.open_to_read(path)
  file = pages.record(turn, viewer, address).file else fail Refusal.not_a_picture(address)
  (vault.open(turn.folder, file), file)
}
