// The folders, .drafts-N, in which commits make their copies for pictures/ with the store unlocked.
// A living commit holds its folder's lock, and any command that finds one unlocked removes it.
import io
import ./findings { Finding }
import ./store { Store }
import ./vault

const prefix: Str = ".drafts-"

pub type Drafts { pub readonly path: Text, lock: io.Lock }

// `turn` has to be open to write, so that nobody finds the new folder before it's locked.
pub fn open(turn: Store) -> Drafts {
  var number = 1
  while turn.folder.exists("{prefix}{number}") { number += 1 }

  path = "{prefix}{number}"
  turn.folder.make_folders(path)
  Drafts { path, lock: turn.folder.subfolder(path).lock() }
}

// Removes the folders of the commits that have died.
pub fn sweep(turn: Store, edit findings: List<Finding>) {
  names = turn.folder.list_names() catch e { return findings.push(:stuck(e)) }
  for name in names {
    if name.strip_prefix(prefix)?.to_int() is none { continue }
    remove_if_dead(turn.folder, name, edit findings) catch e { findings.push(:stuck(e)) }
  }
}

// A living commit may remove its own folder at any moment.
fn remove_if_dead(top: io.Folder, path: Str, edit findings: List<Finding>) {
  if not vault.is_folder(top, path) { return }
  _lock = top.subfolder(path).lock(0s) catch io.Error { reason: :busy | :missing, .. } { return }
  if not top.exists(path) { return }
  top.remove_tree(path)
  findings.push(:discarded(path))
}
