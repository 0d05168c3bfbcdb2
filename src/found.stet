// found/N/PATH, which keeps what someone else has put in the engine's way at PATH, so that clearing
// a name destroys nothing of theirs.
import io
import ./findings { Finding }
import ./scratch
import ./vault

const folder: Str = "found"

// Moves what's at `path` to found/.
pub fn set_aside(top: io.Folder, path: Str, edit findings: List<Finding>) {
  destination = make_room(top, path)
  top.rename_new(path, destination)
  findings.push(:set_aside(path, destination))
}

// Copies a file in the vault to found/, and returns the copy's path.
pub fn copy_aside(top: io.Folder, path: Str) -> Text {
  destination = make_room(top, path)
  scratch.with_free_path(top, () => {
    top.copy_file(path, scratch.path)
    top.rename_new(scratch.path, destination)
  })

  destination
}

// Sets aside anything but a folder at `path`.
pub fn make_way_for_folder(top: io.Folder, path: Str, edit findings: List<Finding>) {
  if top.stat(path) is some(stat) and stat.kind is not :folder {
    set_aside(top, path, edit findings)
  }
}

// Removes one of the engine's files, which is durable once its folder is synced. It makes only
// regular ones, so anything else is set aside. Returns whether it removed a file.
pub fn remove_or_set_aside(
  top: io.Folder,
  path: Str,
  edit findings: List<Finding>,
) -> ignorable Bool {
  claim before io.Folder.remove(_, removed, _) { removed == path }

  stat = vault.look(top, path) else return false
  if stat.kind is not :file {
    set_aside(top, path, edit findings)
    return false
  }

  top.remove(path, durable: false)
  true
}

// Returns found/N/PATH, for the lowest N at which that's free, and makes its folder.
fn make_room(top: io.Folder, path: Str) -> Text {
  var number = 1
  while is_blocked(top, number, path) { number += 1 }

  destination = "{folder}/{number}/{path}"
  top.make_folders(destination.cut_last('/').0)
  destination
}

// Whether `path` is taken below found/N, or something on the way to it isn't a folder that opens.
fn is_blocked(top: io.Folder, number: Int, path: Str) -> Bool {
  var at = "{folder}/{number}"
  {
    for name in path.split('/') {
      if not top.exists(at) { return false }
      _ = top.subfolder(at)
      at.add("/{name}")
    }

    top.exists(at)
  } catch e {
    // If found/ itself is at fault, no other number would do better.
    if not top.list_names(folder).has("{number}") { fail e }
    true
  }
}

// found/ is the lasting report of what was set aside, even if the command that did it then died.
pub fn report(top: io.Folder, edit findings: List<Finding>) {
  report_below(top, folder, edit findings)
}

fn report_below(top: io.Folder, path: Str, edit findings: List<Finding>) {
  names = {
    stat = top.stat(path) else return
    if stat.kind is not :folder {
      return findings.push(if path == folder { :stray(path) } else { :in_found(path) })
    }

    top.list_names(path)
  } catch e {
    return findings.push(:unlisted(e))
  }

  for name in names.sorted() { report_below(top, "{path}/{name}", edit findings) }
}
