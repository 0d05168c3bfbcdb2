// Carries out the catalog's list of pending actions. Each can be repeated, and leaves the list only
// once its effect is durable, so a crash at any point just leaves work for the next command.
import io
import ./catalog { Deletion }
import ./findings { Finding }
import ./pages
import ./store { Store }
import ./vault

// Does every action that it can. One that fails stays on the list, and doesn't hold up the others.
pub fn settle(edit turn: Store) -> List<Finding> {
  var findings = List<Finding>()
  deleted = delete_all(turn, edit findings)
  if deleted.is_empty() { return findings }
  turn.change(catalog => catalog.finish_deletions(deleted)) catch e { findings.push(:stuck(e)) }
  findings
}

fn path_of(deletion: Deletion) -> Text {
  match deletion {
    :page(id) => pages.path_of(id)
    :file(id) => vault.path_of(id)
  }
}

// Returns the deletions that are done.
fn delete_all(turn: Store, edit findings: List<Finding>) -> Set<Deletion> {
  var deleted = Set<Deletion>()
  for deletion in turn.catalog.deletions {
    remove_if_there(turn.folder, path_of(deletion)) catch e {
      findings.push(:stuck(e))
      continue
    }

    deleted.add(deletion)
  }

  if deleted.is_empty() { return deleted }
  turn.folder.sync_all([pages.folder, vault.folder]) catch e {
    findings.push(:stuck(e))
    return Set()
  }

  for deletion in deleted { findings.push(:deleted(path_of(deletion))) }
  deleted
}

fn remove_if_there(folder: io.Folder, path: Str) {
  folder.remove(path, durable: false) catch io.Error { reason: :missing, .. } {}
}
