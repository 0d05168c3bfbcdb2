// The recover command: finishes or cancels what's pending, and looks for tampering.
import file_trees
import io
import ./findings { Finding }
import ./gallery
import ./inventory
import ./pages
import ./pending
import ./store { Store }
import ./vault

pub fn recover(path: Path, aborts_sessions: Bool) -> List<Finding> {
  var turn = store.open_to_write(path)
  var findings = earlier_finds(turn.folder)
  findings.append(pending.settle(edit turn))
  if aborts_sessions { abort_sessions(edit turn, edit findings) }
  remove_drafts(turn, edit findings)

  stock = inventory.take_stock(turn)
  for damage in stock.damaged_pages { findings.push(:damaged(damage)) }
  for stray in stock.strays(turn) { findings.push(:stray(stray)) }
  findings
}

// found/ is the lasting report of what was set aside, even if the command that did it then died.
fn earlier_finds(top: io.Folder) -> List<Finding> {
  if top.stat(gallery.found_folder)?.kind != :folder { return [] }
  entries = top.walk(gallery.found_folder, _ => true)
  files = entries.filter(entry => entry.stat.kind is not :folder)
  files.map(entry => Finding.in_found("{gallery.found_folder}/{entry.name}"))
}

// Leaves a session that a living command is copying files for.
fn abort_sessions(edit turn: Store, edit findings: List<Finding>) {
  idle = turn.catalog.sessions.filter((_, session) => session.transfers.is_empty()).keys().sorted()
  if idle.is_empty() { return }
  turn.change(catalog => for name in idle { catalog.abort(name) })
  for name in idle { findings.push(:aborted(name)) }
  findings.append(pending.settle(edit turn))
}

// Removes what a command was writing when it died, and the catalog never came to refer to.
fn remove_drafts(turn: Store, edit findings: List<Finding>) {
  var drafts = List<Text>()
  if vault.look(turn.folder, gallery.draft_path) is not none { drafts.push(gallery.draft_path) }
  for folder in ["", pages.folder, vault.folder] {
    if turn.folder.stat(folder)?.kind != :folder { continue }
    for name in turn.folder.list_names(folder) {
      if file_trees.is_unfinished(name) { drafts.push("{folder}/{name}".trim_prefix("/")) }
    }
  }

  // A commit writes its pages in order. The last goes first, so that a crash here leaves no gap.
  var end = turn.catalog.next_page
  while vault.look(turn.folder, pages.path_of(end)) is not none { end += 1 }
  for id in reverse turn.catalog.next_page..end { drafts.push(pages.path_of(id)) }

  for draft in drafts {
    turn.folder.remove(draft)
    findings.push(:discarded(draft))
  }
}
