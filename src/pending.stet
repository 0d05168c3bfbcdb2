// Carries out the catalog's list of pending actions. Each can be repeated, and leaves the list only
// once its effect is durable, so a crash at any point just leaves work for the next command.
import io
import ./catalog { Deletion, Transfer }
import ./drafts
import ./findings { Finding }
import ./gallery
import ./names { Address, Name }
import ./pages
import ./store { Store }
import ./vault { Verified }

// Does every action that it can. One that fails stays on the list, and doesn't hold up the others.
pub fn settle(edit turn: Store, verified: Verified = Verified()) -> List<Finding> {
  var findings = List<Finding>()
  drafts.sweep(turn, edit findings)
  turn.mark_last_commit() catch e { findings.push(:stuck(e)) }
  canceled = cancel_dead_transfers(turn, edit findings)
  published = publish_all(turn, verified, edit findings)
  deleted = delete_all(turn, edit findings)
  if canceled.is_empty() and published.is_empty() and deleted.is_empty() { return findings }
  turn.change(catalog => {
    for (session, first_id) in canceled { catalog.end_transfer(session, first_id) }
    catalog.finish(published, deleted)
  }) catch e {
    findings.push(:stuck(e))
  }

  findings
}

// Returns the session and the first id of each transfer whose files are now gone.
fn cancel_dead_transfers(turn: Store, edit findings: List<Finding>) -> List<(Name, Int)> {
  var canceled = List<(Name, Int)>()
  for name, session in turn.catalog.sessions {
    for transfer in session.transfers {
      is_canceled = cancel_if_dead(turn.folder, transfer, edit findings) catch e {
        findings.push(:stuck(e))
        continue
      }

      if is_canceled {
        canceled.push((name, transfer.first_id))
        findings.push(:canceled(name))
      }
    }
  }

  canceled
}

// The files go before the catalog is saved, since they may be what has filled the disk.
fn cancel_if_dead(top: io.Folder, transfer: Transfer, edit findings: List<Finding>) -> Bool {
  if vault.is_locked(top, transfer.first_id) { return false }
  for index in 0..transfer.count {
    gallery.discard(top, vault.path_of(transfer.first_id + index), edit findings)
  }

  top.sync(vault.folder)
  true
}

// Returns the addresses that are done, or never can be.
fn publish_all(turn: Store, verified: Verified, edit findings: List<Finding>) -> Set<Address> {
  // A name in pictures/ isn't changed until the old versions behind it have had their rescue.
  claim before gallery.publish(address: changed) { gallery.rescue(address: changed) returned _ }

  if turn.catalog.publications.is_empty() { return Set() }
  kept = Set.of(turn.catalog.history.old_files.map(old_file => old_file.file.id))

  // An earlier command may have died between a rescue and its sync.
  if not kept.is_empty() {
    turn.folder.sync_all([vault.folder]) catch e {
      findings.push(:stuck(e))
      return Set()
    }
  }

  var published = Set<Address>(), updated = List<Address>()
  for address, publication in turn.catalog.publications {
    is_updated = {
      gallery.rescue(turn.folder, address, publication, kept, verified, edit findings)
      gallery.publish(turn.folder, address, publication, verified, edit findings)
    } catch e {
      findings.push(:stuck(e))
      continue
    }

    published.add(address)
    if is_updated { updated.push(address) }
  }

  if published.is_empty() { return published }
  gallery.sync(turn.folder, published) catch e {
    findings.push(:stuck(e))
    return Set()
  }

  for address in updated { findings.push(:published(address)) }
  published
}

pub fn path_of(deletion: Deletion) -> Text {
  match deletion {
    :page(id) => pages.path_of(id)
    :file(id) => vault.path_of(id)
  }
}

// Returns the deletions that are done.
fn delete_all(turn: Store, edit findings: List<Finding>) -> Set<Deletion> {
  claim before gallery.discard(_, path, _) {
    any listed in turn.catalog.deletions { path == path_of(listed) }
  }

  claim never uses files except [gallery.discard, io.Folder.sync_all]

  var deleted = Set<Deletion>()
  for deletion in turn.catalog.deletions {
    gallery.discard(turn.folder, path_of(deletion), edit findings) catch e {
      findings.push(:stuck(e))
      continue
    }

    deleted.add(deletion)
  }

  if deleted.is_empty() { return deleted }
  turn.folder.sync_all([pages.folder, vault.folder]) catch e {
    findings.push(:stuck(e))
    return Set()
  }

  for deletion in deleted { findings.push(:deleted(path_of(deletion))) }
  deleted
}
