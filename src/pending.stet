// Carries out the catalog's list of pending actions. Each can be repeated, and leaves the list only
// once its effect is durable, so a crash at any point just leaves work for the next command.
import io
import ./catalog { NumberedFile, Publication }
import ./drafts
import ./findings { Finding }
import ./found
import ./gallery
import ./names { Address, Name }
import ./pages
import ./preparation { Preparation }
import ./repairs
import ./sessions { Transfer }
import ./spelling { Spellings }
import ./store { Store }
import ./transit
import ./vault

// Does every action that it can. One that fails stays on the list, and doesn't hold up the others.
pub fn settle(edit turn: Store, take prepared: Preparation = Preparation()) -> List<Finding> {
  var findings = List<Finding>()
  drafts.sweep(turn, edit findings)
  turn.mark_last_commit(edit findings) catch e { findings.push(:stuck(e)) }
  canceled = cancel_dead_transfers(turn, edit findings)
  delayed = transit.gather(turn, edit prepared, edit findings)
  ready = remove_old_spellings(edit turn, delayed, prepared, edit findings)
  published = publish_all(turn, moved_first(turn, ready), delayed, prepared, edit findings)
  deleted = delete_all(turn, edit findings)
  if canceled.is_empty() and published.is_empty() and deleted.is_empty() { return findings }
  turn.change(catalog => {
    for (session, first_id) in canceled { catalog.end_transfer(session, first_id) }
    catalog.finish(published, deleted)
  }) catch e {
    findings.push(:stuck(e))
  }

  findings
}

// Returns the session and the first id of each transfer whose files are now gone.
fn cancel_dead_transfers(turn: Store, edit findings: List<Finding>) -> List<(Name, Int)> {
  var canceled = List<(Name, Int)>()
  for name, session in turn.catalog.sessions {
    for transfer in session.transfers {
      is_canceled = cancel_if_dead(turn.folder, transfer, edit findings) catch e {
        findings.push(:stuck(e))
        continue
      }

      if is_canceled {
        canceled.push((name, transfer.first_id))
        findings.push(:canceled(name))
      }
    }
  }

  canceled
}

// The files go before the catalog is saved, since they may be what has filled the disk.
fn cancel_if_dead(top: io.Folder, transfer: Transfer, edit findings: List<Finding>) -> Bool {
  if vault.is_locked(top, transfer.first_id) { return false }
  for index in 0..transfer.count {
    found.remove_or_set_aside(top, vault.path_of(transfer.first_id + index), edit findings)
  }

  top.sync(vault.folder)
  true
}

// On a disk that ignores case, the removal of x.jpg would take X.JPG for an outside file. So it has
// to be done, and be off the list, before X.JPG is published. Returns the names that may go ahead.
fn remove_old_spellings(
  edit turn: Store,
  delayed: Set<Int>,
  prepared: Preparation,
  edit findings: List<Finding>,
) -> List<Address> {
  listed = turn.catalog.publications.keys()
  spellings = Spellings.of(listed)
  removals = listed.filter(address => {
    turn.catalog.publications[address].file is none and spellings.clashes_with(address)
  })

  if removals.is_empty() { return listed }
  removed = publish_all(turn, removals, delayed, prepared, edit findings, spellings)
  if not removed.is_empty() {
    turn.change(catalog => catalog.finish(removed, Set())) catch e { findings.push(:stuck(e)) }
  }

  stuck = Spellings.of(removals.filter(address => turn.catalog.publications.has(address)))
  tried = Set.of(removals)
  listed.filter(address => not tried.has(address) and not stuck.clashes_with(address))
}

// Otherwise a renumbered album's folder could be found empty, and be removed and made again.
fn moved_first(turn: Store, addresses: [Address]) -> List<Address> {
  publications = turn.catalog.publications
  leaving = Set.of(publications.map((_, it) => it.replaces.map(file => file.id)).join([]))
  addresses.sorted_by(at => not (publications[at].file is some(file) and leaving.has(file.id)))
}

// The address's publication, which also replaces any version that's there under another spelling.
fn publication_at(turn: Store, address: Address, spellings: Spellings) -> Publication {
  var publication = copy turn.catalog.publications[address]
  for alias in gallery.aliases(turn.folder, address, spellings) {
    publication.replaces.extend(turn.catalog.publications[alias].replaces)
  }

  publication
}

// Returns the addresses that are done, or never can be. It passes over any that has, or is to get,
// one of the `delayed` versions.
fn publish_all(
  turn: Store,
  addresses: [Address],
  delayed: Set<Int>,
  prepared: Preparation,
  edit findings: List<Finding>,
  spellings: Spellings = Spellings.of([]),
) -> Set<Address> {
  // A name in pictures/ isn't changed until the old versions behind it have had their rescue.
  claim before gallery.publish(address: changed) { repairs.rescue(address: changed) returned _ }

  if addresses.is_empty() { return Set() }
  kept = turn.catalog.history.old_file_ids()

  // An earlier command may have died between a rescue and its sync.
  if not kept.is_empty() {
    turn.folder.sync_all([vault.folder]) catch e {
      findings.push(:stuck(e))
      return Set()
    }
  }

  var published = Set<Address>(), updated = List<Address>()
  for address in addresses {
    is_updated = {
      publication = publication_at(turn, address, spellings)
      if publication.versions().any(file => delayed.has(file.id)) { continue }
      repairs.rescue(turn.folder, address, publication, kept, prepared.verified, edit findings)
      gallery.publish(turn.folder, address, publication, prepared, edit findings)
    } catch e {
      findings.push(:stuck(e))
      continue
    }

    published.add(address)
    if is_updated { updated.push(address) }
  }

  if published.is_empty() { return published }
  {
    gallery.respell_folders(turn.folder, updated, turn.catalog.history)
    gallery.sync(turn.folder, published)
  } catch e {
    findings.push(:stuck(e))
    return Set()
  }

  for address in updated { findings.push(:published(address)) }
  published
}

pub fn path_of(file: NumberedFile) -> Text {
  match file {
    :page(id) => pages.path_of(id)
    :file(id) => vault.path_of(id)
  }
}

// Returns the deletions that are done, and those whose files are to stay.
fn delete_all(turn: Store, edit findings: List<Finding>) -> Set<NumberedFile> {
  claim before found.remove_or_set_aside(_, path, _) {
    any listed in turn.catalog.deletions {
      path == path_of(listed) and not turn.catalog.spared.has(listed)
    }
  }

  claim never uses files except [found.remove_or_set_aside, io.Folder.sync_all]

  spared = Set.of(turn.catalog.deletions.filter(deletion => turn.catalog.spared.has(deletion)))
  var deleted = Set<NumberedFile>()
  for deletion in turn.catalog.deletions {
    if spared.has(deletion) { continue }
    found.remove_or_set_aside(turn.folder, path_of(deletion), edit findings) catch e {
      findings.push(:stuck(e))
      continue
    }

    deleted.add(deletion)
  }

  if deleted.is_empty() { return spared }
  turn.folder.sync_all([pages.folder, vault.folder]) catch e {
    findings.push(:stuck(e))
    return spared
  }

  for deletion in deleted { findings.push(:deleted(path_of(deletion))) }
  deleted.union(spared)
}
