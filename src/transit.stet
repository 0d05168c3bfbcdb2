// .moving/N, where a moved picture's copy waits between its old name in pictures/ and its new one.
// All of them leave their old names before any takes a new one, so a swap needs no special order.
// N is the version's id, which lets the next command carry on after a crash.
import io
import ./catalog { Publication }
import ./findings { Finding }
import ./found
import ./gallery
import ./names { Address }
import ./preparation { Preparation }
import ./records { StoredFile }
import ./repairs
import ./store { Store }
import ./vault

pub const folder: Str = ".moving"

fn path_of(id: Int) -> Text { "{folder}/{id}" }

// Versions, by their ids.
data Demand {
  awaited: Map<Int, Address>,  // those that a name in pictures/ is to be given
  needed: Set<Int>,            // those, and the ones that are kept for snapshots
}

// Brings each moved picture here, and offers it in `prepared` as the copy for its new name. Returns
// the versions that it couldn't deal with. Their names mustn't be updated yet, since that could
// delete a last good copy, or give it up for lost.
pub fn gather(turn: Store, edit prepared: Preparation, edit findings: List<Finding>) -> Set<Int> {
  publications = turn.catalog.publications
  var awaited = Map<Int, Address>()
  for address, publication in publications { awaited[publication.file?.id else continue] = address }
  sources = publications.filter((_, it) => it.replaces.any(file => awaited.has(file.id)))
  {
    if sources.is_empty() and not turn.folder.exists(folder) { return Set() }
    demand = Demand {
      awaited,
      needed: Set.of(awaited.keys()).union(turn.catalog.history.old_file_ids()),
    }

    var stuck = resume_all(turn, demand, edit prepared, edit findings)
    var emptied = Set<Address>()
    for address, publication in sources {
      collect(turn.folder, address, publication, demand, edit prepared, edit findings) catch e {
        findings.push(:stuck(e))
        stuck.extend(publication.replaces.map(file => file.id))
        continue
      }

      emptied.add(address)
    }

    gallery.sync(turn.folder, emptied)
    stuck
  } catch e {
    findings.push(:stuck(e))
    Set.of(pending_versions(turn).map(file => file.id))
  }
}

fn pending_versions(turn: Store) -> List<StoredFile> {
  turn.catalog.publications.map((_, publication) => publication.versions()).join([])
}

// Takes the file at an old name if it has a moved version's bytes, and leaves any other.
fn collect(
  top: io.Folder,
  address: Address,
  publication: Publication,
  demand: Demand,
  edit prepared: Preparation,
  edit findings: List<Finding>,
) {
  claim before Preparation.move_copy { repairs.rescue(address: address) returned _ }

  for file in publication.versions() { prepared.verified.check(top, vault.path_of(file.id), file) }
  repairs.rescue(top, address, publication, demand.needed, prepared.verified, edit findings)

  path = gallery.path_of(address)
  for file in publication.replaces {
    if not demand.awaited.has(file.id) or top.exists(path_of(file.id)) { continue }
    if vault.passes_unchanged(top, path, () => prepared.verified.check(top, path, file)) {
      gallery.make_durable_folder(top, folder)
      return prepared.move_copy(top, file, path, path_of(file.id))
    }
  }
}

// Deals with what earlier commands have left here. Returns the versions for which that failed.
fn resume_all(
  turn: Store,
  demand: Demand,
  edit prepared: Preparation,
  edit findings: List<Finding>,
) -> Set<Int> {
  found.make_way_for_folder(turn.folder, folder, edit findings)
  if not turn.folder.exists(folder) { return Set() }

  versions = Map.of(pending_versions(turn), file => (path_of(file.id), file))
  var stuck = Set<Int>()
  for name in turn.folder.list_names(folder) {
    file = versions.get("{folder}/{name}") else {
      found.set_aside(turn.folder, "{folder}/{name}", edit findings)
      continue
    }

    resume(turn.folder, file, demand, edit prepared, edit findings) catch e {
      findings.push(:stuck(e))
      stuck.add(file.id)
    }
  }

  stuck
}

fn resume(
  top: io.Folder,
  file: StoredFile,
  demand: Demand,
  edit prepared: Preparation,
  edit findings: List<Finding>,
) {
  path = path_of(file.id)
  if not vault.passes_unchanged(top, path, () => prepared.verified.check(top, path, file)) {
    return found.set_aside(top, path, edit findings)
  }

  if demand.needed.has(file.id) and not prepared.verified.check(top, vault.path_of(file.id), file) {
    repairs.copy_back(top, path, file, edit findings)
  }

  // On some disks, a rename that's cut off leaves both names, and another would then do nothing.
  if demand.awaited.get(file.id) is some(address)
      and not vault.is_same_file(top, path, gallery.path_of(address)) {
    return prepared.offer_copy(file, path)
  }

  // No name needs it. An earlier command may have died between a rescue and its sync.
  top.sync_all([vault.folder])
  top.remove(path, durable: false)
}
