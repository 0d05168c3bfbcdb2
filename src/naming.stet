// Whether a session may give these names to new records.
import file_trees
import ./catalog { Catalog }
import ./gallery
import ./names { Address, Name }
import ./pages
import ./problems { Refusal }
import ./records { Records }
import ./spelling { Spellings }
import ./store { Store }
import ./vault

// Fails unless the session may add records at these addresses. `seen` and `latest` have the records
// of their albums, as the session and the last commit have them.
pub fn check_free(
  catalog: Catalog,
  session: Name,
  seen: Records,
  latest: Records,
  addresses: [Address],
) {
  for address in addresses {
    // An export couldn't write such a name.
    picture = address.picture else continue
    if file_trees.is_unfinished(picture) { fail Refusal.bad_name(picture) }
  }

  open = catalog.session(session)
  for address in addresses {
    if seen.has(address) { fail Refusal.record_exists(address) }

    // To remove a record and add it again is to replace it, and the commit decides who may.
    if open.changes.has(address) { continue }
    if latest.has(address) { fail Refusal.taken_since_snapshot(address) }
    catalog.check_unreserved(session, address)
  }

  // A name that's put back may have a twin from an older build, but not one that took its place.
  put_back = addresses.filter(address => open.changes.has(address))
  added = addresses.filter(address => not open.changes.has(address))
  spelling.check_no_twins(put_back, open.reserved_names())

  // A name that the session has removed is no longer in the way.
  var present = seen.keys() + latest.keys() + albums_of(catalog, session) + albums_of(catalog, none)
  present.retain(address => not records.removes(open.changes, address))
  reserved = catalog.sessions.map((_, holder) => holder.reserved_names()).join([])
  spelling.check_no_twins(added, present + reserved + addresses)
}

pub fn albums_of(catalog: Catalog, viewer: Name?) -> List<Address> {
  catalog.albums(viewer).map(album => Address { album })
}

// A file that's on its way out isn't an outside one, under any spelling that the disk finds it by.
// Nor is a committed picture whose album has been respelled since the session began.
pub fn check_no_outside_files(
  turn: Store,
  catalog: Catalog,
  session: Name,
  new_pictures: [Address],
) {
  taken = new_pictures.filter(address => {
    vault.look(turn.folder, gallery.path_of(address)) is not none
      and not catalog.publications.has(address)
  })

  if taken.is_empty() { return }
  removed = catalog.session(session).changes.filter((_, change) => change.after is none).keys()
  respelled = spelling.twins(taken.map(address => address.owner()), albums_of(catalog, none))
  committed = pages.view_all(turn, none, Set.of(respelled.map(((_, twin)) => twin.album))).keys()
  ours = Spellings.of(removed + catalog.publications.keys() + committed)
  for address in taken {
    if gallery.aliases(turn.folder, address, ours).is_empty() {
      fail Refusal.outside_file(gallery.path_of(address))
    }
  }
}
