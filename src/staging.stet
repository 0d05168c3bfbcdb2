// Brings outside files into a session. The store is unlocked during the copy, so that large
// pictures hold nobody up.
import io
import ./catalog { Transfer }
import ./engine { take_turn }
import ./names { Address, Name }
import ./pages
import ./problems { Refusal }
import ./records { Record, Records, StoredFile }
import ./store { Store }
import ./vault

pub data Incoming { picture: Name, source: Path }

pub type Purpose = attach | replace

// Stages all of these files as pictures of the album, or none of them.
pub fn stage(path: Path, session: Name, purpose: Purpose, album: Name, incoming: [Incoming]) {
  addresses = incoming.map(file => Address { album, picture: file.picture })
  first_id = take_turn(path, turn => {
    seen = check(turn, session, purpose, album, addresses)
    changes = turn.catalog.session(session).changes
    new_names =
      Set.of(addresses.filter(address => not seen.has(address) and not changes.has(address)))
    transfer = Transfer {
      first_id: first_free_id(turn, incoming.size),
      count: incoming.size,
      new_names,
    }

    turn.folder.make_folders(vault.folder)
    turn.change(catalog => catalog.start_transfer(session, transfer))
    transfer.first_id
  })

  top = io.Folder.open_to_edit(path)
  var files = List<StoredFile>()
  for index, file in incoming {
    id = first_id + index
    files.push(vault.fill(vault.create(top, id), id, file.source))
  }

  top.sync(vault.folder)
  take_turn(path, turn => {
    // Another command may have changed this session during the copy.
    seen = check(turn, session, purpose, album, addresses)
    turn.change(catalog => {
      catalog.end_transfer(session, first_id)
      for index, address in addresses {
        fields = seen.get(address)?.fields else Map()
        catalog.write(session, address, seen.get(address), Record { fields, file: files[index] })
      }
    })
  })
}

// Fails unless the session may stage files at these addresses. Returns its view of the album.
fn check(
  turn: Store,
  session: Name,
  purpose: Purpose,
  album: Name,
  addresses: [Address],
) -> Records {
  seen = pages.select(turn, session, Address { album })
  var earlier = Set<Address>()
  for address in addresses {
    if not earlier.add(address) { fail Refusal.named_twice(address) }
    if purpose is :replace and not seen.has(address) { fail Refusal.no_record(address) }
  }

  if purpose is :attach { engine.check_names_are_free(turn, session, album, addresses) }
  seen
}

// Passes over any file that the catalog doesn't know of, as after it's restored from a backup.
fn first_free_id(turn: Store, count: Int) -> Int {
  var first = turn.catalog.next_file, id = first
  while id < first + count {
    if turn.folder.exists(vault.path_of(id)) { first = id + 1 }
    id += 1
  }

  first
}
