// Brings outside files into a session. The store is unlocked during the copy, so that large
// pictures hold nobody up.
import io
import ./engine { take_turn }
import ./names { Address, Name }
import ./pages
import ./problems { Refusal }
import ./records { Record, StoredFile }
import ./store { Store }
import ./vault

pub data Incoming { picture: Name, source: Path }

// Adds all of these files to an album, or none of them.
pub fn attach(path: Path, session: Name, album: Name, incoming: [Incoming]) {
  addresses = incoming.map(file => Address { album, picture: file.picture })
  first_id = take_turn(path, turn => {
    check(turn, session, album, addresses)
    turn.folder.make_folders(vault.folder)
    id = first_free_id(turn, incoming.size)
    turn.change(catalog => catalog.start_transfer(session, id, addresses))
    id
  })

  top = io.Folder.open_to_edit(path)
  var files = List<StoredFile>()
  for index, file in incoming {
    id = first_id + index
    files.push(vault.fill(vault.create(top, id), id, file.source))
  }

  top.sync(vault.folder)
  take_turn(path, turn => {
    // Another command may have changed this session during the copy.
    check(turn, session, album, addresses)
    turn.change(catalog => {
      catalog.end_transfer(session, first_id)
      for index, address in addresses {
        catalog.write(session, address, none, Record { file: files[index] })
      }
    })
  })
}

fn check(turn: Store, session: Name, album: Name, addresses: [Address]) {
  _ = pages.record(turn, session, Address { album })
  var earlier = Set<Address>()
  for address in addresses {
    if not earlier.add(address) { fail Refusal.named_twice(address) }
  }

  engine.check_names_are_free(turn, session, album, addresses)
}

// Passes over any file that the catalog doesn't know of, as after it's restored from a backup.
fn first_free_id(turn: Store, count: Int) -> Int {
  var first = turn.catalog.next_file, id = first
  while id < first + count {
    if turn.folder.exists(vault.path_of(id)) { first = id + 1 }
    id += 1
  }

  first
}
