// The files in records/, each of which holds one version of an album's records.
import bytes { Bytes }
import sha256
import ./history { Commit, Page }
import ./names { Address, Name }
import ./paging { are_new }
import ./problems { Damage, Refusal }
import ./records { Record, Records }
import ./store { Store }

pub const folder: Str = "records"

// `commit` keeps a page from being taken for another catalog's that has its number and its records.
data Contents { records: Records, commit: Commit = 0 }

Contents is Bytes { is_saved = true }

pub fn path_of(id: Int) -> Text { "{folder}/{id}" }

// Returns none unless these are a page's bytes.
pub fn decode(file: [u8]) -> Records? {
  contents = try bytes.try_decode<Contents>(file)
  contents.records
}

pub fn read(turn: Store, page: Page) -> Records {
  path = path_of(page.id)
  file = turn.folder.read(path) catch e {
    damage = problems.damage_shown(path, e) else fail e
    fail damage
  }

  if sha256.sha256(file) != page.digest { fail Damage.changed(path) }
  decode(file) else fail Damage.changed(path)
}

// Saves a new page for each of these albums that has records. Nothing refers to the pages until the
// catalog is saved. If that never happens, the next commit reuses their numbers.
pub fn write(turn: Store, albums: [Name], records: Records) -> Map<Name, Page?> {
  proved require every j in 0..albums.size {
    every i in 0..j { albums[i] != albums[j] }
  }

  claim if succeeds { are_new(turn.catalog, result) }

  empty = Contents { records: Map(), commit: turn.catalog.history.next_commit() }
  var by_album = Map<Name, Contents>()
  for address, record in records {
    by_album.get_or_insert(address.album, empty).records[address] = record
  }

  turn.folder.make_folders(folder)
  var pages = Map<Name, Page?>(), id = turn.catalog.next_page
  for index, album in albums {
    invariant every done, _ in pages { albums[..index].has(done) }
    invariant id == turn.catalog.next_page + pages.count((_, page) => page is not none)
    invariant are_new(turn.catalog, pages)

    pages[album] = none
    file = bytes.encode(by_album.get(album) else continue)
    turn.folder.save(path_of(id), file)
    pages[album] = Page { id, digest: sha256.sha256(file) }
    id += 1
  }

  pages
}

fn read_at(turn: Store, albums: Set<Name>, snapshot: Commit) -> Records {
  var found: Records = Map()
  for album in albums {
    page = turn.catalog.history.page_at(album, snapshot) else continue
    if found.is_empty() {
      found = read(turn, page)
    } else {
      for address, record in take read(turn, page) { found[address] = record }
    }
  }

  found
}

// The albums' records as a session sees them, or with no session as of the last commit.
pub fn view_all(turn: Store, viewer: Name?, albums: Set<Name>) -> Records {
  name = viewer else return read_at(turn, albums, turn.catalog.history.head)
  session = turn.catalog.session(name)
  changes = session.changes.filter((address, _) => albums.has(address.album))
  records.apply(read_at(turn, albums, session.snapshot), changes)
}

pub fn view(turn: Store, viewer: Name?, album: Name) -> Records {
  view_all(turn, viewer, Set.of([album]))
}

pub fn record(turn: Store, viewer: Name?, address: Address) -> Record {
  view(turn, viewer, address.album).get(address) else fail Refusal.no_record(address)
}

// The record at this address, and if it's an album's, those of its pictures too.
pub fn select(turn: Store, viewer: Name?, address: Address) -> Records {
  var selected = view(turn, viewer, address.album)
  if not selected.has(address) { fail Refusal.no_record(address) }
  selected.retain((at, _) => at == address or at.owner() == address)
  selected
}
