// The records that a catalog leads to, for claims. The catalog only names the pages that hold them,
// so a claim about records is made for every shelf, which is whatever those pages hold.
import ./history { Commit, History, Page }
import ./names { Address, Name }
import ./records { Changes, Record, Records, StoredFile, changed, is_linked, merge }

pub type Shelf = Map<Page, Records>

pub spec fn record_on(shelf: Shelf, page: Page?, address: Address) -> Record? {
  opaque
  if page is some(found) and shelf.get(found) is some(records) {
    records.get(address)
  } else {
    none
  }
}

// The committed record at an address, as of a snapshot.
pub spec fn record_at(
  history: History,
  shelf: Shelf,
  snapshot: Commit,
  address: Address,
) -> Record? {
  record_on(shelf, history.page_at(address.album, snapshot), address)
}

pub spec fn file_at(
  history: History,
  shelf: Shelf,
  snapshot: Commit,
  address: Address,
) -> StoredFile? {
  record_at(history, shelf, snapshot, address)?.file
}

// Whether `pages` are what a commit of these changes saves: the merge has found each record as its
// session saw it, and the page of each album that they're in has the merged records.
pub spec fn are_merged(
  history: History,
  shelf: Shelf,
  changes: Changes,
  pages: Map<Name, Page?>,
) -> Bool {
  every address, change in changes {
    pages.has(address.album) and record_at(history, shelf, history.head, address) == change.before
  }
    and every address: Address {
      if pages.has(address.album) {
        latest = record_at(history, shelf, history.head, address)
        merged = if changes.get(address) is some(change) { change.after } else { latest }
        is_linked(merged, record_on(shelf, pages[address.album], address), history.next_commit())
      }
    }
}

// `committing.merge_and_record` is proved to merge and link its records like this. So its pages are
// merged ones, provided that it reads and saves the records of each album that has a change.
pub proof fn commit_saves_merged_pages(
  history: History,
  shelf: Shelf,
  changes: Changes,
  pages: Map<Name, Page?>,
  latest: Records,
  saved: Records,
) {
  require merge(latest, changes) returns _
  require every address: Address {
    is_linked(changed(latest, changes, address), saved.get(address), history.next_commit())
  }

  require every address, _ in changes { pages.has(address.album) }
  require every address: Address {
    if pages.has(address.album) {
      identical(latest.get(address), record_at(history, shelf, history.head, address))
        and identical(saved.get(address), record_on(shelf, pages[address.album], address))
    }
  }

  claim are_merged(history, shelf, changes, pages)
}
