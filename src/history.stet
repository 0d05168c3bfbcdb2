// Which version of each album a snapshot sees, and how long an old page or picture is kept.
import bytes { Bytes }
import ./names { Address, Name }
import ./records { StoredFile }

// Commits are numbered from 1, with a gap where the store has gone back to an older catalog. A
// snapshot is named by the last commit that it includes.
pub type Commit = Int where it >= 0

pub type Digest = [u8; 32]

// A file that holds one version of an album's records. It's never changed once it's committed, so
// a command only has to read and write the albums that it's about.
pub data Page { id: Int, digest: Digest }

// The snapshots from `since` up to, but not including, `until`.
pub data Lifetime { since: Commit, until: Commit }

pub fn Lifetime.covers(self, snapshot: Commit) -> Bool { @since <= snapshot < @until }

pub data CurrentPage { page: Page, since: Commit }
pub data OldPage { album: Name, page: Page, lifetime: Lifetime }

// `address` is the picture's last name. An earlier snapshot may know it by another.
pub data OldFile { address: Address, file: StoredFile, lifetime: Lifetime }

pub type History {
  pub readonly head: Commit = 0,
  pub readonly albums: Map<Name, CurrentPage> = Map(),
  pub readonly old_pages: List<OldPage> = [],
  pub readonly old_files: List<OldFile> = [],
  pub readonly went_back_from: Commit = 0,  // the store's last commit when this last went back
}
  claim every _, current in @albums { current.since <= @head }
  claim every kept in @old_pages { kept.lifetime.until <= @head }

pub History is Bytes

pub fn History.new() -> History { History {} }

pub fn History.has_gone_back(self) -> Bool { @went_back_from > 0 }

// The highest number that a commit is known to have had, whether or not it's in this history.
pub fn History.reached(self) -> Commit { max(@head, @went_back_from) }

pub fn History.next_commit(self) -> Commit { @reached() + 1 }

// Keeps later commits from using this number, or any below it.
pub fn History.go_back_from(edit self, commit: Commit) { @went_back_from = commit }

// Returns none if the snapshot has no such album.
pub fn History.page_at(self, album: Name, snapshot: Commit) -> Page? {
  if @albums.get(album) is some(current) and current.since <= snapshot { return current.page }
  @old_pages.last_where(kept => kept.album == album and kept.lifetime.covers(snapshot))?.page
}

pub fn History.albums_at(self, snapshot: Commit) -> Set<Name> {
  var names = Set<Name>()
  for album, current in @albums {
    if current.since <= snapshot { names.add(album) }
  }

  for kept in @old_pages {
    if kept.lifetime.covers(snapshot) { names.add(kept.album) }
  }

  names
}

pub fn History.old_file_ids(self) -> Set<Int> { Set.of(@old_files.map(kept => kept.file.id)) }

// Whether `kept` is a current page that the next commit replaces or removes, with its lifetime.
pub spec fn History.is_retired(self, kept: OldPage, pages: Map<Name, Page?>) -> Bool {
  pages.has(kept.album)
    and @albums.get(kept.album) is some(current)
    and current.page == kept.page
    and kept.lifetime.since == current.since
    and kept.lifetime.until == @next_commit()
}

// Adds a commit that gives each of these albums a new page, or with none removes it.
// `unlinked` has the pictures that it replaces or removes.
pub fn History.commit(edit self, pages: Map<Name, Page?>, unlinked: [(Address, StoredFile)] = []) {
  // No earlier snapshot notices the commit.
  claim every album: Name, snapshot: Commit {
    if snapshot <= old @head {
      @page_at(album, snapshot) == (old self).page_at(album, snapshot)
    }
  }

  // The new snapshot has the new pages, and every other album as it was.
  claim @head == (old self).next_commit() and @went_back_from == old @went_back_from
  claim every album: Name {
    @page_at(album, @head)
      == if pages.has(album) { pages[album] } else { (old self).page_at(album, old @head) }
  }

  // Each of those pictures is kept from the commit that linked it until this one, and that's all
  // that happens to the old pictures.
  claim every kept: OldFile {
    @old_files.has(kept)
      == ((old @old_files).has(kept)
        or (unlinked.has((kept.address, kept.file))
          and kept.file.since == kept.lifetime.since
          and kept.lifetime.until == @head))
  }

  claim every kept in @old_pages {
    (old @old_pages).has(kept) or (old self).is_retired(kept, pages)
  }

  @head = @next_commit()
  for (address, file) in unlinked {
    since = file.since else panic("only a committed file can be unlinked")
    @old_files.push(OldFile { address, file, lifetime: Lifetime { since, until: @head } })
  }

  for album, replacement in pages {
    invariant every other: Name {
      if _rest.has(other) { @albums.get(other) == (old @albums).get(other) }
    }

    invariant every kept in @old_pages {
      (old @old_pages).has(kept) or (old self).is_retired(kept, pages)
    }

    if @albums.swap_remove(album) is some(current) {
      lifetime = Lifetime { since: current.since, until: @head }
      @old_pages.push(OldPage { album, page: current.page, lifetime })
    }

    if replacement is some(page) { @albums[album] = CurrentPage { page, since: @head } }
  }
}

fn Lifetime.covers_any(self, snapshots: [Commit]) -> Bool {
  snapshots.any(snapshot => @covers(snapshot))
}

// Forgets the old pages that none of these snapshots sees, and returns them to be deleted.
pub fn History.release_pages(edit self, snapshots: [Commit]) -> List<OldPage> {
  claim every snapshot in snapshots {
    every album: Name {
      @page_at(album, snapshot) == (old self).page_at(album, snapshot)
    }
  }

  claim every kept in old @old_pages {
    is_seen = any snapshot in snapshots { kept.lifetime.since <= snapshot < kept.lifetime.until }
    @old_pages.has(kept) == is_seen and result.has(kept) == not is_seen
  }

  claim every released in result { (old @old_pages).has(released) }

  released = @old_pages.filter(kept => not kept.lifetime.covers_any(snapshots))
  @old_pages.retain(kept => kept.lifetime.covers_any(snapshots))
  released
}

// The same, for old pictures.
pub fn History.release_files(edit self, snapshots: [Commit]) -> List<OldFile> {
  claim every kept in old @old_files {
    is_seen = any snapshot in snapshots { kept.lifetime.since <= snapshot < kept.lifetime.until }
    @old_files.has(kept) == is_seen and result.has(kept) == not is_seen
  }

  claim every released in result { (old @old_files).has(released) }

  released = @old_files.filter(kept => not kept.lifetime.covers_any(snapshots))
  @old_files.retain(kept => kept.lifetime.covers_any(snapshots))
  released
}
