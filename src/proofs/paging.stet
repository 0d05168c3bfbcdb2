// Lemmas for paging.stet. Each takes a catalog before and after one kind of change.
part of paging

// For a change that makes no new page, though it may let go of old ones.
pub proof fn after_no_commit(was: Catalog, now: Catalog) {
  require identical(now.history.albums, was.history.albums), now.next_page >= was.next_page
  require every kept in now.history.old_pages { was.history.old_pages.has(kept) }
  require every id: Int {
    if now.deletions.has(:page(id)) and not was.deletions.has(:page(id)) {
      any kept in was.history.old_pages {
        kept.page.id == id and not now.history.old_pages.has(kept)
      }
    }
  }

  claim if keeps_pages(was) { keeps_pages(now) } by {
    prove every kept in was.history.old_pages { is_used(was, kept.page.id, :kept(kept)) }

    // The only new use that a page can get is to be deleted, and it has then lost its other one.
    prove every id: Int, use: PageUse {
      if is_used(now, id, use) and not is_used(was, id, use) {
        use is :deleted
          and any lost: PageUse { is_used(was, id, lost) and not is_used(now, id, lost) }
      }
    }
  }
}

pub proof fn after_commit(was: Catalog, now: Catalog, pages: Map<Name, Page?>) {
  require now.deletions == was.deletions
  require now.next_page == was.next_page + pages.count((_, page) => page is not none)
  require every album: Name {
    now.history.albums.get(album)?.page
      == if pages.has(album) { pages[album] } else { was.history.albums.get(album)?.page }
  }

  require every kept in now.history.old_pages {
    was.history.old_pages.has(kept) or was.history.is_retired(kept, pages)
  }

  claim if keeps_pages(was) and are_new(was, pages) { keeps_pages(now) } by {
    prove every id: Int, use: PageUse {
      if is_used(now, id, use) and not is_used(was, id, use) {
        match use {
          :current(album) =>
            pages.has(album) and pages[album]?.id == id and was.next_page <= id < now.next_page
          :kept(kept) =>
            was.history.is_retired(kept, pages) and is_used(was, id, :current(kept.album))
          :deleted => false
        }
      }
    }
  }
}
