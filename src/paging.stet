// The rule that keeps an album's page for as long as someone reads it.
part proofs/paging

import ./catalog { Catalog }
import ./history { Commit, OldPage, Page }
import ./names { Name }

// What a file in records/ can be for.
pub type PageUse = current(album: Name) | kept(OldPage) | deleted

pub spec fn is_used(catalog: Catalog, id: Int, use: PageUse) -> Bool {
  match use {
    :current(album) => catalog.history.albums.get(album)?.page.id == id
    :kept(kept) => catalog.history.old_pages.has(kept) and kept.page.id == id
    :deleted => catalog.deletions.has(:page(id))
  }
}

// No page has two uses, and a number that hasn't been given out has none. A new catalog meets this,
// and each change to it keeps it.
pub spec fn keeps_pages(catalog: Catalog) -> Bool {
  opaque
  every id: Int, one: PageUse, other: PageUse {
    if is_used(catalog, id, one) and is_used(catalog, id, other) {
      one == other and id < catalog.next_page
    }
  }
}

// Whether a commit's pages each have a number of their own, from the next ones that are free.
pub spec fn are_new(catalog: Catalog, pages: Map<Name, Page?>) -> Bool {
  end = catalog.next_page + pages.count((_, page) => page is not none)
  every album, page in pages {
    if page is some(new) {
      catalog.next_page <= new.id < end
        and every other, its in pages { other == album or its?.id != new.id }
    }
  }
}

// A page that any snapshot reads is not on the list of deletions, and no later commit's page is
// saved over it.
pub proof fn no_visible_page_is_lost(catalog: Catalog, album: Name, snapshot: Commit, page: Page) {
  require keeps_pages(catalog), catalog.history.page_at(album, snapshot) == page
  claim not catalog.deletions.has(:page(page.id)) and page.id < catalog.next_page

  prove is_used(catalog, page.id, :current(album))
    or any kept in catalog.history.old_pages { is_used(catalog, page.id, :kept(kept)) }
  prove not is_used(catalog, page.id, :deleted)
}
