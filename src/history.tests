fn page(id: Int) -> Page { Page { id, digest: [0; 32] } }

// The album has page 1 in commit 1 and page 2 in commit 2. Commit 3 removes it, and commit 4 makes
// it again.
fn four_commits() -> History {
  var history = History.new()
  versions: [Page?] = [page(1), page(2), none, page(4)]
  for version in versions { history.commit(Map.of_pairs([("smith", version)])) }
  history
}

test "each snapshot sees the album as it was then" {
  history = four_commits()
  (snapshot, expected) = each((0, none), (1, some(1)), (2, some(2)), (3, none), (4, some(4)))
  expect history.page_at("smith", snapshot)?.id == expected
  expect history.albums_at(snapshot).has("smith") == (expected is not none)
}

test "a page that no snapshot sees is released, even while an older one is kept" {
  var history = four_commits()
  expect history.release_pages([1, 3]).map(released => released.page.id) == [2]
  expect history.page_at("smith", 1) == page(1)
  expect history.release_pages([]).map(released => released.page.id) == [1]
  expect history.page_at("smith", 4) == page(4)
}
