const album = Address { album: "smith" }
const cover = Address { album: "smith", picture: "cover.jpg" }
const cake = Address { album: "smith", picture: "cake.jpg" }

fn captioned(caption: Str) -> Record { Record { fields: Map.of_pairs([("caption", caption)]) } }

fn album_with_cover() -> Records {
  Map.of_pairs([(album, Record {}), (cover, captioned("old"))])
}

fn change_cover(take after: Record?) -> Changes {
  Map.of_pairs([(cover, Change { before: captioned("old"), after })])
}

fn add_cake() -> Changes {
  Map.of_pairs([(cake, Change { before: none, after: Record {} })])
}

test "of two changes to one record, the second conflicts" {
  first: Record? = each(some(captioned("Ann's")), none)
  second: Record? = each(some(captioned("Ann's")), some(captioned("Bob's")), none)
  latest = merge(album_with_cover(), change_cover(first))
  expect latest.get(cover) == first
  expect merge(latest, change_cover(second)) fails Conflict { address } and address == cover
}

test "changes to different pictures of an album both commit" {
  latest = merge(merge(album_with_cover(), change_cover(captioned("new"))), add_cake())
  expect latest == Map.of_pairs([(album, Record {}), (cover, captioned("new")), (cake, Record {})])
}

test "removing an album conflicts with adding to it, in either order" {
  var removal = change_cover(none)
  removal[album] = Change { before: Record {}, after: none }
  (first, second) = each((removal, add_cake()), (add_cake(), removal))
  latest = merge(album_with_cover(), first)
  expect merge(latest, second) fails Conflict { address } and address == album
}
