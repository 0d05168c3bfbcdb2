// The move command, which gives records new names in a session. It touches no picture's file.
import ./names { Address, Name }
import ./naming
import ./pages
import ./problems { Refusal }
import ./records { Move, Records }
import ./store { Store }

// Both are albums, or both are pictures.
pub data Pair { from: Address, to: Address }

// Moves all of the pairs at once, or none of them.
pub fn move(edit turn: Store, session: Name, pairs: [Pair]) {
  albums = Set.of(pairs.flat_map(pair => [pair.from.album, pair.to.album]))
  seen = pages.view_all(turn, session, albums)
  check_pairs(seen, pairs)

  planned = plan(seen, pairs.filter(pair => pair.from != pair.to))
  if planned.old_names.is_empty() { return }
  check_new_names(turn, session, seen, planned)
  turn.change(catalog => catalog.move(session, planned))
}

fn check_pairs(seen: Records, pairs: [Pair]) {
  var sources = Set<Address>(), targets = Set<Address>()
  for pair in pairs {
    if not seen.has(pair.from) { fail Refusal.no_record(pair.from) }
    if not sources.add(pair.from) { fail Refusal.moved_twice(pair.from) }
    if not targets.add(pair.to) { fail Refusal.moved_to_twice(pair.to) }
    if pair.to.picture is not none and not seen.has(pair.to.owner()) {
      fail Refusal.no_record(pair.to.owner())
    }
  }
}

// An album takes its pictures along.
fn plan(seen: Records, pairs: [Pair]) -> Move {
  targets = Map.of(pairs, pair => (pair.from, pair.to))
  var planned = Move { named: pairs.flat_map(pair => [pair.from, pair.to]) }
  for from, record in seen {
    target = targets.get(from) else targets.get(from.owner()) else continue
    planned.old_names[Address { ..target, picture: target.picture else from.picture }] = from
    planned.records[from] = record
  }

  planned
}

// Fails if `attach` or `create` would refuse a new name, once the old ones were removed.
fn check_new_names(turn: Store, session: Name, take seen: Records, planned: Move) {
  var emptied = copy turn.catalog
  for from, record in planned.records {
    emptied.write(session, from, record, none)
    seen.swap_remove(from)
  }

  targets = planned.old_names.keys()
  latest = pages.view_all(turn, none, Set.of(targets.map(to => to.album)))
  naming.check_free(emptied, session, seen, latest, targets)

  changes = emptied.session(session).changes
  new_pictures = targets.filter(to => to.picture is not none and not changes.has(to))
  naming.check_no_outside_files(turn, emptied, session, new_pictures)
}
