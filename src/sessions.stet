// An open session: its changes, the names that it holds, and what it remembers of its moves.
import bytes { Bytes }
import ./history { Commit }
import ./names { Address }
import ./older_moves
import ./records { Changes, Move }

// Files that a command is copying into the vault, as the `count` ids from `first_id` on.
pub data Transfer { first_id: Int, count: Int, new_names: Set<Address> }

// Tells apart the sessions that have had one name. It's random, since a counter would go back with
// a catalog that's restored. An older build's sessions have 0.
pub type SessionId = Int

// One transaction, which may span many commands.
//
// In `changes`, a move is just a removal and an addition. So `moved`, `origins` and `trails` each
// answer one question about the moves, which the other two can't.
pub type Session {
  pub readonly snapshot: Commit,
  pub changes: Changes = Map(),
  pub transfers: List<Transfer> = [],

  // When was this name last a FROM or a TO? It has that move's revision. A commit and a copy that's
  // under way use it to tell that the name may now mean another record.
  pub readonly moved: Map<Address, Int> = Map(),

  // What was this record called in the snapshot? A move has to be skipped under both names. This
  // has the pictures that an album took along, but no record that's new or has been removed.
  pub readonly origins: Origins? = none,

  // Which names has this album had, even on the way, and even if it's new or has been removed? A
  // skipped move takes along every change under them.
  pub readonly trails: Trails? = none,

  pub readonly id: SessionId = 0,
}

pub Session is Bytes

// By each record's name now.
pub type Origins = Map<Address, Address>

// By each album's last name. One that takes a removed album's name counts as the same.
pub type Trails = Map<Address, Set<Address>>

// `origins` and `trails` start empty, so none always means that an older build began the session.
pub fn Session.new(snapshot: Commit, id: SessionId) -> Session {
  Session { snapshot, origins: Map(), trails: Map(), id }
}

// A session holds the name of each record that it adds, until it ends or removes that record.
pub fn Session.reserves(self, address: Address) -> Bool {
  (@changes.get(address) is some(change) and change.before is none)
    or @transfers.any(transfer => transfer.new_names.has(address))
}

pub fn Session.reserved_names(self) -> List<Address> {
  var names = @transfers.flat_map(transfer => transfer.new_names.keys())
  for address, change in @changes {
    if change.before is none { names.push(address) }
  }

  names
}

pub fn Session.leave_out(edit self, skipped: Set<Address>) {
  claim records.is_rest(@changes, old @changes, skipped)
  claim identical(self, Session { ..old self, changes: @changes })

  @changes.retain((address, _) => not skipped.has(address))
}

pub fn Session.move(edit self, move: Move, revision: Int) {
  claim move.leads_to(old @changes, @changes, revision)
  claim @snapshot == old @snapshot and identical(@transfers, old @transfers)

  // An older build's session has missed nothing if this is its first move.
  if @moved.is_empty() { (@origins, @trails) = (Map(), Map()) }

  for address in move.named { @moved[address] = revision }
  if edit @origins is some(origins) { origins = origins_after(move, origins, @changes) }
  if edit @trails is some(trails) { trails = trails_after(move, trails) }
  @changes = move.added_to(@changes, revision)
}

// `changes` are those from before the move.
fn origins_after(move: Move, earlier: Origins, changes: Changes) -> Origins {
  // The snapshot's records have left these names, so any that's there now is another.
  vacated = Set.of(earlier.values())
  var origins = earlier.filter((address, _) => not move.records.has(address))
  for to, from in move.old_names {
    if earlier.get(from) is some(origin) {
      origins[to] = origin
    } else if move.before(changes, from) is not none and not vacated.has(from) {
      origins[to] = from
    }
  }

  origins
}

fn trails_after(move: Move, earlier: Trails) -> Trails {
  var trails = earlier.filter((address, _) => not move.records.has(address))
  for to, from in move.old_names {
    if to.picture is not none { continue }
    edit trail = trails.get_or_insert(to, Set())
    trail.extend([from, to])
    if earlier.get(from) is some(names) { trail.add_all(names) }
  }

  trails
}

// A record that's moved and then removed counts as just removed. If its origin stayed, the next
// record to have its name would be taken for it, and be skipped along with the old name.
pub fn Session.note_removal(edit self, address: Address) {
  if edit @origins is some(origins) { origins.swap_remove(address) }
}

// The names that its commit would move an album from or to. One that was only used on the way isn't
// among them.
pub fn Session.moved_albums(self) -> List<Address> {
  claim every address: Address {
    result.has(address)
      == (address.picture is none and @moved.has(address) and @changes.has(address))
  }

  @moved.keys().filter(address => address.picture is none and @changes.has(address))
}

// The name that each moved record has now, and the one that it has in the snapshot.
pub fn Session.moved_records(self) -> List<(Address, Address)> {
  @origins?.map((to, from) => (to, from)) else older_moves.guess_moved_records(self)
}

// The names that each moved album has had.
pub fn Session.album_trails(self) -> List<Set<Address>> {
  @trails?.values() else older_moves.guess_album_trails(self)
}
