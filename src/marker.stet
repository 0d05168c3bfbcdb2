// A file, last-commit-N, which is the only way to tell that the catalog has been replaced by an
// older one. It follows the catalog, so a crash can leave it behind, but never ahead. N never goes
// down, and is in the name so that a backup which is copied over the store doesn't overwrite it.
import codec
import io
import sha256 { Sha256 }
import ./findings { Finding }
import ./found
import ./history { Commit, History }
import ./vault

const prefix: Str = "last-commit-"

// Catalogs with different commits can reach the same number, so the file has the stamps of two.
// They differ only if the store has gone back since this commit. An older build's marker has
// neither, and going back from one of those gives it just `in_use`.
pub data Marker {
  commit: Commit,
  committed: Text? = none,  // of the catalog that this commit saved
  in_use: Text? = none,     // of the catalog that the store has gone on from
}

// The same for two histories just if they have the same pages, and have gone back alike.
fn stamp(history: History) -> Text {
  var hash = Sha256.new()
  hash.add("{history.head} {history.went_back_from}")
  for _, current in history.albums {
    hash.add(u64(current.page.id).be_bytes())
    hash.add(current.page.digest)
  }

  codec.hex(hash.digest())
}

// Whether this history has every marked commit, or else is the one that the store has gone on from.
pub fn Marker.accepts(self, history: History) -> Bool {
  if history.reached() < @commit { return false }

  // Its last commit has yet to be marked.
  if history.reached() > @commit { return true }

  // Where there's no stamp to compare, the number has to do.
  in_use = @in_use else return true
  its = stamp(history)
  if its == in_use { return true }

  // So another catalog has been put in its place. One that has ever gone back lacks a commit. Any
  // other has them all, unless its last was never marked, and that number was then used again.
  if history.has_gone_back() { return false }
  committed = @committed else return true
  its == committed
}

// The marker that takes this one's place when the store goes on from this history.
pub fn Marker.following(self, history: History) -> Marker {
  // A store has no marker until its first commit.
  if history.reached() == 0 { return self }

  // Going back makes no commit, so it leaves the stamp by which the newer catalog is known.
  is_new_commit = history.reached() > @commit
  in_use = stamp(history)
  if history.has_gone_back() and not is_new_commit {
    return Marker { commit: history.reached(), committed: @committed, in_use }
  }

  Marker { commit: history.reached(), committed: in_use, in_use }
}

// No store reaches a number beyond a Size, and one that did would leave none for the next commit.
fn commit_in(name: Str) -> Size? { Size.of(try (try name.strip_prefix(prefix)).to_int()) }

// The highest commit that's marked, or 0 if there's none.
pub fn read(top: io.Folder) -> Marker {
  commit = top.list_names().filter_map(name => commit_in(name)).max()
    else return Marker { commit: 0 }
  path = "{prefix}{commit}"
  if not vault.is_file(top, path) { return Marker { commit } }

  // An older build renames the file, and so leaves the stamps of another commit in it.
  text = top.read(path).utf8_lossy()
  match text.words().list() {
    [number, in_use] if number.to_int() == commit => Marker { commit, in_use }
    [number, in_use, committed] if number.to_int() == commit => Marker { commit, committed, in_use }
    else => Marker { commit }
  }
}

// Leaves just this marker.
pub fn write(top: io.Folder, marker: Marker, edit findings: List<Finding>) {
  wanted = "{prefix}{marker.commit}"
  if not vault.is_file(top, wanted) { found.remove_or_set_aside(top, wanted, edit findings) }
  top.save(wanted, "{marker.commit} {marker.in_use else ""} {marker.committed else ""}\n")
  for name in top.list_names() {
    if name != wanted and commit_in(name) is not none {
      found.remove_or_set_aside(top, name, edit findings)
    }
  }
}
