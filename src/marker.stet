// An empty file, last-commit-N, which is the only way to tell that the catalog has been replaced by
// an older one. It follows the catalog, so a crash can leave it behind, but never ahead. The number
// is in its name so that a backup which is copied over the store doesn't overwrite it.
import io
import ./history { Commit }

const prefix: Str = "last-commit-"

fn commit_in(name: Str) -> Commit? { Commit.of(try (try name.strip_prefix(prefix)).to_int()) }

// The highest commit that's marked, or 0 if there's none.
pub fn read(top: io.Folder) -> Commit {
  top.list_names().filter_map(name => commit_in(name)).max() else 0
}

// Leaves just the marker of this commit.
pub fn write(top: io.Folder, commit: Commit) {
  wanted = "{prefix}{commit}"
  markers = top.list_names().filter(name => commit_in(name) is not none)
  if markers.is_empty() { return top.save(wanted, "") }
  for name in markers {
    if name != wanted { top.rename(name, wanted) }
  }
}
