// Random runs of commits, in which any earlier catalog may be put back at any time.
import random { Rng }
import server/scenarios { read_file_bytes, write_file }
import ./studio { contents_of, files_in, ok, photos, with_album }

with scenarios

const albums: List<Text> = ["smith", "jones", "brown"]

// The files in a folder of the store, by their paths.
type Files = Map<Text, List<u8>>

fn files_below(folder: Str) -> Files {
  paths = files_in("studio/{folder}").map(name => "studio/{folder}/{name}")
  Map.of(paths, path => (path, read_file_bytes(path) else panic("it was just listed")))
}

// A page that a commit wrote, and the contents of its pictures. No two pictures are alike.
data Written { commit: Int, page: List<u8>, pictures: List<Text> }

// Which commits a catalog has, and how many had been made when it or its forerunner went back.
data Timeline { commits: Set<Int> = Set(), went_back_after: Int = 0 }

data Backup { catalog: List<u8>, timeline: Timeline, records: Files, vault: Files }

data Past {
  commits: Int = 0,
  written: Map<Text, Written> = Map(),  // the last at each path
  backups: List<Backup> = [],
  now: Timeline = Timeline {},
}

fn Past.back_up(edit self) {
  catalog = read_file_bytes("studio/catalog") else panic("a store has one")
  (records, vault) = (files_below("records"), files_below("vault"))
  @backups.push(Backup { catalog, timeline: @now, records, vault })
}

// The pages of the commits that the catalog lacks, and their pictures, if they're still in the
// store.
fn Past.lacked(self) -> Set<(Text, Int)> {
  pages = files_below("records")
  paths = files_in("studio").filter(path => path.contains("vault/"))
  stored = paths.filter_map(path => contents_of("studio/{path}"))
  var left = Set<(Text, Int)>()
  for path, it in @written {
    if @now.commits.has(it.commit) or pages.get(path) != it.page { continue }
    left.add((path, it.commit))
    for contents in it.pictures {
      if stored.has(contents) { left.add((contents, it.commit)) }
    }
  }

  left
}

fn Past.expect_kept(self, before: Set<(Text, Int)>) {
  expect before.difference(@lacked()).keys() == []
}

fn last_commit() -> Text { ok("status").cut('\n').0 }

// A change may be refused, since the catalog may name a page or a picture that has gone.
fn Past.commit(edit self, edit rng: Rng, fresh: Str) {
  album = rng.choice(albums) else panic("there are three")
  write_file("card/a.jpg", fresh)
  _ = photos("begin s")
  _ = photos("create s {album}")
  _ = photos(match rng.below(6) {
    0..=1 => "attach s {album} card/a.jpg"
    2 => "replace s {album} card/a.jpg"
    3 => "set s {album} title {fresh}"
    4 => "remove s {album}/a.jpg"
    else => "remove s {album}"
  })

  @back_up()
  (earlier, last) = (files_below("records"), last_commit())
  if photos("commit s").exit_code != 0 { ok("abort s") }
  if last_commit() == last { return }

  // The session may have come with a backup, and so have changed another album too.
  for path, page in files_below("records") {
    if earlier.get(path) == page { continue }
    name = albums.first_where(it => page.contains(it)) else panic("a page has its album's name")
    pictures = ["a.jpg", "b.jpg"].filter_map(file => {
      if photos("get {name}/{file} -o got").exit_code == 0 { contents_of("got") } else { none }
    })

    @written[path] = Written { commit: @commits, page, pictures }
  }

  @now.commits.add(@commits)
  @commits += 1
}

// The files that have gone since may be restored too, as NOTES.md advises.
fn Past.put_back(edit self, backup: Backup, restores_files: Bool) {
  write_file("studio/catalog", backup.catalog)
  for files in [backup.records, backup.vault] {
    for path, contents in files {
      if restores_files and read_file_bytes(path) is none { write_file(path, contents) }
    }
  }

  is_older = backup.timeline.commits.size < @commits and backup.timeline != @now
  @now = backup.timeline
  if is_older { @now.went_back_after = @commits }

  lacked = @lacked()
  expect photos("status").exit_code == if is_older { 4 } else { 0 }
  report = photos("recover")
  expect report.stdout.contains("catalog is older than the store") == is_older
  expect report.exit_code == 4 or not is_older
  @expect_kept(lacked)
}

test "each catalog that lacks a commit is noticed, and going on from it keeps that commit's files" (
  seed: u64,
) {
  set_time_limit(120s)
  with_album(() => {
    var rng = random.new(seed), past = Past {}
    for step in 0..24 {
      past.back_up()
      kind = rng.below(10)
      if kind < 3 {
        backup = copy rng.choice(past.backups) else panic("one was just made")
        past.put_back(backup, rng.chance(0.5))
        continue
      }

      lacked = past.lacked()
      match kind {
        3 => _ = photos("begin reader")
        4 => _ = photos("recover --abort-sessions")
        else => past.commit(edit rng, "v{step}")
      }

      past.expect_kept(lacked)
    }
  })
}
