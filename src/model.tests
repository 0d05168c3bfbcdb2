// Runs random commands from three sessions on the real program and on a plain model of the spec, in
// which each session has a whole copy of the store. The model calls nothing of the program's.
import random { Rng }
import server/scenarios { write_file }
import ./studio { contents_of, files_in, ok, photos, picture, with_album }

with scenarios

type Who = ann | bob | cy

type Album = smith | jones

table Picture | album: Str | file: Str {
  smith_a     | "smith"    | "a.jpg"
  smith_c     | "smith"    | "c.jpg"
  jones_a     | "jones"    | "a.jpg"
}

type Action =
  | create(Album)
  | retitle(Album)
  | remove_album(Album)
  | attach(Picture)
  | replace(Picture)
  | caption(Picture)
  | remove(Picture)
  | commit
  | abort

data Step { who: Who, action: Action, then_commits: Bool }

// No two pictures in a run have the same contents.
data Row { note: Text? = none, contents: Text? = none }

type Rows = Map<Text, Row>

data Workspace { began: Int, snapshot: Rows, rows: Rows, written: Set<Text> = Set() }

data Model {
  rows: Rows,
  commits: Int = 0,
  last_written: Map<Text, Int> = Map(),
  workspaces: Map<Text, Workspace> = Map(),
}

const done = 0
const refused = 1
const conflict = 3

fn Model.write(edit self, who: Str, key: Str, take row: Row?) -> ignorable Int {
  edit mine = @workspaces[who]
  mine.written.add(key)
  if row is some(value) { mine.rows[key] = value } else { mine.rows.swap_remove(key) }
  if not mine.rows.has(key) and not mine.snapshot.has(key) { mine.written.swap_remove(key) }
  done
}

fn Model.add(edit self, who: Str, key: Str, take row: Row) -> Int {
  if @workspaces[who].rows.has(key) { return refused }
  is_taken = @rows.has(key)
    or @workspaces.any((_, other) => other.rows.has(key) and not other.snapshot.has(key))
  if is_taken and not @workspaces[who].snapshot.has(key) { return refused }
  @write(who, key, row)
}

fn Model.change(edit self, who: Str, key: Str, note: Text?, contents: Text?) -> Int {
  row = copy @workspaces[who].rows.get(key) else return refused
  @write(who, key, Row { note: note else row.note, contents: contents else row.contents })
}

fn Model.remove(edit self, who: Str, key: Str) -> Int {
  if not @workspaces[who].rows.has(key) { return refused }
  for other in @workspaces[who].rows.keys() {
    if other == key or other.starts_with("{key}/") { @write(who, other, none) }
  }

  done
}

fn Model.commit(edit self, who: Str) -> Int {
  mine = @workspaces.swap_remove(who) else panic("every step begins its session")
  var next = copy @rows
  for key in mine.written {
    is_newer = (@last_written.get(key) else 0) > mine.began
    if is_newer and (mine.snapshot.has(key) or @rows.has(key)) { return conflict }
    if mine.rows.get(key) is some(row) { next[key] = row } else { next.swap_remove(key) }
  }

  if next.any((key, _) => not next.has(key.cut('/').0)) { return conflict }
  @rows = next
  @commits += 1
  for key in mine.written { @last_written[key] = @commits }
  done
}

// Takes the step in the model. Returns its command, and the exit code that it should have.
fn Model.step(edit self, who: Str, action: Action, fresh: Text) -> (Text, Int) {
  match action {
    :create(album) => ("create {who} {album.name}", @add(who, album.name, Row {}))
    :retitle(album) =>
      ("set {who} {album.name} note {fresh}", @change(who, album.name, fresh, none))
    :remove_album(album) => ("remove {who} {album.name}", @remove(who, album.name))
    :attach(it) => {
      has_album = @workspaces[who].rows.has(it.album)
      code = if has_album { @add(who, it.key(), Row { contents: fresh }) } else { refused }
      ("attach {who} {it.album} card/new --as {it.file}", code)
    }
    :replace(it) =>
      ("replace {who} {it.album} card/new --as {it.file}", @change(who, it.key(), none, fresh))
    :caption(it) => ("set {who} {it.key()} note {fresh}", @change(who, it.key(), fresh, none))
    :remove(it) => ("remove {who} {it.key()}", @remove(who, it.key()))
    :commit => ("commit {who}", @commit(who))
    :abort => {
      @workspaces.swap_remove(who)
      ("abort {who}", done)
    }
  }
}

fn Picture.key(self) -> Text { "{@album}/{@file}" }

// `viewer` is the option that names the session, if there is one.
fn expect_view(rows: Rows, viewer: Str) {
  albums = rows.keys().filter(key => not key.has('/')).sorted()
  expect ok("list {viewer}").lines() == albums.map(album => album[..])
  lines = albums.flat_map(album => ok("show {album} {viewer}").lines().map(line => Text(line)))
  expect lines.size == rows.size
  for key, row in rows {
    fields = if row.note is some(note) { "\"note\":\"{note}\"" } else { "" }
    expect lines.any(line => line.starts_with("\{\"record\":\"{key}\",\"fields\":\{{fields}}"))
    if row.contents is some(contents) { expect picture("{key} {viewer}") == contents }
  }
}

// The vault has each picture that someone can see, and no other. pictures/ has the committed ones.
fn Model.expect_files(self) {
  var needed = Set.of(@rows.filter_map((_, row) => row.contents))
  for _, mine in @workspaces {
    needed.extend(mine.snapshot.filter_map((_, row) => row.contents))
    needed.extend(mine.rows.filter_map((_, row) => row.contents))
  }

  stored = files_in("studio/vault").filter_map(name => contents_of("studio/vault/{name}"))
  expect stored.sorted() == needed.keys().sorted()

  published = @rows.keys().filter(key => key.has('/')).sorted()
  expect files_in("studio/pictures") == published
  for key in published {
    expect contents_of("studio/pictures/{key}") == @rows[key].contents
  }
}

fn Model.play(edit self, who: Str, action: Action, fresh: Text) {
  if not @workspaces.has(who) {
    ok("begin {who}")
    @workspaces[who] = Workspace { began: @commits, snapshot: @rows, rows: @rows }
  }

  write_file("card/new", fresh)
  (command, exit_code) = @step(who, action, fresh)
  outcome = photos(command)
  expect (command, outcome.exit_code) == (command, exit_code)
  expect outcome.stderr.is_empty() == (exit_code == done)
  @expect_files()
}

fn expect_agreement(steps: [Step]) {
  with_album(() => {
    var model = Model {
      rows: Map.of_pairs([
        ("smith", Row {}),
        ("smith/a.jpg", Row { contents: "first a" }),
        ("smith/b.jpg", Row { contents: "first b" }),
      ]),
    }

    for index, step in steps {
      model.play(step.who.name, step.action, "v{index}")
      if step.then_commits and model.workspaces.has(step.who.name) {
        model.play(step.who.name, :commit, "")
      }

      if index % 20 == 19 { model.expect_views() }
    }

    model.expect_views()
    expect ok("recover") == ""
  })
}

fn Model.expect_views(self) {
  expect_view(@rows, "")
  for who, mine in @workspaces { expect_view(mine.rows, "-s {who}") }
}

type Steps = List<Step> where it.size <= 16

test "the program agrees with a model in which every session has its own copy" (steps: Steps) {
  set_time_limit(120s)
  expect_agreement(steps)
}

fn pick<T: Copy>(edit rng: Rng, choices: [T]) -> T { rng.choice(choices) else panic("no choice") }

// Most steps add or change something, so that a long run doesn't spend its time on an empty store.
// Cy seldom ends a session, and so holds a snapshot across many commits.
fn random_step(edit rng: Rng) -> Step {
  who = pick(edit rng, [Who.ann, :ann, :bob, :bob, :cy])
  (album, it) = (pick(edit rng, Album.all), pick(edit rng, Picture.all))
  action: Action = match rng.below(20) {
    0..=1 => :create(album)
    2 => :retitle(album)
    3 => :remove_album(album)
    4..=8 => :attach(it)
    9..=13 => :replace(it)
    14..=15 => :caption(it)
    16..=17 => :remove(it)
    18 => :commit
    else => :abort
  }

  Step { who, action, then_commits: who is not :cy and rng.chance(0.5) }
}

test "the program agrees with that model over a long run" (seed: u64) {
  set_time_limit(120s)
  var rng = random.new(seed), steps = List<Step>()
  for _ in 0..120 { steps.push(random_step(edit rng)) }
  expect_agreement(steps)
}
