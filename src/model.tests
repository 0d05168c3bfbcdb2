// Runs random commands from three sessions on the real program and on a plain model of the spec, in
// which each session has a whole copy of the store. The model calls nothing of the program's.
// Some runs also have an outsider, who changes files in vault/ and pictures/.
import random { Rng }
import server/scenarios { main_host, write_file }
import ./studio {
  contents_of, delete, edit_in_place, edit_keeping_time, files_in, ok, photos, picture, save_over,
  with_album,
}

with scenarios

type Who = ann | bob | cy

table Album     | key: Str {
  smith         | "smith"
  jones         | "jones"
  capital_smith | "SMITH"
}

table Picture     | album: Str | file: Str {
  smith_a         | "smith"    | "a.jpg"
  smith_c         | "smith"    | "c.jpg"
  jones_a         | "jones"    | "a.jpg"
  smith_capital_a | "smith"    | "A.JPG"
  smith_mixed_a   | "smith"    | "a.JPG"
  capital_smith_a | "SMITH"    | "a.jpg"
}

// The records that a long run is about.
data Cast { albums: List<Album>, pictures: List<Picture> }

const distinct = Cast { albums: [:smith, :jones], pictures: [:smith_a, :smith_c, :jones_a] }

const alike = Cast {
  albums: [:smith, :capital_smith],
  pictures: [:smith_a, :smith_capital_a, :smith_mixed_a, :capital_smith_a],
}

type Action =
  | create(Album)
  | retitle(Album)
  | remove_album(Album)
  | attach(Picture)
  | replace(Picture)
  | caption(Picture)
  | remove(Picture)
  | move(Picture, Picture, onward: Picture?)  // The second may move on in the same command.
  | move_album(Album, Album, onward: Album?)
  | commit(skips: Bool)
  | abort

data Step { who: Who, action: Action, then_commits: Bool, then_skips: Bool }

type Meddling = delete | save_over | edit_in_place | edit_keeping_time

type Event =
  | step(Step)
  | in_vault(viewer: Who, Picture, Meddling)  // The outsider changes the version that they see.
  | in_pictures(Picture, Meddling)
  | recover

// No two pictures in a run have the same contents, so the contents name a version.
data Row { note: Text? = none, contents: Text? = none }

type Rows = Map<Text, Row>

data Workspace {
  began: Int,
  snapshot: Rows,
  rows: Rows,
  written: Set<Text> = Set(),
  moved_albums: Set<Text> = Set(),          // the names that it has moved an album from or to
  moved_by_others: Set<Text> = Set(),       // the same, of the commits since it began
  came_from: Map<Text, Text> = Map(),       // the snapshot's key for each row that it has moved
  names_had: Map<Text, Set<Text>> = Map(),  // all that each moved album has had, by its last
}

data Model {
  rows: Rows,
  commits: Int = 0,
  last_written: Map<Text, Int> = Map(),
  last_key: Map<Text, Text>,  // where each version was last committed
  workspaces: Map<Text, Workspace> = Map(),
  shown: Map<Text, Text>,             // the contents of each file in pictures/
  spoiled: Map<Text, Text?> = Map(),  // what the vault has in place of a version, if anything
  found: List<Text> = [],             // the contents of each file in found/
  last_number: Int = 1,               // of the last commit that changed anything
  printed: Text = "",                 // what this command prints
  reports: Int = 0,                   // how many lines about tampering this command prints
}

const done = 0
const refused = 1
const conflict = 3
const tampering = 4

fn Model.write(edit self, who: Str, key: Str, take row: Row?) -> ignorable Int {
  edit mine = @workspaces[who]
  mine.written.add(key)
  if row is some(value) { mine.rows[key] = value } else { mine.rows.swap_remove(key) }
  if not mine.rows.has(key) and not mine.snapshot.has(key) { mine.written.swap_remove(key) }
  if not mine.rows.has(key) { mine.came_from.swap_remove(key) }
  done
}

// Whether two albums, or two pictures of one album, have the same name apart from case.
fn are_alike(key: Str, other: Str) -> Bool {
  key.equals_no_case_ascii(other) and (not key.has('/') or key.cut('/').0 == other.cut('/').0)
}

fn Model.add(edit self, who: Str, key: Str, take row: Row) -> Int {
  mine = @workspaces[who]
  if mine.rows.any((name, _) => are_alike(key, name)) { return refused }
  is_taken = @rows.any((name, _) => are_alike(key, name) and not mine.snapshot.has(name))
    or @shown.has(key)
    or @workspaces.any((_, other) => {
      other.rows.any((name, _) => are_alike(key, name) and not other.snapshot.has(name))
    })

  if is_taken and not mine.snapshot.has(key) { return refused }
  @write(who, key, row)
}

fn Model.change(edit self, who: Str, key: Str, note: Text?, contents: Text?) -> Int {
  row = copy @workspaces[who].rows.get(key) else return refused
  @write(who, key, Row { note: note else row.note, contents: contents else row.contents })
}

fn Model.remove(edit self, who: Str, key: Str) -> Int {
  if not @workspaces[who].rows.has(key) { return refused }
  for other in @workspaces[who].rows.keys() {
    if other == key or other.starts_with("{key}/") { @write(who, other, none) }
  }

  done
}

// Removes each FROM, and then adds each TO as `attach` or `create` would.
fn Model.move(edit self, who: Str, pairs: [(Text, Text)]) -> Int {
  rows = copy @workspaces[who].rows
  for (from, to) in pairs {
    if pairs.count(pair => pair.0 == from) > 1 or pairs.count(pair => pair.1 == to) > 1 {
      return refused
    }

    if not rows.has(from) or (to.has('/') and not rows.has(to.cut('/').0)) { return refused }
  }

  var tried = copy self, sources = Map<Text, Text>()
  for (from, to) in pairs {
    if from == to { continue }
    _ = tried.remove(who, from)
    if not from.has('/') { tried.workspaces[who].moved_albums.extend([from, to]) }
    tried.workspaces[who].names_had.swap_remove(from)
    sources[to] = from
    for key, _ in rows {
      sources["{to}/{key.strip_prefix("{from}/") else continue}"] = key
    }
  }

  for key, source in sources {
    if tried.add(who, key, rows[source]) == refused { return refused }
    if not key.has('/') {
      earlier = @workspaces[who].names_had.get(source)?.keys() else []
      tried.workspaces[who].names_had.get_or_insert(key, Set()).extend(earlier + [source, key])
    }

    tried.workspaces[who].came_from[key] = @workspaces[who].first_key(source) else continue
  }

  self = tried
  done
}

// The key that a row had in the snapshot. One that has taken a removed row's key counts as that
// row.
fn Workspace.first_key(self, key: Text) -> Text? {
  if @came_from.has(key) { return @came_from[key] }
  if @snapshot.has(key) and not @came_from.values().has(key) { key } else { none }
}

fn Model.clashes(self, mine: Workspace, key: Text) -> Bool {
  (@last_written.get(key) else 0) > mine.began and (mine.snapshot.has(key) or @rows.has(key))
}

// The rows that committing just these of a session's changes would leave.
fn Model.rows_after(self, mine: Workspace, kept: Set<Text>) -> Rows {
  var next = copy @rows
  for key in kept {
    if mine.rows.get(key) is some(row) { next[key] = row } else { next.swap_remove(key) }
  }

  next
}

fn Model.conflicts(self, mine: Workspace) -> Bool {
  next = @rows_after(mine, mine.written)
  if mine.written.any(key => @clashes(mine, key)) { return true }
  if next.any((key, _) => not next.has(key.cut('/').0)) { return true }
  moved_albums = mine.moved_albums.intersection(mine.written)
  for (rows, moved) in [(@rows, moved_albums), (mine.rows, mine.moved_by_others)] {
    for key, _ in rows {
      album = key.cut('/').0
      if moved.has(album) and mine.snapshot.has(album) and not mine.snapshot.has(key) {
        return true
      }
    }
  }

  false
}

// Whether a change can't be committed with just those in `kept`.
fn Model.must_skip(self, mine: Workspace, kept: Set<Text>, key: Text) -> Bool {
  (next, skipped) = (@rows_after(mine, kept), mine.written.difference(kept))
  if @clashes(mine, key) { return true }
  if mine.came_from.any(
    (to, from) => [to, from].has(key) and not (kept.has(to) and kept.has(from))
  ) {
    return true
  }

  // A skipped move of an album takes along all that's under its names, or was removed to free one.
  for _, names in mine.names_had {
    albums = mine.written.filter(album => {
      is_removed = @rows.has(album) and not mine.rows.has(album)
      names.any(name => name == album or (is_removed and are_alike(name, album)))
    })

    if albums.has(key.cut('/').0) and albums.any(album => skipped.has(album)) { return true }
  }

  if next.has(key) and next.any((other, _) => are_alike(key, other) and other != key) {
    return not @rows.has(key)
  }

  if not key.has('/') {
    leaves_one = @rows.any((other, _) => other.starts_with("{key}/") and not kept.has(other))
    return leaves_one and (not mine.rows.has(key) or mine.moved_albums.has(key))
  }

  album = Text(key.cut('/').0)
  is_another_album = mine.moved_by_others.has(album) and not kept.has(album)
  next.has(key) and (not next.has(album) or is_another_album)
}

fn Model.commit(edit self, who: Str, skips: Bool) -> Int {
  mine = @workspaces.swap_remove(who) else panic("every step begins its session")
  var kept = copy mine.written
  if @conflicts(mine) {
    if not skips { return conflict }
    while kept.keys().first_where(key => @must_skip(mine, kept, key)) is some(key) {
      kept.swap_remove(key)
    }
  }

  next = @rows_after(mine, kept)
  changed = kept.keys().filter(key => next.get(key)?.contents != @rows.get(key)?.contents)
  (was_current, is_current) = (versions_in(@rows), versions_in(next))

  // Whatever is skipped, no picture that the session has kept is lost or doubled.
  expect was_current.intersection(versions_in(mine.rows)).all(version => is_current.has(version))
  expect is_current.size == next.count((key, _) => key.has('/'))
  if is_current.difference(was_current).any(staged => @spoiled.has(staged)) {
    @workspaces[who] = mine
    return tampering
  }

  earlier = replace(edit @rows, next)
  @commits += 1
  if not kept.is_empty() { @last_number += 1 }
  for key in mine.written.difference(kept).keys().sorted() { @printed += "skipped {key}\n" }
  @printed += "committed {@last_number}\n"
  for key in kept { @last_written[key] = @commits }
  for key, row in @rows { @last_key[row.contents else continue] = key }
  for _, edit other in @workspaces {
    other.moved_by_others.add_all(mine.moved_albums.intersection(kept))
  }

  // A moved picture leaves its old name, which first makes good any damage in the vault.
  for key in changed {
    version = earlier.get(key)?.contents else continue
    if not is_current.has(version) or @shown.get(key) != version { continue }
    @shown.swap_remove(key)
    if @spoiled.has(version) { @restore(version) }
  }

  for key in changed { @publish(key, earlier.get(key)?.contents) }
  done
}

fn versions_in(rows: Rows) -> Set<Text> { Set.of(rows.filter_map((_, row) => row.contents)) }

// Gives a name in pictures/ its committed version. That destroys no outside file, and no last copy
// of a version that someone sees. If that version is lost, the name keeps the one before it.
fn Model.publish(edit self, key: Str, replaced: Text?) {
  if @shown.get(key) is some(there) {
    if replaced != there {
      @set_aside(there)
      @shown.swap_remove(key)
    } else if @needed().has(there) and @spoiled.has(there) {
      @restore(there)
    }
  }

  contents = @rows.get(key)?.contents else {
    @shown.swap_remove(key)
    return
  }

  if @spoiled.has(contents) { @reports += 1 } else { @shown[key] = contents }
}

fn Model.set_aside(edit self, contents: Text) {
  @found.push(contents)
  @reports += 1
}

fn Model.restore(edit self, version: Text) {
  if @spoiled.swap_remove(version) is some(some(outside)) { @set_aside(outside) }
  @reports += 1
}

// Each version that someone can see, with its record's key in the last commit that had it.
fn Model.needed(self) -> Map<Text, Text> {
  var needed = Map<Text, Text>()
  for rows in [@rows] + @workspaces.values().flat_map(mine => [mine.snapshot, mine.rows]) {
    for key, row in rows {
      version = row.contents else continue
      needed[version] = @last_key.get(version) else key
    }
  }

  needed
}

// Recovery reports each file that's wrong, and restores each version that has a good copy left.
fn Model.recover(edit self) {
  @reports = @found.size
  strays = @shown.keys().filter(key => not @rows.has(key))
  @reports += Set.of(strays.map(key => {
    album = key.cut('/').0
    if @rows.has(album) { Text(key) } else { Text(album) }
  })).size

  for version, key in @needed() {
    is_shown = @shown.get(key) == version
    if @spoiled.has(version) {
      if is_shown { @restore(version) } else { @reports += 1 }
    } else if @rows.get(key)?.contents == version and not is_shown {
      @publish(key, none)
      @reports += 1
    }
  }
}

// Takes the step in the model. Returns its command, and the exit code that it should have.
fn Model.step(edit self, who: Str, action: Action, fresh: Text) -> (Text, Int) {
  match action {
    :create(album) => ("create {who} {album.key}", @add(who, album.key, Row {}))
    :retitle(album) => ("set {who} {album.key} note {fresh}", @change(who, album.key, fresh, none))
    :remove_album(album) => ("remove {who} {album.key}", @remove(who, album.key))
    :attach(it) => {
      has_album = @workspaces[who].rows.has(it.album)
      code = if has_album { @add(who, it.key(), Row { contents: fresh }) } else { refused }
      ("attach {who} {it.album} card/new --as {it.file}", code)
    }
    :replace(it) =>
      ("replace {who} {it.album} card/new --as {it.file}", @change(who, it.key(), none, fresh))
    :caption(it) => ("set {who} {it.key()} note {fresh}", @change(who, it.key(), fresh, none))
    :remove(it) => ("remove {who} {it.key()}", @remove(who, it.key()))
    :move(from, to, onward) => @move_step(who, from.key(), to.key(), onward?.key())
    :move_album(from, to, onward) => @move_step(who, from.key, to.key, onward?.key)
    :commit(skips) =>
      ("commit {who}{if skips { " --skip-conflicts" } else { "" }}", @commit(who, skips))
    :abort => {
      @workspaces.swap_remove(who)
      ("abort {who}", done)
    }
  }
}

fn Model.move_step(edit self, who: Str, from: Text, to: Text, onward: Text?) -> (Text, Int) {
  var pairs: List<(Text, Text)> = [(from, to)]
  if onward is some(last) { pairs.push((to, last)) }
  ("move {who} {pairs.map(pair => "{pair.0} {pair.1}").join(" ")}", @move(who, pairs))
}

fn Picture.key(self) -> Text { "{@album}/{@file}" }

// `viewer` is the option that names the session, if there is one.
fn Model.expect_view(self, rows: Rows, viewer: Str) {
  albums = rows.keys().filter(key => not key.has('/')).sorted()
  expect ok("list {viewer}").lines() == albums.map(album => album[..])
  lines = albums.flat_map(album => ok("show {album} {viewer}").lines().map(line => Text(line)))
  expect lines.size == rows.size
  for key, row in rows {
    fields = if row.note is some(note) { "\"note\":\"{note}\"" } else { "" }
    expect lines.any(line => line.starts_with("\{\"record\":\"{key}\",\"fields\":\{{fields}}"))
    contents = row.contents else continue
    if @spoiled.has(contents) {
      expect photos("get {key} {viewer} -o got").exit_code == tampering
    } else {
      expect picture("{key} {viewer}") == contents
    }
  }
}

fn contents_below(folder: Str) -> List<Text> {
  files_in(folder).filter_map(name => contents_of("{folder}/{name}")).sorted()
}

// The vault has each picture that someone can see, and no other. pictures/ has the committed ones.
// Both differ from that only by what the outsider did.
fn Model.expect_files(self) {
  stored = @needed().keys().filter_map(version => @spoiled.get(version) else some(version))
  expect contents_below("studio/vault") == stored.sorted()
  expect contents_below("studio/found") == @found.sorted()
  expect files_in("studio/pictures") == @shown.keys().sorted()
  expect Set.of(@rows.map((key, _) => key.lower_ascii())).size == @rows.size
  for key, contents in @shown { expect contents_of("studio/pictures/{key}") == contents }
}

fn Model.play(edit self, who: Str, action: Action, fresh: Text) {
  if not @workspaces.has(who) {
    ok("begin {who}")
    @workspaces[who] = Workspace { began: @commits, snapshot: @rows, rows: @rows }
  }

  write_file("card/new", fresh)
  (@reports, @printed) = (0, "")
  (command, exit_code) = @step(who, action, fresh)
  outcome = photos(command)
  expect (command, outcome.exit_code, outcome.stdout) == (command, exit_code, @printed)
  expect outcome.stderr.lines().size == if exit_code == done { @reports } else { 1 }
  @expect_files()
}

// Returns what the path now has.
fn meddle(path: Str, meddling: Meddling, fresh: Text) -> Text? {
  match meddling {
    :delete => delete(path)
    :save_over => save_over(path, fresh)
    :edit_in_place => edit_in_place(path, fresh)
    :edit_keeping_time => edit_keeping_time(path, fresh)
  }

  if meddling is :delete { none } else { fresh }
}

fn Model.meddle_in_vault(edit self, viewer: Str, key: Str, meddling: Meddling, fresh: Text) {
  rows = @workspaces.get(viewer)?.rows else @rows
  version = rows.get(key)?.contents else return
  if @spoiled.has(version) { return }
  paths = files_in("studio/vault").map(name => "studio/vault/{name}")
  path = paths.first_where(it => contents_of(it) == version) else panic("the vault has it")
  @spoiled[version] = meddle(path, meddling, fresh)
}

fn Model.meddle_in_pictures(edit self, key: Str, meddling: Meddling, fresh: Text) {
  path = "studio/pictures/{key}"
  there = copy @shown.get(key) else {
    if meddling is not :save_over { return }
    write_file(path, fresh)
    @shown[key] = fresh
    return
  }

  if @rows.get(key)?.contents != there { return }
  if meddle(path, meddling, fresh) is none { @shown.swap_remove(key) } else { @shown[key] = fresh }
}

fn Model.play_recovery(edit self) {
  @recover()
  outcome = photos("recover")
  expect (outcome.exit_code, outcome.stderr[..])
    == (if @reports > 0 { tampering } else { done }, "")
  expect outcome.stdout.lines().size == @reports
  @expect_files()
  delete("studio/found")
  @found.clear()
}

fn expect_agreement(events: [Event], ignores_case: Bool = false) {
  with_album(() => {
    main_host().edit_disk(disk => disk.ignores_case = ignores_case)
    var model = Model {
      rows: Map.of_pairs([
        ("smith", Row {}),
        ("smith/a.jpg", Row { contents: "first a" }),
        ("smith/b.jpg", Row { contents: "first b" }),
      ]),
      last_key: Map.of_pairs([("first a", "smith/a.jpg"), ("first b", "smith/b.jpg")]),
      shown: Map.of_pairs([("smith/a.jpg", "first a"), ("smith/b.jpg", "first b")]),
    }

    for index, event in events {
      // Most of these are the same size, so that a size doesn't give a change away.
      fresh = "v{index}"
      match event {
        :step(step) => {
          model.play(step.who.name, step.action, fresh)
          if step.then_commits and model.workspaces.has(step.who.name) {
            model.play(step.who.name, :commit(step.then_skips), "")
          }
        }
        :in_vault(viewer, it, how) => model.meddle_in_vault(viewer.name, it.key(), how, fresh)
        :in_pictures(it, how) => model.meddle_in_pictures(it.key(), how, fresh)
        :recover => model.play_recovery()
      }

      if index % 20 == 19 { model.expect_views() }
    }

    model.expect_views()
    model.play_recovery()
    model.expect_views()
  })
}

fn Model.expect_views(self) {
  @expect_view(@rows, "")
  for who, mine in @workspaces { @expect_view(mine.rows, "-s {who}") }
}

type Steps = List<Step> where it.size <= 16

test "the program agrees with a model in which every session has its own copy" (steps: Steps) {
  set_time_limit(120s)
  expect_agreement(steps.map(step => Event.step(step)))
}

fn pick<T: Copy>(edit rng: Rng, choices: [T]) -> T { rng.choice(choices) else panic("no choice") }

// Makes a plain move, a swap or a shift.
fn onward<T: Copy>(edit rng: Rng, first: T, choices: [T]) -> T? {
  match rng.below(4) {
    0..=1 => none
    2 => first
    else => pick(edit rng, choices)
  }
}

// Most steps add or change something, so that a long run doesn't spend its time on an empty store.
// Cy seldom ends a session, and so holds a snapshot across many commits.
fn random_step(edit rng: Rng, cast: Cast) -> Step {
  who = pick(edit rng, [Who.ann, :ann, :bob, :bob, :cy])
  (album, it) = (pick(edit rng, cast.albums), pick(edit rng, cast.pictures))
  action: Action = match rng.below(30) {
    0..=1 => :create(album)
    2 => :retitle(album)
    3 => :remove_album(album)
    4..=8 => :attach(it)
    9..=13 => :replace(it)
    14..=15 => :caption(it)
    16..=17 => :remove(it)
    18 => :commit(rng.chance(0.5))
    19 => :abort
    20..=25 => :move(it, pick(edit rng, cast.pictures), onward(edit rng, it, cast.pictures))
    else => :move_album(album, pick(edit rng, cast.albums), onward(edit rng, album, cast.albums))
  }

  Step {
    who,
    action,
    then_commits: who is not :cy and rng.chance(0.5),
    then_skips: rng.chance(0.5),
  }
}

test "the program agrees with that model over a long run" (seed: u64) {
  set_time_limit(120s)
  var rng = random.new(seed), steps = List<Step>()
  for _ in 0..120 { steps.push(random_step(edit rng, distinct)) }
  expect_agreement(steps.map(step => Event.step(step)))
}

test "the program agrees with that model on names that differ in case, on either disk" (
  seed: u64,
  ignores_case: Bool,
) {
  set_time_limit(120s)
  var rng = random.new(seed), steps = List<Step>()
  for _ in 0..120 { steps.push(random_step(edit rng, alike)) }
  expect_agreement(steps.map(step => Event.step(step)), ignores_case)
}

test "the program agrees with that model when long sessions skip their conflicts" (
  seed: u64,
  has_twins: Bool,
) {
  set_time_limit(120s)
  var rng = random.new(seed), steps = List<Step>()
  for index in 0..120 {
    var step = random_step(edit rng, if has_twins { alike } else { distinct })
    step.who = if index % 3 == 0 { :bob } else { :ann }
    (step.then_commits, step.then_skips) = (step.who is :bob or index % 12 == 11, true)
    steps.push(step)
  }

  expect_agreement(steps.map(step => Event.step(step)))
}

test "the program agrees with that model while an outsider changes its files" (seed: u64) {
  set_time_limit(120s)
  var rng = random.new(seed), events = List<Event>()
  for _ in 0..120 {
    (it, meddling) = (pick(edit rng, distinct.pictures), pick(edit rng, Meddling.all))
    events.push(match rng.below(20) {
      0..=2 => :in_vault(pick(edit rng, Who.all), it, meddling)
      3..=4 => :in_pictures(it, meddling)
      5 => :recover
      else => :step(random_step(edit rng, distinct))
    })
  }

  expect_agreement(events)
}
